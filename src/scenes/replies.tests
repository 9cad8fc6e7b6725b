// Short forms of the server's replies, for the scenes to compare.
import server/scenarios { Reply, TestClient }
import ./requests { proposed_this_week, this_week, tuesday }

pub fn outcome(reply: Reply) -> Text { "{reply.status()} {reply.text_at("error")}" }

pub fn refusal(reply: Reply) -> Text {
  "{reply.status()} {reply.text_at("error")} at {reply.int_at("index")}"
}

// Returns that field of each item in one of the reply's lists, as JSON.
pub fn column(reply: Reply, list: Str, field: Str) -> Text {
  List.filled_by(reply.int_at("{list}.size"), i => reply.json_at("{list}.{i}.{field}")).join(" ")
}

pub fn time_json(worked: Int, rounding: Int, billed: Int, increment: Int) -> Text {
  "\{\"worked_minutes\":{worked},\"rounding_minutes\":{rounding},"
    + "\"billed_minutes\":{billed},\"increment_minutes\":{increment}}"
}

// Returns the guesses for that day's first stretch, and whether the day has a proposal.
pub fn guessed(lawyer: TestClient, day: Str) -> Text {
  reply = lawyer.get("/days/2026-12-{day}")
  guesses = List.filled_by(reply.int_at("stretches.0.guesses.size"), i => {
    guess = "stretches.0.guesses.{i}"
    "{reply.text_at("{guess}.matter")} {reply.int_at("{guess}.confidence")}%"
  })

  proposals = lawyer.get("/proposals?first=2026-12-{day}&last=2026-12-{day}")
  "{guesses.join(", ")}{if proposals.int_at("answers.size") > 0 { " proposed" } else { "" }}"
}

// Returns each question's length, with a "?" if it's doubtful.
pub fn asked(lawyer: TestClient) -> Text {
  reply = lawyer.get(this_week)
  List
    .filled_by(reply.int_at("questions.size"), i => {
      mark = if reply.json_at("questions.{i}.doubtful") == "true" { "?" } else { "" }
      "{reply.int_at("questions.{i}.minutes")}{mark}"
    })
    .join(" ")
}

// Returns the week's proposals, each as its times, its matter and its task.
pub fn proposed(lawyer: TestClient) -> List<Text> {
  reply = lawyer.get(proposed_this_week)
  List.filled_by(reply.int_at("answers.size"), i => {
    (start, end) = (reply.text_at("answers.{i}.start"), reply.text_at("answers.{i}.end"))
    is_billable = reply.json_at("answers.{i}.not_billable") == "false"
    matter = if is_billable { reply.text_at("answers.{i}.matter") } else { "not billable" }
    copy "{start[11..16]}-{end[11..16]} {matter} {reply.text_at("answers.{i}.task")}".trim()
  })
}

// All that she can see of the week's first two days, and of the week's guesses.
pub fn all_seen(lawyer: TestClient) -> List<Text> {
  paths = ["/days/2027-02-22", tuesday, "{tuesday}/entries", this_week, proposed_this_week]
  paths.map(path => lawyer.get(path).body)
}
