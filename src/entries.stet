// The routes that combine a lawyer's fragments into entries, and hand them to billing.
import error
import json { Json }
import time { Date }
import server/http { Request, Response, SignedIn }
import server/verbs { Verbs }
import ./access { Lawyer }
import ./clients
import ./clock { Day, WorkDate }
import ./pairing
import ./sheet { Line, task_named, TaskName }
import ./state { Code, database, Entry, State, Status }
import ./terms { ActivityCode, Charge, Narrative, Problem, Terms }
import ./wording

pub fn add_routes(edit router: http.Router<Text>) {
  router.read("GET /days/:date/entries", list)
  router.write("POST /days/:date/entries", confirm)
  router.write("DELETE /days/:date/entries/:id", recall)
}

pub data ChargeView is Json {
  worked_minutes: Int,
  rounding_minutes: Int,
  billed_minutes: Int,
  increment_minutes: Int,
}

pub fn charge_view(charge: Charge) -> ChargeView {
  claim result.worked_minutes == charge.worked and result.rounding_minutes == charge.rounding
  claim result.billed_minutes == charge.worked + charge.rounding

  ChargeView {
    worked_minutes: charge.worked,
    rounding_minutes: charge.rounding,
    billed_minutes: charge.worked + charge.rounding,
    increment_minutes: charge.increment,
  }
}

data Fragment is Json { answer: Text, start: Text, end: Text }

data Confirmed is Json { id: Text, status: Status, description: Text, activity_code: Text? }

// What the lawyer sees of one task. It's a draft until it has `confirmed`.
data TaskView is Json {
  client: Text,
  matter: Text,
  task: Text,
  fragments: List<Fragment>,
  time: ChargeView,
  confirmed: Confirmed?,
}

// `terms` has those of each client on the sheet, by code.
data Timesheet is Json { entries: List<TaskView>, terms: Map<Text, Terms> }

fn list(caller: SignedIn<Text>, request: Request, date: WorkDate) -> Timesheet {
  database.read(request, state => {
    lawyer = access.reader_for(state, caller)
    day = Day(lawyer.zones, date)
    lines = lawyer.sheet(state, date).lines()
    Timesheet {
      entries: lines.map(line => task_view(state, day, line)),
      terms: Map.of(lines, line => {
        (code, client) = state.client_of(line.task.matter)
        (code, client.terms)
      }),
    }
  })
}

fn task_view(state: State, day: Day, line: Line) -> TaskView {
  Line { task, entry_id, fragments } = line
  (client_code, client) = state.client_of(task.matter)
  var charge = sheet.charge_for(fragments, client.terms.increment_minutes)
  var confirmed: Confirmed? = none
  if entry_id is some(id) {
    entry = state.entries.get(id) else panic("a confirmed task has its entry")
    Narrative { description, activity_code } = entry.narrative
    confirmed = Confirmed { id, status: entry.status, description, activity_code }
    charge = entry.charge  // The client's increment may have changed since.
  }

  TaskView {
    client: client_code,
    matter: task.matter,
    task: task.name,
    fragments: fragments.map(answer => {
      Fragment {
        answer: answer.id,
        start: day.format(answer.span.start),
        end: day.format(answer.span.end),
      }
    }),
    time: charge_view(charge),
    confirmed,
  }
}

// A curly apostrophe counts as one byte, as a straight one does.
type Description = Text
  where wording.straightened(it).size <= 4_000, "must have at most 4,000 bytes"

// `worked_minutes` is what she saw, so that she can't confirm a total that has changed since. She
// writes the description herself, because one made from her traces would show them to billing.
data NewEntry is Json {
  matter: Code,
  task: TaskName = "",
  worked_minutes: Int,
  description: Description,
  activity_code: ActivityCode?,
}

data Unmet is Json { error: Text, message: Text, problems: List<Text> }

fn confirm(caller: SignedIn<Text>, request: Request, date: WorkDate, new: NewEntry) -> Response {
  database.write(request, caller, (state, tx) => {
    lawyer = access.writer_for(state, tx)
    id = tx.new_id()
    hand_over(edit state, lawyer, date, id, new) catch Unmet(unmet) {
      return http.json(422, json.encode(unmet))
    }

    lines = lawyer.sheet(state, date).lines()
    line = lines.first_where(each => each.entry_id == some(id)) else panic("it was just confirmed")
    http.json_of(201, task_view(state, Day(lawyer.zones, date), line))
  })
}

// Confirms the task on her sheet, and gives billing its entry under `id`.
fn hand_over(edit state: State, lawyer: Lawyer, date: Date, id: Str, new: NewEntry) {
  // The entry has what she sent and what the firm knows, so there's no room for a trace, a task's
  // name or a time of day. This names every field, and won't compile if another is added.
  claim if succeeds {
    state.entries.row(id)
        is some(Entry { lawyer_id, date: day, client, matter, narrative, charge, status })
      and lawyer_id == lawyer.id()
      and day == date
      and matter == new.matter
      and state.matters.row(matter)?.client == some(client)
      and narrative == Narrative { description: new.description, activity_code: new.activity_code }
      and charge.worked == new.worked_minutes
      and status == :waiting
  }

  claim if fails { identical(state, old state) }
  claim every day: (Text, Date) { state.answers_on(day) == (old state).answers_on(day) }
  claim if pairing.holds(old state) { pairing.holds(state) }

  clients.check_matter(state, new.matter)
  (client_code, client) = state.client_of(new.matter)
  task = task_named(new.matter, new.task)

  var sheet = lawyer.sheet(state, date)
  charge = sheet.confirm(task, id, client.terms.increment_minutes) catch refusal {
    fail refusal.to_error()
  }

  if charge.worked != new.worked_minutes {
    fail error.conflict("that task has {charge.worked} minutes", code: "minutes_differ")
  }

  narrative = Narrative { description: new.description, activity_code: new.activity_code }
  problems = client.terms.problems_with(narrative)
  if not problems.is_empty() {
    fail Unmet {
      error: "terms_not_met",
      message: "the entry doesn't meet the client's requirements",
      problems: problems.map(problem => explain(client.terms, problem)),
    }
  }

  entry = Entry {
    lawyer_id: lawyer.id(),
    date,
    client: client_code,
    matter: new.matter,
    narrative,
    charge,
    status: :waiting,
  }

  spec confirmation = sheet.confirmed[sheet.confirmed.size - 1]
  state.entries.insert(id, entry)
  lawyer.save_sheet(edit state, date, sheet)
  proof pairing.kept_by_confirming(old state, state, (lawyer.id(), date), confirmation)
}

fn explain(terms: Terms, problem: Problem) -> Text {
  match problem {
    :too_few_words => "write at least {terms.min_words.with_noun("word", "words")}"
    :banned_phrase(phrase) => "leave out \"{phrase}\""
    :wrong_activity_code if terms.activity_codes.is_empty() => "leave out the activity code"
    :wrong_activity_code => "give one of the client's activity codes"
  }
}

fn recall(caller: SignedIn<Text>, request: Request, date: WorkDate, id: Str) -> Response {
  database.write(request, caller, (state, tx) => {
    take_back(edit state, access.writer_for(state, tx), date, id)
    http.empty(204)
  })
}

fn take_back(edit state: State, lawyer: Lawyer, date: Date, id: Str) {
  // Billing loses that entry and no other.
  claim if succeeds { state.entries.row(id) is none }
  claim state.entries.differs_only_at(old state.entries, id)

  claim every day: (Text, Date) { state.answers_on(day) == (old state).answers_on(day) }
  claim if succeeds and pairing.holds(old state) { pairing.holds(state) }

  entry = lawyer.entry(state, id)
  var sheet = lawyer.sheet(state, date)
  spec at = sheet.confirmed.find_where(task => task.entry_id == id) else 0
  if not sheet.recall(id) { fail error.not_found() }
  if entry.status == :accepted {
    fail error.conflict("billing has accepted it, so ask them to release it", code: "accepted")
  }

  state.entries.remove(id)
  lawyer.save_sheet(edit state, date, sheet)
  proof pairing.kept_by_recalling(old state, state, (lawyer.id(), date), at)
}
