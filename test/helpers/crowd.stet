// Sends back the proposals for days on which every document and contact is new, and undoes them.
// Each answer then teaches the most that one can.
import json { Json, RawJson }
import web
import ./harness { restart, send, start, stop }
import ./load { between, FullDay, midnight_of, open_firm, proposals_in_march, submit_day }

data Proposals is Json { answers: List<RawJson> }
data Batch is Json { id: Text }

fn proposed(lawyer: web.Client) -> List<Text> {
  reply = lawyer.get_json<Proposals>(proposals_in_march)
  reply.answers.map(answer => answer.json())
}

fn send_batch(lawyer: web.Client, answers: [Text]) -> Text {
  body: Text = "\{\"answers\":[{answers.join(",")}]}"
  lawyer.post_json<Batch>("/batches", body).id
}

// The longest name, in the longest way that JSON can write it.
fn long_named(minute: Int) -> Text {
  times = between(minute, minute + 1)
  answer = times.put("date", "2025-03-01").put("matter", "M0").put("task", "NAME").finish()
  answer.replace("NAME", `\ud83d\ude00`.repeat(200))
}

// 25 days give the most answers that a batch can have.
pub fn run(days: Int) {
  var server = start()
  ann = web.Client { ..open_firm(matters: 1).1, timeout: 5m }
  for day in 1..=days {
    submit_day(ann, FullDay { starts: midnight_of(day), is_staggered: false }, (i, trace) => {
      trace
        .put("title", "M0")
        .put("document", "draft {day} {i}")
        .put("contacts", List.filled_by(50, k => "person{day}.{i}.{k}@example.com"))
    })
  }

  answers = proposed(ann)
  if answers.size != 20 * days { panic("the wrong stretches are proposed") }
  send(ann, "DELETE", "/batches/{send_batch(ann, List.filled_by(500, long_named))}", "")
  id = send_batch(ann, answers)

  server = restart(server)
  if not proposed(ann).is_empty() { panic("the batch wasn't saved") }
  send(ann, "DELETE", "/batches/{id}", "")
  if proposed(ann) != answers { panic("the batch wasn't undone") }
  stop(server, 60s)
}
