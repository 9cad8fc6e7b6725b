// Sends back the proposals for days on which every document and contact is new, and undoes them.
// Each answer then teaches the most that one can.
import exec
import json { Json, RawJson }
import time { Date }
import web
import ./harness { enter, hire, send, start }

fn at(day: Int, minute: Int) -> Text {
  time.format(Date { year: 2025, month: 3, day: 1 }.start_of_day() + 24h * day + 1m * minute)
}

// A day's 1,000 traces come in 20 stretches of 50 at once.
fn trace(day: Int, i: Int) -> Text {
  json.object()
    .put("kind", "calendar")
    .put("start", at(day, i / 50 * 72))
    .put("end", at(day, i / 50 * 72 + 72))
    .put("title", "M1")
    .put("document", "draft {day} {i}")
    .put("contacts", List.filled_by(50, k => "person{day}.{i}.{k}@example.com"))
    .finish()
}

data Proposals is Json { answers: List<RawJson> }
data Batch is Json { id: Text }

fn proposed(lawyer: web.Client) -> List<Text> {
  reply = lawyer.get_json<Proposals>("/proposals?first=2025-03-01&last=2025-03-31")
  reply.answers.map(answer => answer.json())
}

fn send_batch(lawyer: web.Client, answers: [Text]) -> Text {
  body: Text = "\{\"answers\":[{answers.join(",")}]}"
  lawyer.post_json<Batch>("/batches", body).id
}

// The longest name, in the longest way that JSON can write it.
fn long_named(minute: Int) -> Text {
  times = json.object().put("start", at(0, minute)).put("end", at(0, minute + 1))
  answer = times.put("date", "2025-03-01").put("matter", "M1").put("task", "NAME").finish()
  answer.replace("NAME", `\ud83d\ude00`.repeat(200))
}

// 25 days give the most answers that a batch can have.
pub fn run(days: Int) {
  var server = start()
  (_, boss) = enter("/login", "boss")
  clerk = hire(boss, "clerk", "billing")
  ann = web.Client { ..hire(boss, "ann", "lawyer"), timeout: 5m }
  send(clerk, "PUT", "/clients/C", `{"name":"A client","terms":{"increment_minutes":6}}`)
  send(clerk, "PUT", "/matters/M1", `{"client":"C","name":"A matter"}`)
  send(ann, "PUT", "/time-zone", `{"name":"UTC"}`)
  for day in 0..days {
    for first in [0, 500] {
      traces = List.filled_by(500, i => trace(day, first + i))
      send(ann, "POST", "/traces", "\{\"traces\":[{traces.join(",")}]}")
    }
  }

  answers = proposed(ann)
  if answers.size != 20 * days { panic("the wrong stretches are proposed") }
  send(ann, "DELETE", "/batches/{send_batch(ann, List.filled_by(500, long_named))}", "")
  id = send_batch(ann, answers)

  _ = exec.stop(server, :kill, 0s)
  server = start()
  if not proposed(ann).is_empty() { panic("the batch wasn't saved") }
  send(ann, "DELETE", "/batches/{id}", "")
  if proposed(ann) != answers { panic("the batch wasn't undone") }
  if exec.stop(server, :term, 60s) is not :exited(0) { panic("the server didn't stop cleanly") }
}
