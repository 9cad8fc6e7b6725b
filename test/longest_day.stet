// Fills the longest day that a move can make, after a move on each of the 2,000 days before it, and
// answers for each of its 3,000 minutes by itself.
import exec
import json { Json }
import time { Date }
import tzdata
import web
import ./helpers/harness { enter, expect_text, hire, send, start }

const date = Date { year: 2025, month: 3, day: 4 }

fn at(minute: Int) -> Text { time.format(date.start_of_day() - 14h + 1m * minute) }

fn move(lawyer: web.Client, name: Str, days_before: Int) {
  from = date.plus_days(-days_before) else panic("that's a date")
  send(lawyer, "PUT", "/time-zone", json.object().put("name", name).put("from", from).finish())
}

// The day's 1,000 traces come in 20 layers of 50 at once.
fn trace(i: Int) -> Text {
  json.object()
    .put("kind", if i % 50 == 25 { "call" } else { "calendar" })
    .put("start", at(i / 50 * 150))
    .put("end", at(i / 50 * 150 + 150 - i % 50))
    .put("document", "M1-draft-{i}.docx")
    .put("contacts", List.filled_by(50, k => "person{(i + k) % 300}@example.com"))
    .finish()
}

fn answer(minute: Int) -> Text {
  times = json.object().put("start", at(minute)).put("end", at(minute + 1))
  times.put("date", date).put("matter", "M1").finish()
}

data Questions is Json { open_minutes: Int }

fn open_minutes(lawyer: web.Client) -> Text {
  "{lawyer.get_json<Questions>("/questions?first=2025-03-01&last=2025-03-31").open_minutes}"
}

fn main() {
  var server = start()
  (_, boss) = enter("/login", "boss")
  (clerk, ann) = (hire(boss, "clerk", "billing"), hire(boss, "ann", "lawyer"))
  send(clerk, "PUT", "/clients/C", `{"name":"A client","terms":{"increment_minutes":6}}`)
  send(clerk, "PUT", "/matters/M1", `{"client":"C","name":"A matter"}`)

  send(ann, "PUT", "/time-zone", `{"name":"UTC"}`)
  names = tzdata.names()
  for days in reverse 3..=2_000 { move(ann, names[days % names.size], days) }
  move(ann, "Pacific/Kiritimati", 2)
  move(ann, "Etc/GMT+12", 0)

  for first in [0, 500] {
    traces = List.filled_by(500, i => trace(first + i))
    send(ann, "POST", "/traces", "\{\"traces\":[{traces.join(",")}]}")
  }

  expect_text(open_minutes(ann), "3000")
  _ = ann.get("/proposals?first=2025-03-01&last=2025-03-31")
  for answers in List.filled_by(3_000, answer).chunks(500) {
    send(ann, "POST", "/batches", "\{\"answers\":[{answers.join(",")}]}")
  }

  _ = exec.stop(server, :kill, 0s)
  server = start()
  expect_text(open_minutes(ann), "0")
  entry = `{"matter":"M1","worked_minutes":3000,"description":"A long flight"}`
  send(ann, "POST", "/days/2025-03-04/entries", entry)
  _ = ann.get("/days/2025-03-04")
  for part in ["traces", "entries"] { _ = ann.get("/days/2025-03-04/{part}") }
  if exec.stop(server, :term, 10s) is not :exited(0) { panic("the server didn't stop cleanly") }
}
