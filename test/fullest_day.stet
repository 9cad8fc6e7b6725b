// Takes the fullest day that the limits allow through the built server, from traces to billing, and
// kills it on the way.
import exec
import json { Json }
import time
import web
import ./helpers/harness { enter, hire, send, start }

fn at(minute: Int) -> Text {
  time.format(time.Date { year: 2025, month: 3, day: 4 }.start_of_day() + 1m * minute)
}

data Trace is Json {
  kind: Text,
  start: Text,
  end: Text,
  title: Text,
  document: Text,
  contacts: List<Text>,
}

// The day's 1,000 traces have a document and 50 contacts each, and come in 20 layers of 50 at once.
// One in each layer is a call.
fn trace(midnight: Int, i: Int) -> Trace {
  Trace {
    kind: if i % 50 == 25 { "call" } else { "calendar" },
    start: at(midnight + i / 50 * 72),
    end: at(midnight + i / 50 * 72 + 72 - i % 50),
    title: "meeting {i} ".repeat(40),
    document: "M{i % 20}-draft-{i}.docx",
    contacts: List.filled_by(50, k => "person{(i + k) % 300}@example.com"),
  }
}

data Questions is Json { open_stretches: Int, open_minutes: Int }
data Time is Json { worked_minutes: Int, rounding_minutes: Int }
data Entry is Json { time: Time }
data Entries is Json { items: List<Entry> }

fn submit_day(lawyer: web.Client, midnight: Int) {
  for first in [0, 500] {
    traces = List.filled_by(500, i => trace(midnight, first + i))
    send(lawyer, "POST", "/traces", json.object().put("traces", traces).finish())
  }
}

// Over the day, each of 20 matters gets 72 fragments of a minute.
fn answer(lawyer: web.Client, minute: Int) {
  times = json.object().put("start", at(minute)).put("end", at(minute + 1))
  send(lawyer, "POST", "/days/2025-03-04/answers", times.put("matter", "M{minute % 20}").finish())
}

fn expect_open(lawyer: web.Client, open_stretches: Int, open_minutes: Int) {
  found = lawyer.get_json<Questions>("/questions?first=2025-03-01&last=2025-03-31&limit=100")
  if found != (Questions { open_stretches, open_minutes }) { panic("the wrong time is open") }
}

fn main() {
  var server = start()
  (_, boss) = enter("/login", "boss")
  (clerk, ann) = (hire(boss, "clerk", "billing"), hire(boss, "ann", "lawyer"))
  send(clerk, "PUT", "/clients/C", `{"name":"A client","terms":{"increment_minutes":15}}`)
  for i in 0..20 {
    send(clerk, "PUT", "/matters/M{i}", `{"client":"C","name":"A matter"}`)
  }

  send(ann, "PUT", "/time-zone", `{"name":"UTC"}`)

  // The day before has as many traces, and stays open.
  submit_day(ann, -1_440)
  expect_open(ann, 1_000, 1_440)

  // Most of the answers come before their traces, and the last 72 after them.
  for minute in 0..1_368 { answer(ann, minute) }
  submit_day(ann, 0)
  expect_open(ann, 1_050, 1_512)
  for minute in 1_368..1_440 { answer(ann, minute) }

  _ = exec.stop(server, :kill, 0s)
  server = start()
  expect_open(ann, 1_000, 1_440)
  _ = ann.get("/days/2025-03-04")
  for part in ["traces", "entries"] { _ = ann.get("/days/2025-03-04/{part}") }

  for i in 0..20 {
    entry = json.object().put("matter", "M{i}").put("worked_minutes", 72)
    send(
      ann,
      "POST",
      "/days/2025-03-04/entries",
      entry.put("description", "a ".repeat(2_000)).finish(),
    )
  }

  expected = List.filled(20, Entry { time: Time { worked_minutes: 72, rounding_minutes: 3 } })
  if clerk.get_json<Entries>("/entries").items != expected { panic("billing has the wrong time") }
  if exec.stop(server, :term, 10s) is not :exited(0) { panic("the server didn't stop cleanly") }
}
