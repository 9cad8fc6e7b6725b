// Takes the fullest day that the limits allow through the built server, from traces to billing, and
// kills it on the way.
import json
import web
import ./helpers/harness { expect_text, restart, send, start, stop }
import ./helpers/load {
  between, FullDay, midnight_of, open_firm, questions_in_march, shared_contacts,
}
import ./helpers/replies { Questions, Time }

// Each trace has a long title, a document and 50 contacts.
fn submit_day(lawyer: web.Client, day: Int) {
  load.submit_day(lawyer, FullDay { starts: midnight_of(day), has_calls: true }, (i, trace) => {
    trace
      .put("title", "meeting {i} ".repeat(40))
      .put("document", "M{i % 20}-draft-{i}.docx")
      .put("contacts", shared_contacts(i))
  })
}

// Over the day, each of 20 matters gets 72 fragments of a minute.
fn answer(lawyer: web.Client, minute: Int) {
  times = between(midnight_of(4) + minute, midnight_of(4) + minute + 1)
  send(lawyer, "POST", "/days/2025-03-04/answers", times.put("matter", "M{minute % 20}").finish())
}

fn expect_open(lawyer: web.Client, stretches: Int, minutes: Int) {
  found = lawyer.get_json<Questions>("{questions_in_march}&limit=100")
  expect_text("{found.open_stretches} {found.open_minutes}", "{stretches} {minutes}")
}

fn main() {
  var server = start()
  (clerk, ann) = open_firm(matters: 20, increment: 15)

  // The day before has as many traces, and stays open.
  submit_day(ann, 3)
  expect_open(ann, 1_000, 1_440)

  // Most of the answers come before their traces, and the last 72 after them.
  for minute in 0..1_368 { answer(ann, minute) }
  submit_day(ann, 4)
  expect_open(ann, 1_050, 1_512)
  for minute in 1_368..1_440 { answer(ann, minute) }

  server = restart(server)
  expect_open(ann, 1_000, 1_440)
  _ = ann.get("/days/2025-03-04")
  for part in ["traces", "entries"] { _ = ann.get("/days/2025-03-04/{part}") }

  for i in 0..20 {
    entry = json.object().put("matter", "M{i}").put("worked_minutes", 72)
    body = entry.put("description", "a ".repeat(2_000)).finish()
    send(ann, "POST", "/days/2025-03-04/entries", body)
  }

  expected = List.filled(20, Time { worked_minutes: 72, rounding_minutes: 3, billed_minutes: 75 })
  billed = replies.waiting_entries(clerk).map(entry => entry.time)
  if billed != expected { panic("billing has the wrong time") }
  stop(server)
}
