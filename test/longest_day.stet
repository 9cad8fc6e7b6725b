// Fills the longest day that a move can make, after a move on each of the 2,000 days before it, and
// answers for each of its 3,000 minutes by itself.
import json
import time { Date }
import tzdata
import web
import ./helpers/harness { expect_text, restart, send, start, stop }
import ./helpers/load {
  between, FullDay, midnight_of, open_firm, proposals_in_march, questions_in_march, shared_contacts,
  submit_day,
}
import ./helpers/replies { Questions }

const date = Date { year: 2025, month: 3, day: 4 }
const starts = midnight_of(date.day) - 14 * 60  // at midnight in Kiritimati

fn move(lawyer: web.Client, name: Str, days_before: Int) {
  from = date.plus_days(-days_before) else panic("that's a date")
  send(lawyer, "PUT", "/time-zone", json.object().put("name", name).put("from", from).finish())
}

fn answer(minute: Int) -> Text {
  times = between(starts + minute, starts + minute + 1)
  times.put("date", date).put("matter", "M0").finish()
}

fn open_minutes(lawyer: web.Client) -> Text {
  "{lawyer.get_json<Questions>(questions_in_march).open_minutes}"
}

fn main() {
  var server = start()
  (_, ann) = open_firm(matters: 1)
  names = tzdata.names()
  for days in reverse 3..=2_000 { move(ann, names[days % names.size], days) }
  move(ann, "Pacific/Kiritimati", 2)
  move(ann, "Etc/GMT+12", 0)

  submit_day(ann, FullDay { starts, minutes: 3_000, has_calls: true }, (i, trace) => {
    trace.put("document", "M0-draft-{i}.docx").put("contacts", shared_contacts(i))
  })

  expect_text(open_minutes(ann), "3000")
  _ = ann.get(proposals_in_march)
  for answers in List.filled_by(3_000, answer).chunks(500) {
    send(ann, "POST", "/batches", "\{\"answers\":[{answers.join(",")}]}")
  }

  server = restart(server)
  expect_text(open_minutes(ann), "0")
  entry = `{"matter":"M0","worked_minutes":3000,"description":"A long flight"}`
  send(ann, "POST", "/days/2025-03-04/entries", entry)
  _ = ann.get("/days/2025-03-04")
  for part in ["traces", "entries"] { _ = ann.get("/days/2025-03-04/{part}") }
  stop(server)
}
