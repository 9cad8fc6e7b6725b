// Starts the built server on data from the last release without moves, which is in before_moves/.
// Ann is in Europe/London, and has lease.docx at 09:00 to 10:00 on 2026-12-01. She answered it for
// ACME-1 and confirmed it, and billing accepted the entry. The client bills in increments of 6.
import json { Json, RawJson }
import web
import ./helpers/harness { expect_refusal, expect_text, log_in, restart, send, start, stop, unpack }
import ./helpers/replies { day_of, Questions, timesheet }

const earlier_data = embed "before_moves/"

// What that release showed for the day's stretches, and for billing's entry.
const first_stretches = `[{"start":"2026-12-01T09:00:00+00:00","end":"2026-12-01T10:00:00+00:00",`
  + `"minutes":60,"pause_minutes":0,"traces":["86e139f5c579f6ad32817351640f50d5"],"guesses":[],`
  + `"answer":{"id":"0f505fb3bcdc3ea731d52753c3499797","matter":"ACME-1","task":""}}]`

const accepted = `[{"id":"066494f867e218c5b9a450e1832f1099","date":"2026-12-01","lawyer":"ann",`
  + `"client":"ACME","matter":"ACME-1","description":"Revised the lease","time":{"worked_minutes":60,`
  + `"rounding_minutes":0,"billed_minutes":60,"increment_minutes":6},"status":"accepted"}]`

data Billed is Json { items: RawJson }

fn check_days(ann: web.Client, clerk: web.Client, third_zone: Str) {
  days = [1, 2, 3].map(day => day_of(ann, day))
  expect_text(days.map(day => day.time_zone).join(" "), "Europe/London Europe/London {third_zone}")
  expect_text(days[0].stretches.json(), first_stretches)
  expect_text(clerk.get_json<Billed>("/entries?status=accepted").items.json(), accepted)
}

data Proposals is Json { answers: RawJson }

fn settle_an_edit(ann: web.Client) {
  times = json.object().put("start", "2026-12-04T23:47:00Z").put("end", "2026-12-05T00:13:00Z")
  trace = times.put("kind", "document").put("document", "lease.docx").finish()
  send(ann, "POST", "/traces", "\{\"traces\":[{trace}]}")

  open = ann.get_json<Questions>("/questions?first=2026-12-01&last=2026-12-31").questions
  expect_text(
    open.map(it => "{it.date} {it.start} {it.minutes} {json.encode(it.guesses)}").join(", "),
    `2026-12-04 2026-12-04T15:47:00-08:00 26 [{"matter":"ACME-1","confidence":80}]`,
  )
  proposals = ann.get_json<Proposals>("/proposals?first=2026-12-04&last=2026-12-04")
  send(ann, "POST", "/batches", json.encode(proposals))
}

fn check_moved(ann: web.Client, clerk: web.Client) {
  check_days(ann, clerk, "America/Los_Angeles")
  times = timesheet(ann, 4).map(entry => entry.time)
  expect_text(times.map(it => "{it.worked_minutes}/{it.billed_minutes}").join(", "), "26/30")
}

fn main() {
  unpack(earlier_data)
  var server = start()
  (ann, clerk) = (log_in("ann"), log_in("clerk"))
  check_days(ann, clerk, "Europe/London")

  for body in [
    `{"name":"America/Los_Angeles"}`,
    `{"name":"America/Los_Angeles","from":"2026-12-01"}`,
  ] {
    expect_refusal("409 time_zone_in_use", ann, "PUT", "/time-zone", body)
  }

  send(ann, "PUT", "/time-zone", `{"name":"America/Los_Angeles","from":"2026-12-03"}`)
  settle_an_edit(ann)
  check_moved(ann, clerk)

  server = restart(server)
  check_moved(ann, clerk)
  stop(server)
}
