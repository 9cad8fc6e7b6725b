// Starts the built server on data from the last release that told a curly apostrophe from a
// straight one, which is in before_apostrophes/. It also let a minute teach once for each trace.
//
// The dates are in December 2026, in UTC, and the client bills in increments of 6 minutes.
// - On the 1st, Ann has memo.docx as six traces from 09:00 to 09:05, 09:10 and so on to 09:30, and
//   as one from 09:30 to 10:00. She answered the halves for ACME-1 and BIRCH-1. On the 2nd she has
//   it from 09:00 to 10:00.
// - She gave two minutes to "client’s lease" on the 1st. On the 3rd, 4th and 5th she gave two to
//   each spelling. She confirmed the straight one on the 4th, and both on the 5th.
// - On the 1st, Bo has draft.docx from 09:00 to 12:00, and answered a call at 10:00 to 10:01 for
//   BIRCH-1. His 3rd is like Ann's 1st, but has three traces for the first half, and goes on to
//   11:00. He has since lost his role.
import json
import web
import ./helpers/harness {
  enter, expect_refusal, expect_text, log_in, restart, send, start, stop, unpack,
}
import ./helpers/replies { day_path, stretches, Task }

const earlier_data = embed "before_apostrophes/"

// Returns the entries of that day that have a task's name.
fn named_entries(lawyer: web.Client, day: Int) -> List<Task> {
  replies.timesheet(lawyer, day).filter(it => it.task != "")
}

fn timesheet(lawyer: web.Client, day: Int) -> Text {
  lines = named_entries(lawyer, day).map(entry => {
    status = if entry.confirmed is none { "draft" } else { "billed" }
    "{entry.task} {entry.time.worked_minutes}/{entry.time.billed_minutes} {status}"
  })

  lines.join(", ")
}

// Returns the body that confirms the day's last task, by the name and the minutes that are shown.
fn confirmation(lawyer: web.Client, day: Int) -> Text {
  entries = named_entries(lawyer, day)
  Task { matter, task, time, .. } = entries.last() else panic("that day has a task")
  body = json.object().put("matter", matter).put("task", task).put("description", "Lease")
  body.put("worked_minutes", time.worked_minutes).finish()
}

fn confirm(lawyer: web.Client, day: Int) {
  send(lawyer, "POST", "{day_path(day)}/entries", confirmation(lawyer, day))
}

fn check_tasks(ann: web.Client) {
  for day in [1, 3] { confirm(ann, day) }
  expect_text(timesheet(ann, 1), "client's lease 2/6 billed")
  expect_text(timesheet(ann, 3), "client's lease 4/6 billed")

  draft = confirmation(ann, 4)
  expect_refusal("409 already_confirmed", ann, "POST", "{day_path(4)}/entries", draft)
  expect_text(timesheet(ann, 4), "client's lease 2/6 billed, client's lease 2/6 draft")
  id = named_entries(ann, 4)[0].confirmed?.id else panic("it was just shown as billed")
  send(ann, "DELETE", "{day_path(4)}/entries/{id}", "")
  confirm(ann, 4)
  expect_text(timesheet(ann, 4), "client's lease 4/6 billed")

  expect_text(timesheet(ann, 5), "client's lease 2/6 billed, client’s lease 2/6 billed")
}

fn guesses(lawyer: web.Client, day: Int) -> Text {
  found = stretches(lawyer, day).flat_map(stretch => stretch.guesses)
  found.map(guess => "{guess.matter else "none"} {guess.confidence}").join(", ")
}

fn withdraw_first_answer(lawyer: web.Client, day: Int) {
  answers = stretches(lawyer, day).filter_map(stretch => stretch.answer)
  send(lawyer, "DELETE", "{day_path(day)}/answers/{answers[0].id}", "")
}

fn check_learning(ann: web.Client) {
  expect_text(guesses(ann, 2), "ACME-1 40, BIRCH-1 40")
  withdraw_first_answer(ann, 1)
  expect_text(guesses(ann, 2), "BIRCH-1 80")
  withdraw_first_answer(ann, 1)
  expect_text(guesses(ann, 2), "")

  // Bo had no role when the server started.
  (id, bo) = enter("/login", "bo")
  send(log_in("boss"), "PUT", "/people/{id}", `{"role":"lawyer"}`)
  expect_text(guesses(bo, 1), "BIRCH-1 50, BIRCH-1 50")
  expect_text(guesses(bo, 3), "ACME-1 40, BIRCH-1 40")
}

fn main() {
  unpack(earlier_data)
  var server = start()
  ann = log_in("ann")
  check_tasks(ann)
  check_learning(ann)

  // What this release saved has to open too.
  server = restart(server)
  expect_text(timesheet(ann, 3), "client's lease 4/6 billed")
  expect_text(guesses(ann, 2), "")
  stop(server)
}
