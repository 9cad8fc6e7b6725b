// Starts the built server on data from the last release without pauses or all-day entries, which is
// in before_pauses/. The dates are in December 2026, in UTC.
// - On the 1st, Ann has lease.docx at 09:00 to 09:20, 09:25 to 09:40 and 09:46 to 10:00, and a call
//   at 10:03 to 10:33. She answered the first two for ACME-1, as "draft lease".
// - Bo has "ACME-1 trial" with Fay for all of the 1st and the 2nd, memo.docx on the 1st, and a call
//   with Fay on the 3rd. He answered 09:00 to 17:00 on the 2nd for ACME-1, which made the call
//   likely, and confirmed it.
import json { Json }
import ./helpers/harness { expect_text, log_in, send, start, stop, unpack }
import ./helpers/replies { outline, waiting_entries }

const earlier_data = embed "before_pauses/"

data Proposal is Json {
  date: Text,
  start: Text,
  end: Text,
  matter: Text?,
  task: Text,
  not_billable: Bool,
}

data Proposals is Json { answers: List<Proposal> }

fn main() {
  unpack(earlier_data)
  server = start()
  (ann, bo, clerk) = (log_in("ann"), log_in("bo"), log_in("clerk"))

  expect_text(
    outline(ann, 1),
    "20 ACME-1 'draft lease', 5 [80], 15 ACME-1 'draft lease', 6 [], 14 [80], 3 [80], 30 []",
  )
  proposals = ann.get_json<Proposals>("/proposals?first=2026-12-01&last=2026-12-03")
  lines = proposals.answers.map(
    it => "{it.start[11..16]}-{it.end[11..16]} {it.matter else "none"} '{it.task}'"
  )
  expect_text(
    lines.join(", "),
    "09:20-09:25 ACME-1 'draft lease', 09:46-10:00 ACME-1 'draft lease', 10:00-10:03 none ''",
  )
  send(ann, "POST", "/batches", json.encode(proposals))

  expect_text(outline(bo, 1), "60 []")
  expect_text(outline(bo, 2), "540 [], 480 ACME-1 '', 420 []")
  expect_text(outline(bo, 3), "10 []")
  billed = waiting_entries(clerk)
  expect_text(billed.map(it => "{it.description} {it.time.billed_minutes}").join(", "), "Trial 480")
  stop(server)
}
