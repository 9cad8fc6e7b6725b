// Starts the built server on data from the last release before the code for all-day entries and
// keywords was tidied, which is in before_tidying/. The dates are in December 2026.
// - Ann moved from Los Angeles to New York on the 8th, and has `trial`.
// - She has lease.docx at 09:00 to 10:00 on the 9th, and BIRCH-1 has the keyword "lease".
import ./helpers/harness { expect_text, log_in, start, stop, unpack }
import ./helpers/replies { outline, Receipt, stretches }

const earlier_data = embed "before_tidying/"

const trial = `{"traces":[{"kind":"calendar","title":"ACME-1 trial",`
  + `"start":"2026-12-08T00:00:00-05:00","end":"2026-12-09T00:00:00-05:00"}]}`

// What that release showed as the ids of its two parts.
const trial_ids = "fa65eb0294e780690f313d6a1b16b27c ab9f101e24383f7d2bd936d9e06df512"

fn main() {
  unpack(earlier_data)
  server = start()
  ann = log_in("ann")
  receipt = ann.post_json<Receipt>("/traces", Text(trial))
  expect_text("{receipt.added} added, {receipt.already_known} known", "0 added, 2 known")

  ids = [7, 8].flat_map(day => stretches(ann, day)).flat_map(stretch => stretch.traces)
  expect_text(ids.join(" "), trial_ids)
  expect_text([7, 8, 9].map(day => outline(ann, day)).join(", "), "180 [], 1260 [], 60 [66]")
  stop(server)
}
