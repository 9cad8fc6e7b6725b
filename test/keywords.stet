// Asks about a month of the fullest days, in which each trace has the most keywords that count, and
// each of those the most matters.
import ./helpers/harness { expect_text, start, stop }
import ./helpers/load { FullDay, midnight_of, open_firm, questions_in_march, submit_day }
import ./helpers/replies { Questions }

fn main() {
  server = start()
  (_, ann) = open_firm(matters: 1_000, keywords: List.filled_by(20, k => "k{k}"))
  for day in 1..=31 {
    submit_day(ann, FullDay { starts: midnight_of(day), per_request: 1_000 }, (i, trace) => {
      trace.put("title", "meeting {i} {List.filled_by(20, k => "k{(i + k) % 20}").join(" ")}")
    })
  }

  expect_text("{ann.get_json<Questions>(questions_in_march).open_stretches}", "31000")
  stop(server)
}
