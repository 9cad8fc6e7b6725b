// Asks about a month of the fullest days, in which each trace has the most keywords that count, and
// each of those the most matters.
import exec
import json { Json }
import time { Date }
import ./helpers/harness { enter, expect_text, hire, send, start }

fn at(day: Int, minute: Int) -> Text {
  time.format(Date { year: 2025, month: 3, day: 1 }.start_of_day() + 24h * day + 1m * minute)
}

// A day's 1,000 traces come in 20 layers of 50 at once.
fn trace(day: Int, i: Int) -> Text {
  json.object()
    .put("kind", "calendar")
    .put("start", at(day, i / 50 * 72))
    .put("end", at(day, i / 50 * 72 + 72 - i % 50))
    .put("title", "meeting {i} {List.filled_by(20, k => "k{(i + k) % 20}").join(" ")}")
    .finish()
}

data Questions is Json { open_stretches: Int }

fn main() {
  server = start()
  (_, boss) = enter("/login", "boss")
  (clerk, ann) = (hire(boss, "clerk", "billing"), hire(boss, "ann", "lawyer"))
  send(clerk, "PUT", "/clients/C", `{"name":"A client","terms":{"increment_minutes":6}}`)
  for i in 0..1_000 {
    keywords: List<Text> = ["k{i % 20}"]
    matter = json.object().put("client", "C").put("name", "A matter").put("keywords", keywords)
    send(clerk, "PUT", "/matters/M{i}", matter.finish())
  }

  send(ann, "PUT", "/time-zone", `{"name":"UTC"}`)
  for day in 0..31 {
    traces = List.filled_by(1_000, i => trace(day, i))
    send(ann, "POST", "/traces", "\{\"traces\":[{traces.join(",")}]}")
  }

  found = ann.get_json<Questions>("/questions?first=2025-03-01&last=2025-03-31")
  expect_text("{found.open_stretches}", "31000")
  if exec.stop(server, :term, 10s) is not :exited(0) { panic("the server didn't stop cleanly") }
}
