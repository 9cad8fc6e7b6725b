// Builds the fullest days that the limits allow, for the scripts that load the built server.
import json
import time { Date }
import web
import ./harness { hire, log_in, send }

// Returns a billing clerk, and a lawyer in UTC. The firm has one client, and matters from M0 up,
// which take turns to have one of the keywords.
pub fn open_firm(
  matters: Int,
  increment: Int = 6,
  keywords: [Text] = [],
) -> (web.Client, web.Client) {
  boss = log_in("boss")
  (clerk, ann) = (hire(boss, "clerk", "billing"), hire(boss, "ann", "lawyer"))
  terms = json.object().put("increment_minutes", increment)
  client = json.object().put("name", "A client").object("terms", terms)
  send(clerk, "PUT", "/clients/C", client.finish())
  for i in 0..matters {
    own: List<Text> = if keywords.is_empty() { [] } else { [keywords[i % keywords.size]] }
    matter = json.object().put("client", "C").put("name", "A matter")
    send(clerk, "PUT", "/matters/M{i}", matter.put("keywords", own).finish())
  }

  send(ann, "PUT", "/time-zone", `{"name":"UTC"}`)
  (clerk, ann)
}

// The days are all in March 2025, and minutes are counted from its start in UTC.
pub const questions_in_march: Url = "/questions?first=2025-03-01&last=2025-03-31"
pub const proposals_in_march: Url = "/proposals?first=2025-03-01&last=2025-03-31"

// Returns the minute at which that day of the month begins.
pub fn midnight_of(day: Int) -> Int { (day - 1) * 1_440 }

// Begins a trace or an answer for those minutes.
pub fn between(start: Int, end: Int) -> json.Writer {
  first = Date { year: 2025, month: 3, day: 1 }.start_of_day()
  json.object()
    .put("start", time.format(first + 1m * start))
    .put("end", time.format(first + 1m * end))
}

// A day's 1,000 traces, which come in 20 layers of 50 at once.
pub data FullDay {
  starts: Int,
  minutes: Int = 1_440,
  is_staggered: Bool = true,  // Each trace ends a minute before the last, and so cuts a stretch.
  has_calls: Bool = false,    // One in each layer is a call. The rest are calendar entries.
  per_request: Int = 500,
}

// `describe` is given each trace's number, and adds its title, document and contacts.
pub fn submit_day(lawyer: web.Client, day: FullDay, describe: fn(Int, json.Writer) -> json.Writer) {
  layer = day.minutes / 20
  traces = List.filled_by(1_000, i => {
    start = day.starts + i / 50 * layer
    end = start + layer - if day.is_staggered { i % 50 } else { 0 }
    kind = if day.has_calls and i % 50 == 25 { "call" } else { "calendar" }
    describe(i, between(start, end).put("kind", kind)).finish()
  })

  for sent in traces.chunks(day.per_request) {
    send(lawyer, "POST", "/traces", json.object().raw_list("traces", sent).finish())
  }
}

// Returns the most contacts that a trace can have, out of 300 whom the traces share.
pub fn shared_contacts(trace: Int) -> List<Text> {
  List.filled_by(50, k => "person{(trace + k) % 300}@example.com")
}
