// What a lawyer sends in the scenes: her zone, her traces, her answers and her entries.
import json
import server/scenarios { Reply, TestClient }

// The tests run on Monday 2027-03-01, and most are about the Tuesday before.
pub const tuesday = "/days/2027-02-23"

pub const this_week = "/questions?first=2027-02-22&last=2027-02-26"
pub const proposed_this_week = "/proposals?first=2027-02-22&last=2027-02-26"

// Every helper here takes its times in these short forms, or else written in full.
// - "14:00" is on the Tuesday, in New York, and "24T14:00" is on the Wednesday.
// - "Dec 04 23:47" is in December 2026, in UTC.
pub fn at(time: Str) -> Text {
  if time.strip_prefix("Dec ") is some(rest) { return "2026-12-{rest.replace(" ", "T")}:00Z" }
  if time.contains("-") { return copy time }
  if time.contains("T") { "2027-02-{time}:00-05:00" } else { "2027-02-23T{time}:00-05:00" }
}

// ## Zones

pub fn set_zone(lawyer: TestClient, name: Str) -> Reply {
  lawyer.put("/time-zone", json.object().put("name", name).finish())
}

pub fn move(lawyer: TestClient, name: Str, from: Str) -> Reply {
  lawyer.put("/time-zone", json.object().put("name", name).put("from", from).finish())
}

// ## Traces

pub fn trace_of(
  kind: Str,
  start: Str,
  end: Str,
  title: Text? = none,
  document: Text? = none,
  contacts: [Text] = [],
) -> Text {
  var trace = json.object().put("kind", kind).put("start", at(start)).put("end", at(end))
  if title is not none { trace = trace.put("title", title) }
  if document is not none { trace = trace.put("document", document) }
  if not contacts.is_empty() { trace = trace.put("contacts", contacts) }
  trace.finish()
}

pub fn edit_of(document: Text, start: Str, end: Str) -> Text {
  trace_of("document", start, end, document: document)
}

pub fn call_with(contact: Text, start: Str, end: Str) -> Text {
  trace_of("call", start, end, contacts: [contact])
}

pub fn meeting(title: Text, start: Str, end: Str) -> Text {
  trace_of("calendar", start, end, title)
}

pub fn meeting_with(contacts: [Text], start: Str, end: Str) -> Text {
  trace_of("calendar", start, end, contacts: contacts)
}

// A calendar entry that could both suggest a matter and teach one.
pub fn trial(start: Str, end: Str) -> Text {
  trace_of("calendar", start, end, "ACME-1 trial", contacts: ["Fay"])
}

pub fn submit(lawyer: TestClient, traces: [Text]) -> Reply {
  lawyer.post("/traces", "\{\"traces\":[{traces.join(",")}]}")
}

// Two sittings at the lease, the first with a pause in it, and then a pause and a call.
pub fn submit_lease_morning(lawyer: TestClient) {
  _ = submit(lawyer, [
    edit_of("lease.docx", "09:00", "09:20"),
    edit_of("lease.docx", "09:25", "09:40"),
    edit_of("lease.docx", "09:46", "10:00"),
    call_with("Dana", "10:03", "10:33"),
  ])
}

// ## Answers

// A matter of "" says that the time isn't billable.
pub fn answer_body(start: Str, end: Str, matter: Str, task: Str = "") -> json.Writer {
  times =
    json.object().put("start", at(start)).put("end", at(end)).put("not_billable", matter == "")
  body = if matter == "" { times } else { times.put("matter", matter) }
  body.put("task", task)
}

// Answers under the date that `start` is written with.
pub fn answer(lawyer: TestClient, start: Str, end: Str, matter: Str, task: Str = "") -> Reply {
  lawyer.post("/days/{at(start)[..10]}/answers", answer_body(start, end, matter, task).finish())
}

// The same answer, as a batch takes it.
pub fn dated(start: Str, end: Str, matter: Str, task: Str = "") -> Text {
  answer_body(start, end, matter, task).put("date", at(start)[..10]).finish()
}

pub fn send_batch(lawyer: TestClient, answers: [Text]) -> Reply {
  lawyer.post("/batches", "\{\"answers\":[{answers.join(",")}]}")
}

pub fn send_back(lawyer: TestClient, proposals: Reply) -> Reply {
  lawyer.post("/batches", "\{\"answers\":{proposals.json_at("answers")}}")
}

// ## Entries

// Confirms one of the Tuesday's tasks.
pub fn confirm(
  lawyer: TestClient,
  matter: Str,
  worked: Int,
  description: Str,
  task: Str = "",
) -> Reply {
  body = json.object().put("matter", matter).put("task", task).put("worked_minutes", worked)
  lawyer.post("{tuesday}/entries", body.put("description", description).finish())
}
