// What a lawyer sends in the scenes: her zone, her traces, her answers and her entries.
import json
import server/scenarios { Reply, TestClient }

// The tests run on Monday 2027-03-01, and most are about the Tuesday before.
pub const tuesday = "/days/2027-02-23"

// Turns "14:00" into that time on the Tuesday, in New York. "24T14:00" is on the Wednesday.
pub fn at(time: Str) -> Text {
  if time.contains("T") { "2027-02-{time}:00-05:00" } else { "2027-02-23T{time}:00-05:00" }
}

pub fn edit_of(document: Str, start: Str, end: Str) -> Text {
  json.object()
    .put("kind", "document")
    .put("start", at(start))
    .put("end", at(end))
    .put("document", document)
    .finish()
}

pub fn call_with(contact: Str, start: Str, end: Str) -> Text {
  contacts: List<Text> = [contact]
  json.object()
    .put("kind", "call")
    .put("start", at(start))
    .put("end", at(end))
    .put("contacts", contacts)
    .finish()
}

pub fn meeting(title: Str, start: Str, end: Str) -> Text {
  json.object()
    .put("kind", "calendar")
    .put("start", at(start))
    .put("end", at(end))
    .put("title", title)
    .finish()
}

pub fn meeting_with(contacts: [Text], start: Str, end: Str) -> Text {
  json.object()
    .put("kind", "calendar")
    .put("start", at(start))
    .put("end", at(end))
    .put("contacts", contacts)
    .finish()
}

pub fn submit(lawyer: TestClient, traces: [Text]) -> Reply {
  lawyer.post("/traces", "\{\"traces\":[{traces.join(",")}]}")
}

// A matter of "" says that the time isn't billable.
fn answer_body(start: Str, end: Str, matter: Str, task: Str) -> json.Writer {
  times =
    json.object().put("start", at(start)).put("end", at(end)).put("not_billable", matter == "")
  body = if matter == "" { times } else { times.put("matter", matter) }
  body.put("task", task)
}

pub fn answer(lawyer: TestClient, start: Str, end: Str, matter: Str, task: Str = "") -> Reply {
  lawyer.post("/days/{at(start)[..10]}/answers", answer_body(start, end, matter, task).finish())
}

// The same answer, as a batch takes it.
pub fn dated(start: Str, end: Str, matter: Str, task: Str = "") -> Text {
  answer_body(start, end, matter, task).put("date", at(start)[..10]).finish()
}

pub fn send_batch(lawyer: TestClient, answers: [Text]) -> Reply {
  lawyer.post("/batches", "\{\"answers\":[{answers.join(",")}]}")
}

pub const this_week = "/questions?first=2027-02-22&last=2027-02-26"
pub const proposed_this_week = "/proposals?first=2027-02-22&last=2027-02-26"

pub fn send_back(lawyer: TestClient, proposals: Reply) -> Reply {
  lawyer.post("/batches", "\{\"answers\":{proposals.json_at("answers")}}")
}

// Confirms one of the Tuesday's tasks.
pub fn confirm(
  lawyer: TestClient,
  matter: Str,
  worked: Int,
  description: Str,
  task: Str = "",
) -> Reply {
  body = json.object().put("matter", matter).put("task", task).put("worked_minutes", worked)
  lawyer.post("{tuesday}/entries", body.put("description", description).finish())
}

pub fn set_zone(lawyer: TestClient, name: Str) -> Reply {
  lawyer.put("/time-zone", json.object().put("name", name).finish())
}

pub fn move(lawyer: TestClient, name: Str, from: Str) -> Reply {
  lawyer.put("/time-zone", json.object().put("name", name).put("from", from).finish())
}
