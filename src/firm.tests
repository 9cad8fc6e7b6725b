// Helpers for the tests that run the whole server on a simulated network, disk and clock.
import json
import server/scenarios { Reply, TestClient, anonymous, as_user }

pub const manager_settings: List<Text> = ["MANAGER_NAME=boss", "MANAGER_PASSWORD=boss password"]

pub data Account { id: Text, client: TestClient }

pub fn join(name: Str) -> Account {
  reply = anonymous().post("/join", "name={name}&password={name}+password", :form)
  Account { id: reply.text_at("id"), client: as_user(name).with_login(reply) }
}

pub fn log_in(name: Str) -> TestClient {
  as_user(name)
    .with_login(anonymous().post("/login", "name={name}&password={name}+password", :form))
}

pub fn try_password(name: Str, password: Str) -> Reply {
  anonymous().post("/login", json.object().put("name", name).put("password", password).finish())
}

pub fn change_password(client: TestClient, current: Str, new: Str) -> Reply {
  body = json.object().put("old_password", current).put("new_password", new)
  client.post("/password", body.finish())
}

// Restarts the server with that `MANAGER_NAME`, and logs in by it.
pub fn restart_with_manager(name: Str) -> Account {
  scenarios.start(["MANAGER_NAME={name}", "MANAGER_PASSWORD={name} password"])
  reply = try_password(name, "{name} password")
  Account { id: reply.text_at("id"), client: as_user(name).with_login(reply) }
}

pub fn give_role(giver: TestClient, id: Str, role: Str) -> Reply {
  giver.put("/people/{id}", "\{\"role\":\"{role}\"}")
}

pub fn appoint(id: Str, role: Str) -> Reply { give_role(log_in("boss"), id, role) }

pub fn hire(name: Str, role: Str) -> TestClient {
  account = join(name)
  expect appoint(account.id, role).status() == 200
  account.client
}

// Sets up two clients with three matters, and returns the billing clerk who did it. Acme bills in
// tenths of an hour and is strict about descriptions. Birch bills in quarters.
pub fn open_firm() -> TestClient {
  clerk = hire("clerk", "billing")
  strict = `{"increment_minutes":6,"min_words":3,"banned_phrases":["attention to"]}`
  for (path, body) in [
    ("/clients/ACME", "\{\"name\":\"Acme Ltd\",\"terms\":{strict}}"),
    ("/clients/BIRCH", `{"name":"Birch & Co","terms":{"increment_minutes":15}}`),
    ("/matters/ACME-1", `{"client":"ACME","name":"Lease","keywords":["Acme","warehouse"]}`),
    ("/matters/ACME-2", `{"client":"ACME","name":"Patent","keywords":["acme"]}`),
    ("/matters/BIRCH-1", `{"client":"BIRCH","name":"Merger"}`),
  ] {
    expect clerk.put(path, body).status() == 200
  }

  clerk
}

pub fn hire_lawyer(name: Str) -> TestClient {
  lawyer = hire(name, "lawyer")
  expect lawyer.put("/time-zone", `{"name":"America/New_York"}`).status() == 200
  lawyer
}

// The tests run on Monday 2027-03-01, and most are about the Tuesday before.
pub const tuesday = "/days/2027-02-23"

// Turns "14:00" into that time on the Tuesday, in New York. "24T14:00" is on the Wednesday.
pub fn at(time: Str) -> Text {
  if time.contains("T") { "2027-02-{time}:00-05:00" } else { "2027-02-23T{time}:00-05:00" }
}

pub fn edit_of(document: Str, start: Str, end: Str) -> Text {
  json.object()
    .put("kind", "document")
    .put("start", at(start))
    .put("end", at(end))
    .put("document", document)
    .finish()
}

pub fn call_with(contact: Str, start: Str, end: Str) -> Text {
  contacts: List<Text> = [contact]
  json.object()
    .put("kind", "call")
    .put("start", at(start))
    .put("end", at(end))
    .put("contacts", contacts)
    .finish()
}

pub fn meeting(title: Str, start: Str, end: Str) -> Text {
  json.object()
    .put("kind", "calendar")
    .put("start", at(start))
    .put("end", at(end))
    .put("title", title)
    .finish()
}

pub fn meeting_with(contacts: [Text], start: Str, end: Str) -> Text {
  json.object()
    .put("kind", "calendar")
    .put("start", at(start))
    .put("end", at(end))
    .put("contacts", contacts)
    .finish()
}

pub fn submit(lawyer: TestClient, traces: [Text]) -> Reply {
  lawyer.post("/traces", "\{\"traces\":[{traces.join(",")}]}")
}

// A matter of "" says that the time isn't billable.
fn answer_body(start: Str, end: Str, matter: Str, task: Str) -> json.Writer {
  times =
    json.object().put("start", at(start)).put("end", at(end)).put("not_billable", matter == "")
  body = if matter == "" { times } else { times.put("matter", matter) }
  body.put("task", task)
}

pub fn answer(lawyer: TestClient, start: Str, end: Str, matter: Str, task: Str = "") -> Reply {
  lawyer.post("/days/{at(start)[..10]}/answers", answer_body(start, end, matter, task).finish())
}

// The same answer, as a batch takes it.
pub fn dated(start: Str, end: Str, matter: Str, task: Str = "") -> Text {
  answer_body(start, end, matter, task).put("date", at(start)[..10]).finish()
}

pub fn send_batch(lawyer: TestClient, answers: [Text]) -> Reply {
  lawyer.post("/batches", "\{\"answers\":[{answers.join(",")}]}")
}

pub const this_week = "/questions?first=2027-02-22&last=2027-02-26"
pub const proposed_this_week = "/proposals?first=2027-02-22&last=2027-02-26"

// All that she can see of the week's first two days, and of the week's guesses.
pub fn all_seen(lawyer: TestClient) -> List<Text> {
  paths = ["/days/2027-02-22", tuesday, "{tuesday}/entries", this_week, proposed_this_week]
  paths.map(path => lawyer.get(path).body)
}

pub fn send_back(lawyer: TestClient, proposals: Reply) -> Reply {
  lawyer.post("/batches", "\{\"answers\":{proposals.json_at("answers")}}")
}

// Confirms one of the Tuesday's tasks.
pub fn confirm(
  lawyer: TestClient,
  matter: Str,
  worked: Int,
  description: Str,
  task: Str = "",
) -> Reply {
  body = json.object().put("matter", matter).put("task", task).put("worked_minutes", worked)
  lawyer.post("{tuesday}/entries", body.put("description", description).finish())
}
