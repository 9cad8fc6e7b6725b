// Helpers for the tests that run the whole server on a simulated network, disk and clock.
import server/scenarios { Reply, TestClient, anonymous, as_user }

pub const manager_settings: List<Text> = ["MANAGER_NAME=boss", "MANAGER_PASSWORD=boss password"]

pub data Account { id: Text, client: TestClient }

pub fn join(name: Str) -> Account {
  reply = anonymous().post("/join", "name={name}&password={name}+password", :form)
  Account { id: reply.text_at("id"), client: as_user(name).with_login(reply) }
}

pub fn log_in(name: Str) -> TestClient {
  as_user(name)
    .with_login(anonymous().post("/login", "name={name}&password={name}+password", :form))
}

pub fn appoint(id: Str, role: Str) -> Reply {
  log_in("boss").put("/people/{id}", "\{\"role\":\"{role}\"}")
}
