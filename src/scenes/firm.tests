// The firms that the scenes take place in, and their people.
import json
import server/scenarios { Reply, TestClient, anonymous, as_user }
import ../main { with_server }
import ./requests { set_zone }

// ## Firms

pub data Client { code: Text = "C", terms: Text = `{"increment_minutes":6}` }
pub data Matter { code: Text, client: Text = "C", keywords: List<Text> = [] }

// `zone` is the one that Ann starts in.
pub data Firm {
  clients: List<Client> = [Client {}],
  matters: List<Matter>,
  zone: Text = "America/New_York",
}

// Acme bills in tenths of an hour and is strict about descriptions. Birch bills in quarters.
pub const usual_firm = Firm {
  clients: [
    Client {
      code: "ACME",
      terms: `{"increment_minutes":6,"min_words":3,"banned_phrases":["attention to"]}`,
    },
    Client { code: "BIRCH", terms: `{"increment_minutes":15}` },
  ],
  matters: [
    Matter { code: "ACME-1", client: "ACME", keywords: ["Acme", "warehouse"] },
    Matter { code: "ACME-2", client: "ACME", keywords: ["acme"] },
    Matter { code: "BIRCH-1", client: "BIRCH" },
  ],
}

// No matter has a keyword.
pub const plain_firm = Firm {
  matters: ["ACME-1", "ACME-1-A", "BIRCH-1", "12"].map(code => Matter { code }),
}

pub const utc_firm = Firm { ..plain_firm, zone: "UTC" }

// Two matters have keywords, and the rest are numbered.
pub const numbered_firm = Firm {
  matters: [
    Matter { code: "ACME-1", keywords: ["warehouse", "lease", "tenant", "zoning"] },
    Matter { code: "BIRCH-1", keywords: ["appeal", "brief", "court"] },
    Matter { code: "2026" },
    Matter { code: "12" },
    Matter { code: "2104" },
    Matter { code: "1042-001" },
  ],
  zone: "UTC",
}

// Runs a scene in that firm, and passes it Ann, a lawyer, and the billing clerk.
pub fn in_firm(firm: Firm, scene: fn(TestClient, TestClient)) {
  with_server(() => {
    clerk = open_firm(firm)
    scene(hire_lawyer("ann", firm.zone), clerk)
  })
}

// Sets up its clients and matters, and returns the billing clerk who did it.
pub fn open_firm(firm: Firm) -> TestClient {
  clerk = hire("clerk", "billing")
  for client in firm.clients { put_client(clerk, client) }
  for matter in firm.matters { put_matter(clerk, matter) }
  clerk
}

pub fn put_client(clerk: TestClient, client: Client) {
  body = json.object().put("name", "A client").raw("terms", client.terms)
  expect clerk.put("/clients/{client.code}", body.finish()).status() == 200
}

pub fn put_matter(clerk: TestClient, matter: Matter) {
  var body = json.object().put("client", matter.client).put("name", "A matter")
  if not matter.keywords.is_empty() { body = body.put("keywords", matter.keywords) }
  expect clerk.put("/matters/{matter.code}", body.finish()).status() == 200
}

// ## People

pub data Account { id: Text, client: TestClient }

pub fn join(name: Str) -> Account {
  reply = anonymous().post("/join", "name={name}&password={name}+password", :form)
  Account { id: reply.text_at("id"), client: as_user(name).with_login(reply) }
}

pub fn log_in(name: Str) -> TestClient {
  as_user(name)
    .with_login(anonymous().post("/login", "name={name}&password={name}+password", :form))
}

pub fn try_password(name: Str, password: Str) -> Reply {
  anonymous().post("/login", json.object().put("name", name).put("password", password).finish())
}

pub fn change_password(client: TestClient, current: Str, new: Str) -> Reply {
  body = json.object().put("old_password", current).put("new_password", new)
  client.post("/password", body.finish())
}

// Restarts the server with that `MANAGER_NAME`, and logs in by it.
pub fn restart_with_manager(name: Str) -> Account {
  scenarios.start(["MANAGER_NAME={name}", "MANAGER_PASSWORD={name} password"])
  reply = try_password(name, "{name} password")
  Account { id: reply.text_at("id"), client: as_user(name).with_login(reply) }
}

pub fn give_role(giver: TestClient, id: Str, role: Str) -> Reply {
  giver.put("/people/{id}", "\{\"role\":\"{role}\"}")
}

pub fn appoint(id: Str, role: Str) -> Reply { give_role(log_in("boss"), id, role) }

pub fn hire(name: Str, role: Str) -> TestClient {
  account = join(name)
  expect appoint(account.id, role).status() == 200
  account.client
}

pub fn hire_lawyer(name: Str, zone: Str = "America/New_York") -> TestClient {
  lawyer = hire(name, "lawyer")
  expect set_zone(lawyer, zone).status() == 200
  lawyer
}
