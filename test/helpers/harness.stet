// Helpers for the scripts that run the built server. A script starts in an empty folder, with the
// program's path in PROGRAM and its address in URL.
import exec
import io
import json { Json }
import settings
import web

const password = "a long password"

// Starts the server, and waits until it says that it's ready.
pub fn start(manager: Str = "boss") -> exec.Child {
  program = settings.program("PROGRAM") else panic("PROGRAM isn't set")
  options = exec.Start {
    output: :pipe,
    error: :inherit,
    env: [
      exec.Variable { name: "MANAGER_NAME", value: manager },
      exec.Variable { name: "MANAGER_PASSWORD", value: password },
    ],
    overrides: exec.any_environment(),
  }

  :started(server) = exec.start(program, options) else panic("the server didn't start")
  if Exec.stream(server, :output)?.next() is none { panic("the server didn't start") }
  server
}

// Gives the server a copy of the data folder that an earlier release wrote. Call it before `start`.
pub fn unpack(files: [(Str, [u8])]) {
  io.make_folders("data")
  for (name, bytes) in files { io.save("data/{name}", bytes) }
}

// Kills the server, and starts it again on the same data.
pub fn restart(take server: exec.Child) -> exec.Child {
  _ = exec.stop(server, :kill, 0s)
  start()
}

pub fn stop(take server: exec.Child, patience: Duration = 10s) {
  if exec.stop(server, :term, patience) is not :exited(0) {
    panic("the server didn't stop cleanly")
  }
}

data Session is Json { id: Text, token: Text }

// Returns the account's id, and a client that's signed in to it.
pub fn enter(path: Url, name: Str) -> (Text, web.Client) {
  url = settings.url("URL") else panic("URL isn't set")
  var api = web.Client { site: web.site(url) }
  login = json.object().put("name", name).put("password", password).finish()
  Session { id, token } = api.post_json<Session>(path, login)
  api.auth = web.bearer_from_secret(copy token, url)
  (id, api)
}

pub fn log_in(name: Str) -> web.Client { enter("/login", name).1 }

// This fails unless the reply's status is a 2xx.
pub fn send(api: web.Client, method: Str, path: Url, body: Str) {
  _ = api.request(path, request(method, body))
}

data Refusal is Json { error: Text }

// `wanted` has the status and the error's code, as in "409 already_confirmed".
pub fn expect_refusal(wanted: Str, api: web.Client, method: Str, path: Url, body: Str = "") {
  :response(reply) = api.send(path, request(method, body)) else panic("there was no reply")
  code = json.try_decode<Refusal>(reply.body.utf8_lossy())?.error else "and no refusal"
  expect_text("{reply.status} {code}", wanted)
}

fn request(method: Str, body: Str) -> web.Request {
  web.Request { method, body: :bytes("application/json", body.bytes) }
}

pub fn hire(boss: web.Client, name: Str, role: Str) -> web.Client {
  (id, api) = enter("/join", name)
  send(boss, "PUT", "/people/{id}", json.object().put("role", role).finish())
  api
}

pub fn expect_text(found: Str, wanted: Str) {
  if found != wanted { panic("expected \"{wanted}\", but found \"{found}\"") }
}
