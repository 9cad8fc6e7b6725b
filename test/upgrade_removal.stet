// Starts the built server on data from the last release that couldn't remove a manager, which is in
// before_removal/. The dates are in December 2026.
// - It made the managers boss and then deputy, who gave boss `no_access`.
// - The client needs three words, and bans "client‘s file".
// - Ann has "Trial" with Dana at 00:00 to 23:59 on the 1st, in UTC. She answered 09:00 to 10:00 for
//   ACME-1, which made her call with Dana on the 2nd likely, and confirmed it as "client‘s lease".
// - Bo moved from Los Angeles to New York on the 8th, and has `trial`.
import error
import exec
import io
import json { Json }
import web
import ./helpers/harness { enter, expect_text, send, start }

const earlier_data = embed "before_removal/"

const trial = `{"traces":[{"kind":"calendar","title":"ACME-1 trial",`
  + `"start":"2026-12-08T00:00:00-05:00","end":"2026-12-10T00:00:00-05:00"}]}`

fn expect_refusal(status: Str, call: fn() fails error.Error) {
  call() catch refusal { return expect_text("{refusal.code}", status) }
  panic("it wasn't refused with {status}")
}

data Person is Json { name: Text, role: Text, manager: Bool }
data People is Json { items: List<Person> }

fn managers_seen_by(manager: web.Client) -> Text {
  people = manager.get_json<People>("/people").items
  people.filter(it => it.manager).map(it => "{it.name} {it.role}").join(", ")
}

fn dismiss(manager: web.Client, id: Str) {
  send(manager, "PUT", "/people/{id}", `{"role":"no_access"}`)
}

data Guess is Json { confidence: Int }
data Answer is Json { matter: Text }
data Stretch is Json { minutes: Int, guesses: List<Guess>, answer: Answer? }
data Day is Json { stretches: List<Stretch> }

// Returns each stretch's minutes, with its matter or its guesses.
fn outline(lawyer: web.Client, day: Int) -> Text {
  lines = lawyer.get_json<Day>("/days/2026-12-0{day}").stretches.map(stretch => {
    if stretch.answer is some(answer) { return "{stretch.minutes} {answer.matter}" }
    "{stretch.minutes} {stretch.guesses.map(guess => guess.confidence)}"
  })

  lines.join(", ")
}

data Receipt is Json { added: Int }

fn check_all_day_entries(ann: web.Client, bo: web.Client) {
  expect_text(outline(ann, 1), "540 [], 60 ACME-1, 839 []")
  expect_text(outline(ann, 2), "10 []")
  expect_text("{bo.post_json<Receipt>("/traces", Text(trial)).added}", "0")
  expect_text([7, 8, 9].map(day => outline(bo, day)).join(", "), "180 [80], 1260 [], 1440 []")
}

data Entry is Json { id: Text, description: Text }
data Entries is Json { items: List<Entry> }

fn check_terms(ann: web.Client, clerk: web.Client) {
  [entry] = clerk.get_json<Entries>("/entries").items else panic("billing has one entry")
  expect_text(entry.description, "client‘s lease")
  for step in ["accept", "release"] { send(clerk, "POST", "/entries/{entry.id}/{step}", "") }

  send(ann, "DELETE", "/days/2026-12-01/entries/{entry.id}", "")
  body = `{"matter":"ACME-1","worked_minutes":60,"description":"Read client's file now"}`
  expect_refusal("422", () => send(ann, "POST", "/days/2026-12-01/entries", body))
  send(ann, "POST", "/days/2026-12-01/entries", body.replace("file", "lease"))
}

fn main() {
  io.make_folders("data")
  for (name, bytes) in earlier_data { io.save("data/{name}", bytes) }
  var server = start("newboss")
  ((_, ann), (_, bo), (_, clerk)) =
    (enter("/login", "ann"), enter("/login", "bo"), enter("/login", "clerk"))
  check_all_day_entries(ann, bo)
  check_terms(ann, clerk)

  (newboss_id, newboss) = enter("/login", "newboss")
  earlier = [enter("/login", "boss"), enter("/login", "deputy")]
  expect_text(managers_seen_by(newboss), "boss no_access, deputy no_access, newboss no_access")
  for (id, manager) in earlier {
    expect_refusal("403", () => dismiss(manager, newboss_id))
    dismiss(newboss, id)
  }

  _ = exec.stop(server, :kill, 0s)
  server = start("boss")
  expect_text(managers_seen_by(newboss), "newboss no_access")
  for (id, removed) in earlier {
    expect_refusal("403", () => send(removed, "PUT", "/people/{id}", `{"role":"billing"}`))
    expect_refusal("403", () => _ = removed.get("/entries"))
  }

  if exec.stop(server, :term, 10s) is not :exited(0) { panic("the server didn't stop cleanly") }
}
