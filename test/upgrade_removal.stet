// Starts the built server on data from the last release that couldn't remove a manager, which is in
// before_removal/. The dates are in December 2026.
// - It made the managers boss and then deputy, who gave boss `no_access`.
// - The client needs three words, and bans "client‘s file".
// - Ann has "Trial" with Dana at 00:00 to 23:59 on the 1st, in UTC. She answered 09:00 to 10:00 for
//   ACME-1, which made her call with Dana on the 2nd likely, and confirmed it as "client‘s lease".
// - Bo moved from Los Angeles to New York on the 8th, and has `trial`.
import json { Json }
import web
import ./helpers/harness {
  enter, expect_refusal, expect_text, log_in, restart, send, start, stop, unpack,
}
import ./helpers/replies { outline, Receipt, waiting_entries }

const earlier_data = embed "before_removal/"

const trial = `{"traces":[{"kind":"calendar","title":"ACME-1 trial",`
  + `"start":"2026-12-08T00:00:00-05:00","end":"2026-12-10T00:00:00-05:00"}]}`

const dismissal = `{"role":"no_access"}`

data Person is Json { name: Text, role: Text, manager: Bool }
data People is Json { items: List<Person> }

fn managers_seen_by(manager: web.Client) -> Text {
  people = manager.get_json<People>("/people").items
  people.filter(it => it.manager).map(it => "{it.name} {it.role}").join(", ")
}

fn check_all_day_entries(ann: web.Client, bo: web.Client) {
  expect_text(outline(ann, 1), "540 [], 60 ACME-1 '', 839 []")
  expect_text(outline(ann, 2), "10 []")
  expect_text("{bo.post_json<Receipt>("/traces", Text(trial)).added}", "0")
  expect_text([7, 8, 9].map(day => outline(bo, day)).join(", "), "180 [80], 1260 [], 1440 []")
}

fn check_terms(ann: web.Client, clerk: web.Client) {
  [entry] = waiting_entries(clerk) else panic("billing has one entry")
  expect_text(entry.description, "client‘s lease")
  for step in ["accept", "release"] { send(clerk, "POST", "/entries/{entry.id}/{step}", "") }

  send(ann, "DELETE", "/days/2026-12-01/entries/{entry.id}", "")
  body = `{"matter":"ACME-1","worked_minutes":60,"description":"Read client's file now"}`
  expect_refusal("422 terms_not_met", ann, "POST", "/days/2026-12-01/entries", body)
  send(ann, "POST", "/days/2026-12-01/entries", body.replace("file", "lease"))
}

fn main() {
  unpack(earlier_data)
  var server = start("newboss")
  (ann, bo, clerk) = (log_in("ann"), log_in("bo"), log_in("clerk"))
  check_all_day_entries(ann, bo)
  check_terms(ann, clerk)

  (newboss_id, newboss) = enter("/login", "newboss")
  ((boss_id, boss), (deputy_id, deputy)) = (enter("/login", "boss"), enter("/login", "deputy"))
  expect_refusal("403 outranked", boss, "PUT", "/people/{deputy_id}", dismissal)
  expect_refusal("403 outranked", deputy, "PUT", "/people/{boss_id}", dismissal)
  expect_text(managers_seen_by(newboss), "boss no_access, deputy no_access, newboss no_access")

  earlier = [(boss_id, boss), (deputy_id, deputy)]
  for (id, manager) in earlier {
    expect_refusal("403 outranked", manager, "PUT", "/people/{newboss_id}", dismissal)
    send(newboss, "PUT", "/people/{id}", dismissal)
  }

  server = restart(server)  // This names boss as the manager, which doesn't bring him back.
  expect_text(managers_seen_by(newboss), "newboss no_access")
  for (id, removed) in earlier {
    expect_refusal("403 forbidden", removed, "PUT", "/people/{id}", `{"role":"billing"}`)
    expect_refusal("403 not_billing", removed, "GET", "/entries")
  }

  stop(server)
}
