// These tests break each rule in `State.rules` on purpose. The routes never do, so nothing else
// would notice if a rule were weakened or removed.

import ./clock { Span }
import ./sheet { Answer, Task }

const client = Client { name: "A client", terms: Terms { increment_minutes: 6 } }

fn matter_of(code: Code) -> Matter { Matter { client: code, name: "A matter", keywords: [] } }

const date = Date { year: 2027, month: 2, day: 23 }
const hour = Span { start: 0, end: 60 }
const call = Trace { kind: :call, span: hour, title: "", document: none, contacts: [] }

// Ann and Bo are lawyers, and Cy is in billing. Only Ann has recorded anything.
fn firm() -> State {
  var state = State {}
  for name in ["ann", "bo"] { state.people.put(name, Person { name, role: :lawyer }) }
  state.people.put("cy", Person { name: "cy", role: :billing })
  for code in ["ACME", "BIRCH"] { state.clients.put(code, client) }
  state.matters.put("ACME-1", matter_of("ACME"))
  state.traces.put(("ann", date, "t"), Private("ann", call))
  state
}

// Returns whether the rules let `user_id` make this edit. "boss" is the manager.
fn is_allowed(user_id: Str, make_edit: fn(edit State)) -> Bool {
  is_allowed_from(firm(), user_id, make_edit)
}

fn is_allowed_from(before: State, user_id: Str, make_edit: fn(edit State)) -> Bool {
  role = if user_id == "boss" { manager_role } else { 0 }
  var after = copy before, tx = saved_state.fake_tx(user_id, Moment.epoch(), role)
  make_edit(edit after)
  saved_state.run_rules(before, after, edit tx)
  tx.broken_rule is none
}

test "only the manager gives out roles" {
  expect is_allowed("boss", state => state.people.remove("bo"))
  expect not is_allowed("ann", state => state.people.remove("bo"))
}

test "only billing staff edit clients and matters, and never remove one" {
  expect is_allowed("cy", state => state.clients.put("NEW", client))
  expect not is_allowed("ann", state => state.clients.put("NEW", client))
  expect not is_allowed("ann", state => state.matters.put("NEW", matter_of("ACME")))
  expect not is_allowed("cy", state => state.clients.remove("ACME"))
  expect not is_allowed("cy", state => state.matters.remove("ACME-1"))
}

test "a matter belongs to one client for good" {
  expect is_allowed("cy", state => state.matters.put("NEW", matter_of("BIRCH")))
  expect not is_allowed("cy", state => state.matters.put("NEW", matter_of("NOBODY")))
  expect not is_allowed("cy", state => state.matters.put("ACME-1", matter_of("BIRCH")))
}

test "a lawyer sets her own zone, and only while she has no days" {
  expect is_allowed("bo", state => state.time_zones.put("bo", "UTC"))
  expect not is_allowed("ann", state => state.time_zones.put("bo", "UTC"))
  expect not is_allowed("ann", state => state.time_zones.put("ann", "UTC"))
}

test "a lawyer changes only her own private rows" {
  expect is_allowed("ann", state => state.traces.remove(("ann", date, "t")))
  expect not is_allowed("bo", state => state.sheets.put(("ann", date), Private("ann", Sheet())))
  history = Private("ann", History {})
  expect not is_allowed("bo", state => state.histories.put(("ann", [0; 32]), history))
  expect not is_allowed("bo", state => state.traces.remove(("ann", date, "t")))
  expect not is_allowed("bo", state => state.traces.put(("bo", date, "t"), Private("ann", call)))
}

const entry = Entry {
  lawyer_id: "ann",
  date,
  client: "ACME",
  matter: "ACME-1",
  narrative: Narrative { description: "Advice", activity_code: none },
  charge: Charge { worked: 60, rounding: 0, increment: 6 },
  status: :waiting,
}

// Has Ann confirm an hour on ACME-1, and gives billing `handed` for it.
fn confirm_hour(edit state: State, take handed: Entry) {
  var sheet = Sheet()
  task = Task { matter: "ACME-1", name: "" }
  sheet.settle(Answer { id: "a", span: hour, task })
  _ = sheet.confirm(task, "e", 6)
  state.sheets.put(("ann", date), Private("ann", sheet))
  state.entries.put("e", handed)
}

fn firm_with(take handed: Entry) -> State {
  var state = firm()
  confirm_hour(edit state, handed)
  state
}

fn remove_hour(edit state: State) {
  state.sheets.remove(("ann", date))
  state.entries.remove("e")
}

test "only its lawyer adds or recalls an entry, and not once it's accepted" {
  expect is_allowed("ann", state => confirm_hour(edit state, entry))
  expect not is_allowed("ann", state => confirm_hour(edit state, Entry {
    ..entry,
    lawyer_id: "bo",
  }))

  accepted = Entry { ..entry, status: :accepted }
  expect is_allowed_from(firm_with(entry), "ann", state => remove_hour(edit state))
  expect not is_allowed_from(firm_with(accepted), "ann", state => remove_hour(edit state))
  expect not is_allowed_from(firm_with(accepted), "ann", state => state.entries.put("e", entry))
}

test "a new entry meets its client's terms" {
  wrong = each(
    Entry { ..entry, client: "BIRCH" },
    Entry { ..entry, charge: Charge { worked: 60, rounding: 0, increment: 15 } },
    Entry { ..entry, narrative: Narrative { description: "", activity_code: none } },
  )
  expect not is_allowed("ann", state => confirm_hour(edit state, wrong))
}

test "a new entry is described as its client requires" {
  terms = Terms {
    increment_minutes: 6,
    min_words: 2,
    banned_phrases: ["misc"],
    activity_codes: ["A1"],
  }

  var before = firm()
  before.clients.put("ACME", Client { ..client, terms })

  good = Narrative { description: "Gave advice", activity_code: "A1" }
  narrative = each(
    good,
    Narrative { ..good, description: "Advice \u{200b}" },
    Narrative { ..good, description: "Mi\u{ad}sc advice" },
    Narrative { ..good, activity_code: "A2" },
    Narrative { ..good, activity_code: none },
  )
  expect is_allowed_from(before, "ann", state => confirm_hour(edit state, Entry {
    ..entry,
    narrative,
  })) == (narrative == good)
}

test "billing has just the entries that were confirmed" {
  padded = Entry { ..entry, charge: Charge { worked: 66, rounding: 0, increment: 6 } }
  expect not is_allowed("ann", state => confirm_hour(edit state, padded))
  expect not is_allowed("ann", state => state.entries.put("e", entry))
  expect not is_allowed_from(firm_with(entry), "ann", state => state.entries.put("f", entry))
  expect not is_allowed_from(firm_with(entry), "ann", state => state.entries.remove("e"))
  expect not is_allowed_from(firm_with(entry), "ann", state => state.sheets.remove(("ann", date)))
}

test "only billing staff edit an entry, and only its status" {
  accepted = Entry { ..entry, status: :accepted }
  moved = Entry { ..entry, client: "BIRCH" }
  expect is_allowed_from(firm_with(entry), "cy", state => state.entries.put("e", accepted))
  expect not is_allowed_from(firm_with(entry), "bo", state => state.entries.put("e", accepted))
  expect not is_allowed_from(firm_with(entry), "cy", state => state.entries.put("e", moved))
}
