// These tests break each rule in `State.rules` on purpose. The routes never do, so nothing else
// would notice if a rule were weakened or removed.

import ./clock { Span }

const client = Client { name: "A client", terms: Terms { increment_minutes: 6 } }

fn matter_of(code: Code) -> Matter { Matter { client: code, name: "A matter", keywords: [] } }

const date = Date { year: 2027, month: 2, day: 23 }
const hour = Span { start: 0, end: 60 }
const call = Trace { kind: :call, span: hour, title: "", document: none, contacts: [] }

// Ann and Bo are lawyers, and Cy is in billing. Only Ann has recorded anything.
fn firm() -> State {
  var state = State {}
  for name in ["ann", "bo"] { state.people.put(name, Person { name, role: :lawyer }) }
  state.people.put("cy", Person { name: "cy", role: :billing })
  for code in ["ACME", "BIRCH"] { state.clients.put(code, client) }
  state.matters.put("ACME-1", matter_of("ACME"))
  state.traces.put(("ann", date, "t"), Private("ann", call))
  state
}

// Returns whether the rules let `user_id` make this edit. "boss" is the manager.
fn is_allowed(user_id: Str, make_edit: fn(edit State)) -> Bool {
  before = firm()
  role = if user_id == "boss" { manager_role } else { 0 }
  var after = copy before, tx = saved_state.fake_tx(user_id, Moment.epoch(), role)
  make_edit(edit after)
  saved_state.run_rules(before, after, edit tx)
  tx.broken_rule is none
}

test "only the manager gives out roles" {
  expect is_allowed("boss", state => state.people.remove("bo"))
  expect not is_allowed("ann", state => state.people.remove("bo"))
}

test "only billing staff edit clients and matters, and never remove one" {
  expect is_allowed("cy", state => state.clients.put("NEW", client))
  expect not is_allowed("ann", state => state.clients.put("NEW", client))
  expect not is_allowed("ann", state => state.matters.put("NEW", matter_of("ACME")))
  expect not is_allowed("cy", state => state.clients.remove("ACME"))
  expect not is_allowed("cy", state => state.matters.remove("ACME-1"))
}

test "a matter belongs to one client for good" {
  expect is_allowed("cy", state => state.matters.put("NEW", matter_of("BIRCH")))
  expect not is_allowed("cy", state => state.matters.put("NEW", matter_of("NOBODY")))
  expect not is_allowed("cy", state => state.matters.put("ACME-1", matter_of("BIRCH")))
}

test "a lawyer sets her own zone, and only while she has no days" {
  expect is_allowed("bo", state => state.time_zones.put("bo", "UTC"))
  expect not is_allowed("ann", state => state.time_zones.put("bo", "UTC"))
  expect not is_allowed("ann", state => state.time_zones.put("ann", "UTC"))
}

test "a lawyer changes only her own private rows" {
  expect is_allowed("ann", state => state.traces.remove(("ann", date, "t")))
  expect not is_allowed("bo", state => state.sheets.put(("ann", date), Private("ann", Sheet())))
  history = Private("ann", History {})
  expect not is_allowed("bo", state => state.histories.put(("ann", [0; 32]), history))
  expect not is_allowed("bo", state => state.traces.remove(("ann", date, "t")))
  expect not is_allowed("bo", state => state.traces.put(("bo", date, "t"), Private("ann", call)))
}
