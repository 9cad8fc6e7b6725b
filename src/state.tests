// These tests break each rule in `State.rules` on purpose. The routes never do, so nothing else
// would notice if a rule were weakened or removed.

// Ann and Bo are lawyers, and Cy is in billing.
fn firm() -> State {
  var state = State {}
  for name in ["ann", "bo"] { state.people.put(name, Person { name, role: :lawyer }) }
  state.people.put("cy", Person { name: "cy", role: :billing })
  state
}

// Returns whether the rules let `user_id` make this edit. "boss" is the manager.
fn is_allowed(user_id: Str, make_edit: fn(edit State)) -> Bool {
  before = firm()
  role = if user_id == "boss" { manager_role } else { 0 }
  var after = copy before, tx = saved_state.fake_tx(user_id, Moment.epoch(), role)
  make_edit(edit after)
  saved_state.run_rules(before, after, edit tx)
  tx.broken_rule is none
}

test "only the manager gives out roles" {
  expect is_allowed("boss", state => state.people.remove("bo"))
  expect not is_allowed("ann", state => state.people.remove("bo"))
}
