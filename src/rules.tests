// These tests break each rule in `State.rules` on purpose. The routes never do, so nothing else
// would notice if a rule were weakened or removed.

import ./clock { Span }
import ./sheet { Answer, Task }

const client = Client { name: "A client", terms: Terms { increment_minutes: 6 } }

fn matter_of(code: Code) -> Matter { Matter { client: code, name: "A matter", keywords: [] } }

const date = Date { year: 2027, month: 2, day: 23 }
const hour = Span { start: 0, end: 60 }
const call = Trace { kind: :call, span: hour, title: "", document: none, contacts: [] }

// Ann and Bo are lawyers, and Cy is in billing. Only Ann has recorded anything.
fn firm() -> State {
  var state = State {}
  for name in ["ann", "bo"] { state.people.put(name, Person { name, role: :lawyer }) }
  state.people.put("cy", Person { name: "cy", role: :billing })
  for code in ["ACME", "BIRCH"] { state.clients.put(code, client) }
  state.matters.put("ACME-1", matter_of("ACME"))
  state.traces.put(("ann", date, "t"), Private("ann", call))
  state
}

// Returns whether the rules let `user_id` make this edit. "boss" is the manager.
fn is_allowed(user_id: Str, make_edit: fn(edit State)) -> Bool {
  is_allowed_from(firm(), user_id, make_edit)
}

fn is_allowed_from(before: State, user_id: Str, make_edit: fn(edit State)) -> Bool {
  broken_rule(before, user_id, make_edit) is none
}

// Returns the name of the first rule that the edit breaks.
fn broken_rule(before: State, user_id: Str, make_edit: fn(edit State)) -> Text? {
  rank = if user_id == "boss" { manager_rank } else { no_rank }
  var after = copy before, tx = saved_state.fake_tx(user_id, Moment.epoch(), rank)
  make_edit(edit after)
  saved_state.run_rules(before, after, edit tx)
  tx.broken_rule.map(broken => "{broken.text()}")
}

test "only the manager gives out roles" {
  expect is_allowed("boss", state => state.people.remove("bo"))
  expect not is_allowed("ann", state => state.people.remove("bo"))
}

test "the server can list someone, but can't give or take a role" {
  (id, person) = (each("new", "bo"), Person { name: "someone", role: each(Role.all) })
  expect is_allowed("", state => state.people.put(id, person))
    == (id == "new" and person.role == :no_access)
  expect not is_allowed("ann", state => state.people.put(id, person))
  expect not is_allowed("", state => state.people.remove("bo"))
}

test "only billing staff edit clients and matters, and never remove one" {
  expect is_allowed("cy", state => state.clients.put("NEW", client))
  expect not is_allowed("ann", state => state.clients.put("NEW", client))
  expect not is_allowed("ann", state => state.matters.put("NEW", matter_of("ACME")))
  expect not is_allowed("cy", state => state.clients.remove("ACME"))
  expect not is_allowed("cy", state => state.matters.remove("ACME-1"))
}

test "a matter belongs to one client for good" {
  expect is_allowed("cy", state => state.matters.put("NEW", matter_of("BIRCH")))
  expect not is_allowed("cy", state => state.matters.put("NEW", matter_of("NOBODY")))
  expect not is_allowed("cy", state => state.matters.put("ACME-1", matter_of("BIRCH")))
}

test "a lawyer sets her own zone, and only while she has no days" {
  expect is_allowed("bo", state => state.time_zones.put("bo", "UTC"))
  expect not is_allowed("ann", state => state.time_zones.put("bo", "UTC"))
  expect not is_allowed("ann", state => state.time_zones.put("ann", "UTC"))

  var only_answers = answered([first_hour])
  only_answers.traces.remove(("ann", date, "t"))
  expect not is_allowed_from(only_answers, "ann", state => state.time_zones.put("ann", "UTC"))
}

test "a lawyer changes her own moves, and only after her last day" {
  (earlier, later) = (Date { ..date, day: 22 }, Date { ..date, day: 24 })
  expect is_allowed("bo", state => state.moves.put(("bo", earlier), "UTC"))
  expect not is_allowed("ann", state => state.moves.put(("bo", later), "UTC"))

  var only_answers = answered([first_hour])
  only_answers.traces.remove(("ann", date, "t"))
  var before = each(firm(), only_answers)
  from = each(earlier, date, later)
  key: (Text, Date) = ("ann", from)
  expect is_allowed_from(before, "ann", state => state.moves.put(key, "UTC")) == (from == later)
  before.moves.put(key, "UTC")
  expect is_allowed_from(before, "ann", state => state.moves.put(key, "GB")) == (from == later)
  expect is_allowed_from(before, "ann", state => state.moves.remove(key)) == (from == later)
}

test "a lawyer changes only her own private rows" {
  expect is_allowed("ann", state => state.traces.remove(("ann", date, "t")))
  expect not is_allowed("bo", state => state.sheets.put(("ann", date), Private("ann", Sheet())))
  history = Private("ann", History {})
  expect not is_allowed("bo", state => state.histories.put(("ann", [0; 32]), history))
  expect not is_allowed("bo", state => state.traces.remove(("ann", date, "t")))
  expect not is_allowed("bo", state => state.traces.put(("bo", date, "t"), Private("ann", call)))
}

test "nobody who's signed in changes the learning's edition" {
  expect is_allowed("", state => state.learning_edition = 1)
  expect not is_allowed(each("ann", "boss"), state => state.learning_edition = 1)
}

const entry = Entry {
  lawyer_id: "ann",
  date,
  client: "ACME",
  matter: "ACME-1",
  narrative: Narrative { description: "Advice", activity_code: none },
  charge: Charge { worked: 60, rounding: 0, increment: 6 },
  status: :waiting,
}

const advice = Task { matter: "ACME-1", name: "" }
const first_hour = Answer { id: "a", span: hour, task: advice }

// Gives Ann a sheet with just these answers.
fn put_answers(edit state: State, answers: [Answer]) {
  var sheet = Sheet()
  for answer in answers { sheet.settle(answer) }
  state.sheets.put(("ann", date), Private("ann", sheet))
}

fn answered(answers: [Answer]) -> State {
  var state = firm()
  put_answers(edit state, answers)
  state
}

// Has Ann confirm her first hour, and gives billing `handed` for it.
fn confirm_hour(edit state: State, take handed: Entry) {
  var sheet = Sheet()
  sheet.settle(first_hour)
  _ = sheet.confirm(advice, "e", 6)
  state.sheets.put(("ann", date), Private("ann", sheet))
  state.entries.put("e", handed)
}

fn may_hand_over(handed: Entry) -> Bool {
  is_allowed_from(answered([first_hour]), "ann", state => confirm_hour(edit state, handed))
}

fn firm_with(take handed: Entry) -> State {
  var state = firm()
  confirm_hour(edit state, handed)
  state
}

fn recall_hour(edit state: State) {
  put_answers(edit state, [first_hour])
  state.entries.remove("e")
}

const by_themselves = "answers are given or withdrawn by themselves, and never edited"

test "answers are given or withdrawn, but none is edited or swapped for another" {
  a = first_hour
  b = Answer { id: "b", span: Span { start: 60, end: 70 }, task: none }
  c = Answer { id: "c", span: Span { start: 70, end: 80 }, task: advice }
  d = Answer { id: "d", span: Span { start: 80, end: 90 }, task: advice }
  fair: List<List<Answer>> = [[a, b, c, d], [b, c], [a, c], [a, b], [a], [b]]
  for answers in fair {
    expect is_allowed_from(answered([a, b, c]), "ann", state => put_answers(edit state, answers))
  }

  billed = Answer { ..b, task: advice }
  unfair: List<List<Answer>> = [[a, d], [a, b, d], [a, billed, c], [a, billed], [a, billed, c, d]]
  for answers in unfair {
    expect broken_rule(answered([a, b, c]), "ann", state => put_answers(edit state, answers))
      == by_themselves
  }

  expect is_allowed("ann", state => put_answers(edit state, [a, b]))
  expect is_allowed_from(answered([a, b]), "ann", state => state.sheets.remove(("ann", date)))
}

test "an answer doesn't come or go with a trace or an entry" {
  expect broken_rule(firm(), "ann", state => confirm_hour(edit state, entry)) == by_themselves
  expect broken_rule(firm(), "ann", state => {
    state.traces.put(("ann", date, "new"), Private("ann", call))
    put_answers(edit state, [first_hour])
  }) == by_themselves

  expect broken_rule(answered([first_hour]), "ann", state => {
    state.traces.remove(("ann", date, "t"))
    state.sheets.remove(("ann", date))
  }) == by_themselves
}

test "only its lawyer adds or recalls an entry, and not once it's accepted" {
  expect may_hand_over(entry)
  expect not may_hand_over(Entry { ..entry, lawyer_id: "bo" })

  accepted = Entry { ..entry, status: :accepted }
  expect is_allowed_from(firm_with(entry), "ann", state => recall_hour(edit state))
  expect not is_allowed_from(firm_with(accepted), "ann", state => recall_hour(edit state))
  expect not is_allowed_from(firm_with(accepted), "ann", state => state.entries.put("e", entry))
}

test "a new entry meets its client's terms" {
  wrong = each(
    Entry { ..entry, client: "BIRCH" },
    Entry { ..entry, charge: Charge { worked: 60, rounding: 0, increment: 15 } },
    Entry { ..entry, narrative: Narrative { description: "", activity_code: none } },
  )
  expect not may_hand_over(wrong)
}

test "a new entry is described as its client requires" {
  terms = Terms {
    increment_minutes: 6,
    min_words: 2,
    banned_phrases: ["misc"],
    activity_codes: ["A1"],
  }

  var before = answered([first_hour])
  before.clients.put("ACME", Client { ..client, terms })

  good = Narrative { description: "Gave advice", activity_code: "A1" }
  narrative = each(
    good,
    Narrative { ..good, description: "Advice \u{200b}" },
    Narrative { ..good, description: "Mi\u{ad}sc advice" },
    Narrative { ..good, activity_code: "A2" },
    Narrative { ..good, activity_code: none },
  )
  expect is_allowed_from(before, "ann", state => confirm_hour(edit state, Entry {
    ..entry,
    narrative,
  })) == (narrative == good)
}

test "billing has just the entries that were confirmed" {
  padded = Entry { ..entry, charge: Charge { worked: 66, rounding: 0, increment: 6 } }
  expect not may_hand_over(padded)
  expect not is_allowed("ann", state => state.entries.put("e", entry))
  expect not is_allowed_from(firm_with(entry), "ann", state => state.entries.put("f", entry))
  expect not is_allowed_from(firm_with(entry), "ann", state => state.entries.remove("e"))
  expect not is_allowed_from(firm_with(entry), "ann", state => state.sheets.remove(("ann", date)))
}

test "only billing staff edit an entry, and only its status" {
  accepted = Entry { ..entry, status: :accepted }
  moved = Entry { ..entry, client: "BIRCH" }
  expect is_allowed_from(firm_with(entry), "cy", state => state.entries.put("e", accepted))
  expect not is_allowed_from(firm_with(entry), "bo", state => state.entries.put("e", accepted))
  expect not is_allowed_from(firm_with(entry), "cy", state => state.entries.put("e", moved))
}
