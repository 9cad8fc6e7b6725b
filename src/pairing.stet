// The proof that billing has just the entries that were confirmed. None of this is compiled.
import time { Date }
import ./sheet { Confirmation }
import ./state { State }

// Billing's entries and the lawyers' confirmations pair off, one to one. `State.rules` requires
// every change to keep this true.
pub spec fn holds(state: State) -> Bool {
  (every id: Text { is_confirmed(state, id) }) and every day: (Text, Date) { is_billed(state, day) }
}

// If billing has this entry, its lawyer confirmed it.
spec fn is_confirmed(state: State, id: Text) -> Bool {
  if state.entries.row(id) is some(entry) {
    any task in state.confirmed_on((entry.lawyer_id, entry.date)) { task.entry_id == id }
  } else {
    true
  }
}

// Each task that she confirmed for this day has an entry of its own, with its matter and minutes.
spec fn is_billed(state: State, day: (Text, Date)) -> Bool {
  tasks = state.confirmed_on(day)
  (every task in tasks { has_entry(state, day, task) }) and every j in 0..tasks.size {
    every i in 0..j { tasks[i].entry_id != tasks[j].entry_id }
  }
}

pub spec fn has_entry(state: State, day: (Text, Date), task: Confirmation) -> Bool {
  state.entries.row(task.entry_id) is some(entry)
    and (entry.lawyer_id, entry.date) == day
    and entry.matter == task.task.matter
    and entry.charge.worked == task.worked
}

pub proof fn holds_at_first() { claim holds(State {}) }

pub proof fn kept_by_confirming(
  before: State,
  after: State,
  day: (Text, Date),
  task: Confirmation,
) {
  require before.entries.row(task.entry_id) is none and has_entry(after, day, task)
  require after.entries.differs_only_at(before.entries, task.entry_id)
  require after.sheets.differs_only_at(before.sheets, day)
  require after.confirmed_on(day) == before.confirmed_on(day) + [task]
  claim if holds(before) { holds(after) }
}

pub proof fn kept_by_recalling(before: State, after: State, day: (Text, Date), at: Size) {
  require at < before.confirmed_on(day).size
  require after.entries.row(before.confirmed_on(day)[at].entry_id) is none
  require after.entries.differs_only_at(before.entries, before.confirmed_on(day)[at].entry_id)
  require after.sheets.differs_only_at(before.sheets, day)
  require after.confirmed_on(day) == before.confirmed_on(day).without(at)
  claim if holds(before) { holds(after) }
}
