// The edits to a lawyer's traces and answers. Each goes through here, so that what's been learned
// from them is kept in step.
import error
import time { Date }
import ./access { Lawyer }
import ./all_day { is_all_day }
import ./clock { Day }
import ./evidence { Clue, Trace }
import ./learning { History }
import ./pairing
import ./sheet { Answer }
import ./state { State }

// Nothing differs but that lawyer's own traces and histories. So no answer or entry does.
pub spec fn differs_only_in_her_evidence(state: State, before: State, lawyer_id: Str) -> Bool {
  identical(state, State { ..before, traces: state.traces, histories: state.histories })
    and (every key: (Text, Date, Text) {
      identical(state.traces.row(key), before.traces.row(key))
        or (key.0 == lawyer_id and if state.traces.row(key) is some(row) { row.owner == lawyer_id })
    })
    and every key: (Text, [u8; 32]) {
      identical(state.histories.row(key), before.histories.row(key))
        or (key.0 == lawyer_id
          and if state.histories.row(key) is some(row) { row.owner == lawyer_id })
    }
}

// Nothing differs but that lawyer's own sheets and histories. So no trace or entry does.
pub spec fn differs_only_in_her_answers(state: State, before: State, lawyer_id: Str) -> Bool {
  identical(state, State { ..before, sheets: state.sheets, histories: state.histories })
    and (every key: (Text, Date) {
      identical(state.sheets.row(key), before.sheets.row(key))
        or (key.0 == lawyer_id and if state.sheets.row(key) is some(row) { row.owner == lawyer_id })
    })
    and every key: (Text, [u8; 32]) {
      identical(state.histories.row(key), before.histories.row(key))
        or (key.0 == lawyer_id
          and if state.histories.row(key) is some(row) { row.owner == lawyer_id })
    }
}

// `traces` are by id, and mustn't be saved already.
pub fn add_traces(edit state: State, lawyer: Lawyer, date: Date, traces: Map<Text, Trace>) {
  claim differs_only_in_her_evidence(state, old state, lawyer.id())

  learn(edit state, lawyer, taught_by(state, lawyer, date, traces.values()), 1)
  for id, trace in traces { lawyer.save_trace(edit state, date, id, trace) }
}

pub fn remove_trace(edit state: State, lawyer: Lawyer, date: Date, id: Str) {
  trace = error.found(lawyer.trace(state, date, id))
  state.traces.remove((lawyer.id(), date, id))
  learn(edit state, lawyer, taught_by(state, lawyer, date, [trace]), -1)
}

// Returns how her lessons would change if these traces joined those that are saved for the day.
fn taught_by(state: State, lawyer: Lawyer, date: Date, traces: [Trace]) -> Map<Clue, History> {
  answers = lawyer.sheet(state, date).answers
  if answers.is_empty() or traces.is_empty() { return Map() }
  others = teaching(lawyer, date, lawyer.traces(state, date).values())
  learning.lessons_added(teaching(lawyer, date, traces), others, answers)
}

// Returns what these answers teach, with the traces that are saved for the day.
fn lessons_of(state: State, lawyer: Lawyer, date: Date, answers: [Answer]) -> Map<Clue, History> {
  learning.lessons(teaching(lawyer, date, lawyer.traces(state, date).values()), answers)
}

// Leaves out the all-day entries.
fn teaching(lawyer: Lawyer, date: Date, take traces: List<Trace>) -> List<Trace> {
  day = Day(lawyer.zones, date)
  traces.retain(trace => not is_all_day(day, trace))
  traces
}

pub fn settle(edit state: State, lawyer: Lawyer, date: Date, answers: [Answer]) {
  spec day = (lawyer.id(), date)
  claim if succeeds {
    state.answers_on(day) == (old state).answers_on(day) + answers
  }

  claim differs_only_in_her_answers(state, old state, lawyer.id())
  claim state.sheets.differs_only_at(old state.sheets, day)
  claim if succeeds and pairing.holds(old state) { pairing.holds(state) }

  var sheet = lawyer.sheet(state, date)
  for answer in answers {
    sheet.settle(answer) catch refusal { fail refusal.to_error() }
  }

  lawyer.save_sheet(edit state, date, sheet)
  learn(edit state, lawyer, lessons_of(state, lawyer, date, answers), 1)
}

pub fn withdraw(edit state: State, lawyer: Lawyer, date: Date, id: Str) {
  spec day = (lawyer.id(), date)
  claim if succeeds {
    (old state).answers_on(day).find_where(answer => answer.id == id) is some(at)
      and state.answers_on(day) == (old state).answers_on(day).without(at)
  }

  claim state.sheets.differs_only_at(old state.sheets, day)
  claim if succeeds and pairing.holds(old state) { pairing.holds(state) }

  var sheet = lawyer.sheet(state, date)
  answer = sheet.withdraw(id) catch refusal { fail refusal.to_error() }
  lawyer.save_sheet(edit state, date, sheet)
  learn(edit state, lawyer, lessons_of(state, lawyer, date, [answer]), -1)
}

pub fn withdraw_batch(edit state: State, lawyer: Lawyer, date: Date, batch: Text) {
  spec day = (lawyer.id(), date)
  claim if succeeds {
    state.answers_on(day) == (old state).answers_on(day).filter(it => it.batch != some(batch))
  }

  claim differs_only_in_her_answers(state, old state, lawyer.id())
  claim state.sheets.differs_only_at(old state.sheets, day)
  claim if succeeds and pairing.holds(old state) { pairing.holds(state) }

  var sheet = lawyer.sheet(state, date)
  answers = sheet.withdraw_batch(batch) catch refusal { fail refusal.to_error() }
  lawyer.save_sheet(edit state, date, sheet)
  learn(edit state, lawyer, lessons_of(state, lawyer, date, answers), -1)
}

// Adds all that one day teaches, to histories that have none of it.
pub fn learn_day(edit state: State, lawyer: Lawyer, date: Date) {
  claim differs_only_in_her_evidence(state, old state, lawyer.id())

  learn(edit state, lawyer, lessons_of(state, lawyer, date, lawyer.sheet(state, date).answers), 1)
}

fn learn(edit state: State, lawyer: Lawyer, lessons: Map<Clue, History>, sign: Int) {
  claim differs_only_in_her_evidence(state, old state, lawyer.id())

  for clue, lesson in lessons {
    var history = lawyer.history(state, clue)
    history.add(lesson, sign)
    lawyer.save_history(edit state, clue, history)
  }
}
