// The edits to a lawyer's traces and answers. Each goes through here, so that what's been learned
// from them is kept in step.
import error
import time { Date }
import ./access { Lawyer }
import ./evidence { Trace }
import ./learning
import ./sheet { Answer }
import ./state { State }

// `traces` are by id, and mustn't be saved already.
pub fn add_traces(edit state: State, lawyer: Lawyer, date: Date, traces: Map<Text, Trace>) {
  for id, trace in traces { lawyer.save_trace(edit state, date, id, trace) }
  learn(edit state, lawyer, traces.values(), lawyer.sheet(state, date).answers, 1)
}

pub fn remove_trace(edit state: State, lawyer: Lawyer, date: Date, id: Str) {
  trace = error.found(lawyer.trace(state, date, id))
  state.traces.remove((lawyer.id(), date, id))
  learn(edit state, lawyer, [trace], lawyer.sheet(state, date).answers, -1)
}

pub fn settle(edit state: State, lawyer: Lawyer, date: Date, answer: Answer) {
  var sheet = lawyer.sheet(state, date)
  sheet.settle(answer) catch refusal { fail refusal.to_error() }
  lawyer.save_sheet(edit state, date, sheet)
  learn(edit state, lawyer, lawyer.traces(state, date).values(), [answer], 1)
}

pub fn withdraw(edit state: State, lawyer: Lawyer, date: Date, id: Str) {
  var sheet = lawyer.sheet(state, date)
  answer = sheet.withdraw(id) catch refusal { fail refusal.to_error() }
  lawyer.save_sheet(edit state, date, sheet)
  learn(edit state, lawyer, lawyer.traces(state, date).values(), [answer], -1)
}

fn learn(edit state: State, lawyer: Lawyer, traces: [Trace], answers: [Answer], sign: Int) {
  for clue, lesson in learning.lessons(traces, answers) {
    var history = lawyer.history(state, clue)
    history.add(lesson, sign)
    lawyer.save_history(edit state, clue, history)
  }
}
