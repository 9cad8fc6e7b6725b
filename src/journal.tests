import ./clock { Span }
import ./evidence { Clue, Kind, Reference }
import ./fixtures { ann_in, firm_with }
import ./learning { History }
import ./sheet { Task }

// Few days, minutes and names, so that steps often meet.
type Few = Int where 0 <= it <= 2
type Early = Int where 0 <= it < 12
data Place { start: Early, extra: Early, name: Few }
data Logged { place: Place, kind: Kind, has_document: Bool, contact: Few?, fills_day: Bool }
type Log = List<Logged> where it.size <= 3
type Places = List<Place> where 1 <= it.size <= 3

type Step =
  | submit(Few, Log)
  | answer(Few, Place)
  | answer_together(Few, Places, Few)
  | delete(Few, Few)
  | retract(Few, Few)
  | undo(Few, Few)

const whole_day = Span { start: 0, end: 1_440 }

fn date_of(day: Few) -> Date { Date { year: 2027, month: 2, day: day % 2 + 1 } }
fn Place.span(self) -> Span { Span { start: @start, end: @start + 1 + @extra } }

fn Logged.to_trace(self) -> Trace {
  contacts: List<Reference> = if @contact is some(name) { ["guest {name}"] } else { [] }
  Trace {
    kind: @kind,
    span: if @fills_day { whole_day } else { @place.span() },
    title: "",
    document: if @has_document { "file {@place.name}" } else { none },
    contacts,
  }
}

fn Place.to_answer(self, id: Str) -> Answer {
  task: Task? = if @name == 0 { none } else { Task { matter: "M{@name}", name: "" } }
  Answer { id, span: @span(), task }
}

fn take_step(edit state: State, lawyer: Lawyer, id: Str, step: Step) {
  match step {
    :submit(day, log) => {
      traces = List.filled_by(log.size, at => ("{id} {at}", log[at].to_trace()))
      add_traces(edit state, lawyer, date_of(day), Map.of_pairs(traces))
    }
    :answer(day, place) => settle(edit state, lawyer, date_of(day), [
      place.to_answer(id),
    ]) catch error.Error { status: 409, .. } {}
    :answer_together(day, places, batch) => {
      answers = List.filled_by(places.size, at => {
        Answer { ..places[at].to_answer("{id} {at}"), batch: "{batch}" }
      })

      settle(edit state, lawyer, date_of(day), answers) catch error.Error { status: 409, .. } {}
    }
    :undo(day, batch) => withdraw_batch(edit state, lawyer, date_of(day), "{batch}")
    :delete(day, at) => if lawyer.traces(state, date_of(day)).keys().get(at) is some(chosen) {
      remove_trace(edit state, lawyer, date_of(day), chosen)
    }
    :retract(day, at) => if lawyer.sheet(state, date_of(day)).answers.get(at) is some(chosen) {
      withdraw(edit state, lawyer, date_of(day), chosen.id)
    }
  }
}

// Counts, minute by minute, how she has answered for the time when some trace had this clue. An
// all-day entry doesn't count.
fn recount(state: State, lawyer: Lawyer, clue: Clue) -> History {
  var history = History {}
  for date in [date_of(0), date_of(1)] {
    traces = lawyer.traces(state, date)
      .values()
      .filter(trace => trace.kind != :calendar or trace.span != whole_day)
    for answer in lawyer.sheet(state, date).answers {
      for minute in answer.span.start..answer.span.end {
        open = traces.filter(trace => trace.span.start <= minute < trace.span.end)
        if not open.any(trace => trace.clues().has(clue)) { continue }
        calls = open.filter(trace => trace.kind == :call)
        if calls.is_empty() or Text(clue).contains("guest") {
          history.minutes.increment(answer.task?.matter)
        } else if calls.all(call => call.clues().has(clue)) {
          history.on_its_calls.increment(answer.task?.matter)
        } else {
          history.beside_calls.increment(answer.task?.matter)
        }
      }
    }
  }

  history
}

test "what's learned depends on today's traces and answers, and not on how they came" (
  steps: List<Step>,
) {
  var state = firm_with()
  lawyer = ann_in(state)
  for at, step in steps { take_step(edit state, lawyer, "{at}", step) }

  var rows = 0
  for name in 0..=2 {
    for clue in [Clue("document file {name}"), Clue("contact guest {name}")] {
      expected = recount(state, lawyer, clue)
      expect lawyer.history(state, clue) == expected
      if expected != (History {}) { rows += 1 }
    }
  }

  // A deleted trace leaves nothing behind.
  expect state.histories.size() == rows
}
