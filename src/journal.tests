import server/saved_state
import ./clock { Span }
import ./sheet { Task }
import ./state { Person }

// Few days, minutes and names, so that steps often meet.
type Few = Int where 0 <= it <= 2
type Early = Int where 0 <= it < 12
data Place { day: Few, start: Early, extra: Early, name: Few }
type Step = trace(Place) | answer(Place) | delete(Few, Few) | retract(Few, Few)

fn date_of(day: Few) -> Date { Date { year: 2027, month: 2, day: day % 2 + 1 } }
fn Place.span(self) -> Span { Span { start: @start, end: @start + 1 + @extra } }

fn Place.to_trace(self) -> Trace {
  Trace { kind: :document, span: @span(), title: "", document: "file {@name}", contacts: [] }
}

fn Place.to_answer(self, id: Str) -> Answer {
  task: Task? = if @name == 0 { none } else { Task { matter: "M{@name}", name: "" } }
  Answer { id, span: @span(), task }
}

fn take_step(edit state: State, lawyer: Lawyer, id: Str, step: Step) {
  match step {
    :trace(place) => add_traces(
      edit state,
      lawyer,
      date_of(place.day),
      Map.of_pairs([(copy id, place.to_trace())]),
    )
    :answer(place) => settle(
      edit state,
      lawyer,
      date_of(place.day),
      place.to_answer(id),
    ) catch error.Error { status: 409, .. } {}
    :delete(day, at) => if lawyer.traces(state, date_of(day)).keys().get(at) is some(chosen) {
      remove_trace(edit state, lawyer, date_of(day), chosen)
    }
    :retract(day, at) => if lawyer.sheet(state, date_of(day)).answers.get(at) is some(chosen) {
      withdraw(edit state, lawyer, date_of(day), chosen.id)
    }
  }
}

// Counts, minute by minute, how she has answered for the time when a document was open.
fn recount(state: State, lawyer: Lawyer, document: Text?) -> Map<Text?, Int> {
  var minutes = Map<Text?, Int>()
  for date in [date_of(0), date_of(1)] {
    for _, trace in lawyer.traces(state, date) {
      if trace.document != document { continue }
      for answer in lawyer.sheet(state, date).answers {
        for minute in answer.span.start..answer.span.end {
          if trace.span.start <= minute < trace.span.end { minutes.increment(answer.task?.matter) }
        }
      }
    }
  }

  minutes
}

test "what's learned depends on today's traces and answers, and not on how they came" (
  steps: List<Step>,
) {
  var state = State {}
  state.people.put("ann", Person { name: "ann", role: :lawyer })
  state.time_zones.put("ann", "UTC")
  lawyer = access.writer_for(state, saved_state.fake_tx("ann", Moment.epoch()))
  for at, step in steps { take_step(edit state, lawyer, "{at}", step) }

  var rows = 0
  for name in 0..=2 {
    trace = Place { day: 0, start: 0, extra: 0, name }.to_trace()
    expected = recount(state, lawyer, trace.document)
    expect lawyer.history(state, trace.clues().keys()[0]).minutes == expected
    if not expected.is_empty() { rows += 1 }
  }

  // A deleted trace leaves nothing behind.
  expect state.histories.size() == rows
}
