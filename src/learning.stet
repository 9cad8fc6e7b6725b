// What a lawyer's answers say about her documents and contacts.
import ./evidence { Clue, Trace }
import ./sheet { Answer }

// Her answers about one clue, as minutes for each matter. None stands for time that isn't billable.
pub data History { minutes: Map<Text?, Int> = Map() }

// Adds another history's minutes, or with a `sign` of -1 takes them away again.
pub fn History.add(edit self, other: History, sign: Int) {
  for matter, minutes in other.minutes { @minutes.get_or_insert(matter, 0) += sign * minutes }
  if sign < 0 { @minutes.retain((_, minutes) => minutes != 0) }
}

// Returns what these answers teach about the clues in these traces of the same day. Each pair of a
// trace and an answer counts by itself, so either can be added or removed later, in any order.
pub fn lessons(traces: [Trace], answers: [Answer]) -> Map<Clue, History> {
  var taught = Map<Clue, History>()
  for trace in traces {
    var history = History {}
    for answer in answers {
      shared = min(trace.span.end, answer.span.end) - max(trace.span.start, answer.span.start)
      if shared > 0 {
        history.minutes.get_or_insert(answer.task?.matter, 0) += shared
      }
    }

    if history.minutes.is_empty() { continue }
    for clue in trace.clues() { taught.get_or_insert(clue, History {}).add(history, 1) }
  }

  taught
}
