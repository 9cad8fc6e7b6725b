// What a lawyer's answers say about her documents and contacts.
import ./clock { Minute, Span }
import ./evidence { Clue, Trace }
import ./sheet { Answer }

// Histories are saved as running totals. Raise this whenever the same traces and answers would
// teach something else, and relearning.stet works them all out again.
pub const edition = 1

// Her answers about one clue, as minutes for each matter. None stands for time that isn't billable.
pub data History { minutes: Map<Text?, Int> = Map() }

pub fn History.is_empty(self) -> Bool { @minutes.is_empty() }

// Adds another history's minutes, or with a `sign` of -1 takes them away again.
pub fn History.add(edit self, other: History, sign: Int) {
  for matter, minutes in other.minutes { @minutes.get_or_insert(matter, 0) += sign * minutes }
  if sign < 0 { @minutes.retain((_, minutes) => minutes != 0) }
}

// Returns what these answers teach about the clues in these traces of the same day. A minute
// teaches a clue once, however many traces have it. Answers share no minute, so each counts by
// itself.
pub fn lessons(traces: [Trace], answers: [Answer]) -> Map<Clue, History> {
  var cells = List<Cell?>.filled(traces.map(trace => trace.span.end).max() else 0, none)
  for answer in answers {
    for minute in answer.span.start..min(answer.span.end, cells.size) {
      cells[minute] = Cell { matter: answer.task?.matter }
    }
  }

  // A meeting's contacts mostly share their spans, so each span is counted once.
  var taught = Map<Clue, History>(), counted = Map<Span, History>()
  answered = traces.filter(trace => answers.any(answer => answer.span.overlaps(trace.span)))
  for (clue, span) in coverage(answered) {
    lesson = counted.get_or_insert_by(span, () => count(cells[span.start..span.end]))
    if not lesson.is_empty() { taught.get_or_insert(clue, History {}).add(lesson, 1) }
  }

  taught
}

// Returns how the day's lessons change when these traces join its others.
pub fn lessons_added(traces: [Trace], others: [Trace], answers: [Answer]) -> Map<Clue, History> {
  nearby = others.filter(other => traces.any(trace => trace.span.overlaps(other.span)))
  var taught = lessons(nearby + traces, answers)
  for clue, lesson in lessons(nearby, answers) {
    taught.get_or_insert(clue, History {}).add(lesson, -1)
  }

  taught.retain((_, lesson) => not lesson.is_empty())
  taught
}

// What's known about one minute that she has answered for.
data Cell { matter: Text? }

fn count(cells: [Cell?]) -> History {
  var history = History {}
  for cell in cells {
    if cell is some(answered) { history.minutes.increment(answered.matter) }
  }

  history
}

// Returns the time that each clue's traces cover, as spans that share no minute for one clue.
fn coverage(take traces: List<Trace>) -> List<(Clue, Span)> {
  traces.sort_by(trace => trace.span.start)
  var spans = List<(Clue, Span)>(), reached = Map<Clue, Minute>()
  for trace in traces {
    for clue in trace.clues() {
      edit done = reached.get_or_insert(clue, 0)
      if done >= trace.span.end { continue }
      spans.push((clue, Span { start: max(done, trace.span.start), end: trace.span.end }))
      done = trace.span.end
    }
  }

  spans
}
