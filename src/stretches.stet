// Cuts a day into stretches, each of which is settled or else has the same evidence throughout.
import ./clock { Minute, Span }
import ./evidence { Trace }
import ./sheet { Answer }

// `traces` has the positions of those that overlap the stretch, in the list that it was cut from.
pub data Stretch { span: Span, traces: List<Size>, answer: Answer? }

// What's known about one minute.
data Cell { traces: List<Size> = [], answer: Size? = none }

// Returns stretches that cover the whole day, in order.
pub fn cut(length: Minute, traces: [Trace], answers: [Answer]) -> List<Stretch> {
  var cells = List.filled(length, Cell {})
  for at, trace in traces {
    for minute in trace.span.start..trace.span.end { cells[minute].traces.push(at) }
  }

  for at, answer in answers {
    for minute in answer.span.start..answer.span.end { cells[minute].answer = at }
  }

  subjects = subject_numbers(traces)
  var stretches = List<Stretch>(), start: Minute = 0
  for end in 1..=length {
    if end < length and continues(subjects, cells[end - 1], cells[end]) { continue }
    stretches.push(Stretch {
      span: Span { start, end },
      traces: Set.of(cells[start..end].flat_map(cell => cell.traces)).keys(),
      answer: cells[start].answer.map(at => answers[at]),
    })

    start = end
  }

  stretches
}

// Gives the same number to traces that differ only in their times. An editor may log one sitting as
// many short traces, which shouldn't become many questions.
fn subject_numbers(traces: [Trace]) -> List<Size> {
  var numbers = Map<(Text, Text, Text?, List<Text>), Size>(), subjects = List<Size>()
  for at, trace in traces {
    subjects.push(
      numbers.get_or_insert((trace.kind.name, trace.title, trace.document, copy trace.contacts), at)
    )
  }

  subjects
}

fn continues(subjects: [Size], cell: Cell, next: Cell) -> Bool {
  if cell.answer is not none or next.answer is not none { return cell.answer == next.answer }
  cell.traces == next.traces
    or Set.of(cell.traces.map(at => subjects[at])) == Set.of(next.traces.map(at => subjects[at]))
}

// Leaves out the empty time before the day's first trace or answer, and after its last.
pub fn working_hours(stretches: [Stretch]) -> [Stretch] {
  first = stretches.find_where(is_recorded) else return []
  last = stretches.find_last_where(is_recorded) else panic("one was just found")
  stretches[first..last + 1]
}

fn is_recorded(stretch: Stretch) -> Bool {
  stretch.answer is not none or not stretch.traces.is_empty()
}
