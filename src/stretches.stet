// Cuts a day into stretches, each of which is settled or else has the same evidence throughout.
import ./all_day { is_all_day }
import ./clock { Day, Minute, Span }
import ./evidence { Trace }
import ./sheet { Answer }

// `traces` has the positions of those that its minutes have, in the list that it was cut from.
// `subjects` has the position of one trace for each thing that they're about, apart from all-day
// entries.
pub data Stretch {
  span: Span,
  traces: List<Size>,
  subjects: List<Size>,
  pause_minutes: Int,
  answer: Answer?,
}

// A gap between traces is a pause if it's no longer than this.
const max_pause_minutes = 5

// What's known about one minute.
data Cell { traces: List<Size> = [], is_pause: Bool = false, answer: Size? = none }

// Returns stretches that cover the whole day, in order.
pub fn cut(day: Day, traces: [Trace], answers: [Answer]) -> List<Stretch> {
  claim covers(result, day.length)

  // A stretch is open just if she has answered for none of it, and settled if for all of it.
  claim every stretch in result { is_marked_truly(stretch, answers) }

  (length, subjects) = (day.length, subject_numbers(traces))
  var cells = unanswered_cells(day, traces, subjects)
  for at, answer in answers {
    invariant every m in 0..length {
      (cells[m].answer is not none) == is_answered(answers[..at], m)
    }

    for minute in answer.span.start..answer.span.end { cells[minute].answer = at }
  }

  var stretches = List<Stretch>(), start: Minute = 0
  for end in 1..length + 1 {
    invariant start < end and covers(stretches, start) and (end <= length or start == length)
    invariant every m in start..min(end, length) { cells[m].answer == cells[start].answer }

    if end < length and continues(subjects, cells[end - 1], cells[end]) { continue }
    positions = Set.of(cells[start..end].flat_map(cell => cell.traces)).keys()
    telling = positions.filter(at => not is_all_day(day, traces[at]))
    stretches.push(Stretch {
      span: Span { start, end },
      subjects: Set.of(telling.map(at => subjects[at])).keys(),
      traces: positions,
      pause_minutes: cells[start..end].count(cell => cell.is_pause),
      answer: cells[start].answer.map(at => answers[at]),
    })

    start = end
  }

  stretches
}

// Gives each minute its traces. A pause has those of the minute before it, if the minute after it
// has the same evidence.
fn unanswered_cells(day: Day, traces: [Trace], subjects: [Size]) -> List<Cell> {
  claim result.size == day.length and every cell in result { cell.answer is none }

  var cells = List.filled(day.length, Cell {})
  gives_way = all_day.giving_way(day, traces)
  for at, trace in traces {
    if gives_way[at] { continue }
    for minute in trace.span.start..trace.span.end { cells[minute].traces.push(at) }
  }

  var last_traced: Size? = none
  for minute in 0..day.length {
    if cells[minute].traces.is_empty() { continue }
    if last_traced is some(last) and 1 <= minute - last - 1 <= max_pause_minutes {
      is_sitting = continues(subjects, cells[last], cells[minute])
      pause = Cell { traces: if is_sitting { cells[last].traces } else { [] }, is_pause: true }
      for paused in last + 1..minute { cells[paused] = pause }
    }

    last_traced = minute
  }

  cells
}

// Returns the traces that can change where the span is cut, as one across a pause from it can.
pub fn bearing_on(span: Span, day: Day, take traces: List<Trace>) -> List<Trace> {
  (start, end) = (span.start - max_pause_minutes, span.end + max_pause_minutes)
  gives_way = all_day.giving_way(day, traces)
  var nearby = List<Trace>()
  for at, trace in take traces {
    if not gives_way[at] and trace.span.start < end and start < trace.span.end {
      nearby.push(trace)
    }
  }

  nearby
}

// Each stretch begins where the one before it ends, from the first minute up to `end`.
spec fn covers(stretches: [Stretch], end: Int) -> Bool {
  if stretches.is_empty() { return end == 0 }
  stretches[0].span.start == 0
    and stretches[stretches.size - 1].span.end == end
    and every i in 1..stretches.size { stretches[i].span.start == stretches[i - 1].span.end }
}

spec fn is_marked_truly(stretch: Stretch, answers: [Answer]) -> Bool {
  every minute in stretch.span.start..stretch.span.end {
    (stretch.answer is not none) == is_answered(answers, minute)
  }
}

spec fn is_answered(answers: [Answer], minute: Int) -> Bool {
  any answer in answers { answer.span.start <= minute < answer.span.end }
}

// Traces with the same kind, title and clues have one subject, whose number is the position of the
// first. An editor may log one sitting as many short traces, which shouldn't become many questions
// or count as more evidence.
fn subject_numbers(traces: [Trace]) -> List<Size> {
  var numbers = Map<(Text, Text, List<Text>), Size>(), subjects = List<Size>()
  for at, trace in traces {
    clues = trace.clues().map(clue => Text(clue)).sorted()
    subjects.push(numbers.get_or_insert((trace.kind.name, trace.title, clues), at))
  }

  subjects
}

fn continues(subjects: [Size], cell: Cell, next: Cell) -> Bool {
  if cell.answer is not none or next.answer is not none { return cell.answer == next.answer }
  cell.traces == next.traces
    or Set.of(cell.traces.map(at => subjects[at])) == Set.of(next.traces.map(at => subjects[at]))
}

// Leaves out the empty time before the day's first trace or answer, and after its last.
pub fn working_hours(stretches: [Stretch]) -> [Stretch] {
  // Every stretch that has a trace or an answer is kept, and so is each gap between two of them.
  spec is_used = stretches.map(stretch => stretch.answer is not none or stretch.traces.size > 0)
  claim every i in 0..stretches.size {
    if (any j in 0..=i { is_used[j] }) and any j in i..stretches.size { is_used[j] } {
      result.has(stretches[i])
    }
  }

  first = stretches.find_where(is_recorded) else return []
  last = stretches.find_last_where(is_recorded) else panic("one was just found")
  stretches[first..last + 1]
}

fn is_recorded(stretch: Stretch) -> Bool {
  stretch.answer is not none or not stretch.traces.is_empty()
}
