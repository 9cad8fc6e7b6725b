// What a lawyer's answers say about her documents and contacts.
import ./clock { Minute, Span }
import ./evidence { Clue, contact_key, Trace }
import ./sheet { Answer }

// Histories are saved as running totals. Raise this whenever the same traces and answers would
// teach something else, and relearning.stet works them all out again.
pub const edition = 4

// Minutes for each matter. None stands for time that isn't billable.
pub type Minutes = Map<Text?, Int>

// Her answers about one clue. A document's minutes during calls are kept apart from the rest, and a
// contact's aren't.
pub data History {
  minutes: Minutes = Map(),
  on_its_calls: Minutes = Map(),  // Every call at the time had this document in its own trace.
  beside_calls: Minutes = Map(),  // Some call at the time didn't.
}

pub fn History.is_empty(self) -> Bool {
  @minutes.is_empty() and @on_its_calls.is_empty() and @beside_calls.is_empty()
}

// Adds another history's minutes, or with a `sign` of -1 takes them away again.
pub fn History.add(edit self, other: History, sign: Int) {
  add_minutes(edit @minutes, other.minutes, sign)
  add_minutes(edit @on_its_calls, other.on_its_calls, sign)
  add_minutes(edit @beside_calls, other.beside_calls, sign)
}

fn add_minutes(edit totals: Minutes, other: Minutes, sign: Int) {
  for matter, minutes in other {
    edit total = totals.get_or_insert(matter, 0)
    total += sign * minutes
    if total == 0 { _ = totals.swap_remove(matter) }
  }
}

// Returns what these answers teach about the clues in these traces of the same day. A minute
// teaches a clue once, however many traces have it. Answers share no minute, so each counts by
// itself.
pub fn lessons(traces: [Trace], answers: [Answer]) -> Map<Clue, History> {
  answered = traces.filter(trace => answers.any(answer => answer.span.overlaps(trace.span)))
  cells = cells_for(answered, answers)

  // A meeting's contacts mostly share their spans, so each span is counted once for all of them.
  var taught = Map<Clue, History>(), for_contacts = Map<Span, History>()
  for (clue, span) in coverage(answered) {
    covered = cells[span.start..span.end]
    lesson = if clue.is_document() {
      count(covered, clue)
    } else {
      for_contacts.get_or_insert_by(span, () => count(covered, none))
    }

    if not lesson.is_empty() { taught.get_or_insert(clue, History {}).add(lesson, 1) }
  }

  taught
}

// Returns how the day's lessons change when these traces join its others. A call takes minutes from
// one part of a document's history to another, so some may be negative.
pub fn lessons_added(traces: [Trace], others: [Trace], answers: [Answer]) -> Map<Clue, History> {
  // Only these traces' minutes can change, and no contact that they don't have.
  keys = Set.of(traces.flat_map(trace => trace.contacts.map(contact => contact_key(contact))))
  nearby = others.filter_map(other => {
    if not traces.any(trace => trace.span.overlaps(other.span)) { return none }
    Trace { ..other, contacts: other.contacts.filter(contact => keys.has(contact_key(contact))) }
  })

  var taught = lessons(nearby + traces, answers)
  for clue, lesson in lessons(nearby, answers) {
    taught.get_or_insert(clue, History {}).add(lesson, -1)
  }

  taught.retain((_, lesson) => not lesson.is_empty())
  taught
}

// What's known about one minute that she has answered for.
data Cell { matter: Text?, calls: Calls = :no_call }

// `about` is for when every call has that document in its own trace.
type Calls = no_call | about(Clue) | other

// Returns a cell for each minute, until the last trace ends.
fn cells_for(traces: [Trace], answers: [Answer]) -> List<Cell?> {
  var cells = List<Cell?>.filled(traces.map(trace => trace.span.end).max() else 0, none)
  for answer in answers {
    for minute in answer.span.start..min(answer.span.end, cells.size) {
      cells[minute] = Cell { matter: answer.task?.matter }
    }
  }

  for trace in traces {
    if trace.kind != :call { continue }
    call: Calls = if trace.document_clue() is some(clue) { :about(clue) } else { :other }
    for minute in trace.span.start..trace.span.end {
      edit cell = cells[minute] else continue
      if cell.calls != call {
        cell.calls = if cell.calls == :no_call { call } else { :other }
      }
    }
  }

  cells
}

// Returns what these minutes teach a document, or with none, a contact.
fn count(cells: [Cell?], document: Clue?) -> History {
  var history = History {}
  for cell in cells {
    Cell { matter, calls } = cell else continue
    if document is none or calls == :no_call {
      history.minutes.increment(matter)
    } else if calls is :about(clue) and some(clue) == document {
      history.on_its_calls.increment(matter)
    } else {
      history.beside_calls.increment(matter)
    }
  }

  history
}

// Returns the time that each clue's traces cover, as spans that share no minute for one clue.
fn coverage(take traces: List<Trace>) -> List<(Clue, Span)> {
  traces.sort_by(trace => trace.span.start)
  var spans = List<(Clue, Span)>(), reached = Map<Clue, Minute>()
  for trace in traces {
    for clue in trace.clues() {
      edit done = reached.get_or_insert(clue, 0)
      if done >= trace.span.end { continue }
      spans.push((clue, Span { start: max(done, trace.span.start), end: trace.span.end }))
      done = trace.span.end
    }
  }

  spans
}
