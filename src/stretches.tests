import ./clock { day_lasting }
import ./sheet { Sheet }

fn editing(document: Str, start: Minute, end: Minute) -> Trace {
  Trace { kind: :document, span: Span { start, end }, title: "", document, contacts: [] }
}

fn outline(stretches: [Stretch]) -> List<Text> {
  stretches.map(stretch => "{stretch.span.start}..{stretch.span.end} {stretch.traces}")
}

test "a day is cut where its evidence changes, and a gap is a stretch too" {
  traces = [editing("a", 60, 120), editing("b", 80, 90), editing("c", 200, 210)]
  expect outline(working_hours(cut(day_lasting(1440), traces, [])))
    == ["60..80 [0]", "80..90 [0, 1]", "90..120 [0]", "120..200 []", "200..210 [2]"]
}

test "one sitting is one stretch, however many traces it left" {
  traces = [editing("a", 0, 10), editing("a", 10, 20), editing("a", 15, 30)]
  expect outline(working_hours(cut(day_lasting(1440), traces, []))) == ["0..30 [0, 1, 2]"]
}

test "a gap of up to five minutes is a pause, which joins a sitting and nothing else" {
  traces = [editing("a", 2, 10), editing("a", 15, 20), editing("a", 26, 30), editing("b", 31, 38)]
  found = cut(day_lasting(40), traces, [])
  expect outline(found) == [
    "0..2 []", "2..20 [0, 1]", "20..26 []", "26..30 [2]", "30..31 []", "31..38 [3]", "38..40 []",
  ]
  expect found.map(stretch => stretch.pause_minutes) == [0, 5, 0, 0, 1, 0, 0]
}

expect working_hours(cut(day_lasting(1440), [], [])).is_empty()

// A short day with few documents, so that things often overlap and touch.
type Early = Int where 0 <= it < 20
type Length = Int where 1 <= it <= 10

test "the stretches match a look at each minute" (
  edits: List<(Bool, Early, Length)>,
  said: List<(Early, Length)>,
) {
  traces =
    edits.map(((is_a, start, size)) => editing(if is_a { "a" } else { "b" }, start, start + size))
  var sheet = Sheet()
  for at, (start, size) in said {
    sheet.settle(Answer {
      id: "{at}",
      span: Span { start, end: start + size },
      task: none,
    }) catch :already_settled {}
  }

  var reached = 0
  for stretch in cut(day_lasting(30), traces, sheet.answers) {
    Span { start, end } = stretch.span
    expect start == reached
    reached = end

    for minute in start..end {
      expect stretch.answer == sheet.answers.first_where(answer => has(answer.span, minute))
      if stretch.answer is none {
        expect evidence_at(traces, minute) == evidence_at(traces, start)
      }
    }

    minutes = List.filled_by(end - start, i => start + i)
    expect stretch.pause_minutes == minutes.count(minute => pause_at(traces, minute) is not none)
    sources = minutes.map(minute => source_of(traces, minute))
    for at, trace in traces {
      expect stretch.traces.has(at) == sources.any(minute => has(trace.span, minute))
    }

    // No cut is made without a reason.
    if stretch.answer is some(answer) {
      expect answer.span == stretch.span
    } else if end < 30 and not sheet.answers.any(answer => has(answer.span, end)) {
      expect evidence_at(traces, end) != evidence_at(traces, start)
    }
  }

  expect reached == 30
}

fn all_day_entry(length: Minute) -> Trace { Trace { ..editing("a", 0, length), kind: :calendar } }

test "an all-day entry changes nothing on a day that has another trace" (
  edits: List<(Bool, Early, Length)>,
) {
  traces =
    edits.map(((is_a, start, size)) => editing(if is_a { "a" } else { "b" }, start, start + size))
  found = cut(day_lasting(30), traces + [all_day_entry(30), all_day_entry(30)], [])
  if traces.is_empty() {
    expect outline(found) == ["0..30 [0, 1]"] and found[0].subjects.is_empty()
  } else {
    expect found == cut(day_lasting(30), traces, [])
  }
}

test "a span is cut in the same places by just the traces that bear on it" (
  edits: List<(Bool, Early, Length)>,
  first: Early,
  size: Length,
  midnight: Early,
) {
  traces = edits.map(((is_a, start, length)) => {
    editing(if is_a { "a" } else { "b" }, 2 * start, 2 * start + length)
  })

  span = Span { start: first + 5, end: first + 5 + size }
  from_midnight = Trace { ..all_day_entry(50), span: Span { start: midnight, end: 50 } }
  for day in [traces, traces + [all_day_entry(50)], traces + [from_midnight]] {
    nearby = bearing_on(span, day_lasting(50, midnight), day)
    expect cuts_in(span, midnight, nearby) == cuts_in(span, midnight, day)
  }
}

fn cuts_in(span: Span, midnight: Minute, traces: [Trace]) -> List<Minute> {
  cut(day_lasting(50, midnight), traces, [])
    .map(it => it.span.start)
    .filter(minute => span.start < minute < span.end)
}

fn has(span: Span, minute: Int) -> Bool { span.start <= minute < span.end }

fn open_at(traces: [Trace], minute: Int) -> Set<Text> {
  Set.of(traces.filter(trace => has(trace.span, minute)).filter_map(trace => trace.document))
}

// If this minute is in a pause, returns the minutes just before and after that.
fn pause_at(traces: [Trace], minute: Int) -> (Int, Int)? {
  if not open_at(traces, minute).is_empty() { return none }
  before = try traces.map(trace => trace.span.end - 1).filter(last => last < minute).max()
  after = try traces.map(trace => trace.span.start).filter(first => first > minute).min()
  if after - before <= 6 { (before, Int(after)) } else { none }
}

// Returns the minute whose traces this one has.
fn source_of(traces: [Trace], minute: Int) -> Int {
  (before, after) = pause_at(traces, minute) else return minute
  if open_at(traces, before) == open_at(traces, after) { before } else { minute }
}

fn evidence_at(traces: [Trace], minute: Int) -> Set<Text> {
  open_at(traces, source_of(traces, minute))
}
