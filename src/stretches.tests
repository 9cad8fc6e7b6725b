import ./sheet { Sheet }

fn editing(document: Str, start: Minute, end: Minute) -> Trace {
  Trace { kind: :document, span: Span { start, end }, title: "", document, contacts: [] }
}

fn outline(stretches: [Stretch]) -> List<Text> {
  stretches.map(stretch => "{stretch.span.start}..{stretch.span.end} {stretch.traces}")
}

test "a day is cut where its evidence changes, and a gap is a stretch too" {
  traces = [editing("a", 60, 120), editing("b", 80, 90), editing("c", 200, 210)]
  expect outline(working_hours(cut(1440, traces, [])))
    == ["60..80 [0]", "80..90 [0, 1]", "90..120 [0]", "120..200 []", "200..210 [2]"]
}

test "one sitting is one stretch, however many traces it left" {
  traces = [editing("a", 0, 10), editing("a", 10, 20), editing("a", 15, 30)]
  expect outline(working_hours(cut(1440, traces, []))) == ["0..30 [0, 1, 2]"]
}

expect working_hours(cut(1440, [], [])).is_empty()

// A short day with few documents, so that things often overlap and touch.
type Early = Int where 0 <= it < 20
type Length = Int where 1 <= it <= 10

test "the stretches match a look at each minute" (
  edits: List<(Bool, Early, Length)>,
  said: List<(Early, Length)>,
) {
  traces =
    edits.map(((is_a, start, size)) => editing(if is_a { "a" } else { "b" }, start, start + size))
  var sheet = Sheet()
  for at, (start, size) in said {
    sheet.settle(Answer {
      id: "{at}",
      span: Span { start, end: start + size },
      task: none,
    }) catch :already_settled {}
  }

  var reached = 0
  for stretch in cut(30, traces, sheet.answers) {
    Span { start, end } = stretch.span
    expect start == reached
    reached = end

    for minute in start..end {
      expect stretch.answer == sheet.answers.first_where(answer => has(answer.span, minute))
      if stretch.answer is none { expect open_at(traces, minute) == open_at(traces, start) }
    }

    for at, trace in traces {
      expect stretch.traces.has(at) == trace.span.overlaps(stretch.span)
    }

    // No cut is made without a reason.
    if stretch.answer is some(answer) {
      expect answer.span == stretch.span
    } else if end < 30 and not sheet.answers.any(answer => has(answer.span, end)) {
      expect open_at(traces, end) != open_at(traces, start)
    }
  }

  expect reached == 30
}

fn has(span: Span, minute: Int) -> Bool { span.start <= minute < span.end }

fn open_at(traces: [Trace], minute: Int) -> Set<Text> {
  Set.of(traces.filter(trace => has(trace.span, minute)).filter_map(trace => trace.document))
}
