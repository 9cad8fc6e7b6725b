test "most_at_once agrees with counting each minute" (spans: List<Span>) {
  counts = spans.map(span => spans.count(other => other.start <= span.start < other.end))
  expect most_at_once(spans) == (counts.max() else 0)
}
