test "most_at_once agrees with counting each minute" (spans: List<Span>) {
  counts = spans.map(span => spans.count(other => other.start <= span.start < other.end))
  expect most_at_once(spans) == (counts.max() else 0)
}

fn clues_of(document: Reference?, take contacts: Contacts) -> Set<Clue> {
  Trace { kind: :call, span: Span { start: 0, end: 1 }, title: "", document, contacts }.clues()
}

test "a clue is the same however it's spelled, but a document isn't a contact" {
  expect clues_of(none, ["+1 (212) 555-0100"]) == clues_of(none, ["12125550100"])
  expect clues_of(none, ["Dana@Acme.com "]) == clues_of(none, ["dana@acme.com"])
  expect clues_of("Lease.DOCX", []) == clues_of("lease.docx", [])
  expect clues_of(none, ["dana1@acme.com"]) != clues_of(none, ["erik1@acme.com"])
  expect clues_of("dana", []) != clues_of(none, ["dana"])
}
