test "most_at_once agrees with counting each minute" (spans: List<Span>) {
  counts = spans.map(span => spans.count(other => other.start <= span.start < other.end))
  expect most_at_once(spans) == (counts.max() else 0)
}

fn clues_of(document: Reference?, take contacts: Contacts) -> Set<Clue> {
  Trace { kind: :call, span: Span { start: 0, end: 1 }, title: "", document, contacts }.clues()
}

test "a clue is the same however it's spelled, but a document isn't a contact" {
  expect clues_of(none, ["+1 (212) 555-0100"]) == clues_of(none, ["12125550100"])
  expect clues_of(none, ["Dana@Acme.com "]) == clues_of(none, ["dana@acme.com"])
  expect clues_of("Lease.DOCX", []) == clues_of("lease.docx", [])
  expect clues_of(none, ["dana1@acme.com"]) != clues_of(none, ["erik1@acme.com"])
  expect clues_of("dana", []) != clues_of(none, ["dana"])
}

test with_plain_number {
  "\u{202d}+49 (30)\u{a0}12/34\u{2011}5\u{202c}" => "+49 (30) 12-34-5"
  "Dana\u{a0}555\u{2011}0100"                    => "Dana\u{a0}555\u{2011}0100"
  "\u{200b}"                                     => "\u{200b}"
}

// Histories are saved under these, so a change here needs a new `learning.edition`.
expect clues_of("Lease.DOCX", ["Dana@Acme.com", "+1 (212) 555-0100", "030/123"])
    .map(clue => Text(clue))
  == ["contact dana@acme.com", "contact 12125550100", "contact 030/123", "document lease.docx"]
