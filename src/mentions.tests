import ./clock { Span }
import ./fixtures { firm_with }
import ./state { Keywords }

// Few pieces, so that codes often contain and overlap one another. Two hyphens may come together.
table Piece | spelling: Str {
  letter    | "A"
  other     | "B"
  digit     | "1"
  number    | "12"
  nothing   | ""
}

type Pieces = List<Piece> where 1 <= it.size <= 4
type Several = List<Pieces> where it.size <= 5

fn hyphenated(pieces: [Piece]) -> Text { pieces.map(piece => piece.spelling).join("-") }

// Tries each code at each byte of the text.
fn codes_written(text: Str, codes: [Text]) -> Set<Text> {
  var places = List<(Int, Int)>()
  for code in codes {
    borders = if code.bytes.any(c => c.is_letter()) { "_-" } else { "_" }
    for start in 0..text.size {
      end = start + code.size
      if text[start..].starts_with(code)
          and (start == 0 or borders.has(text[start - 1]))
          and (end == text.size or borders.has(text[end])) {
        places.push((start, end))
      }
    }
  }

  outermost = places.filter(place => {
    not places.any(other => other != place and other.0 <= place.0 and place.1 <= other.1)
  })

  Set.of(outermost.map(((start, end)) => copy text[start..end]))
}

test "a trace names the codes that are written in it, and not those inside a longer one" (
  matters: Several,
  words: Several,
) {
  codes = matters.map(pieces => hyphenated(pieces)).filter(code => code != "")
  state = firm_with(codes.map(code => (code, Keywords([]))))
  text = words.map(pieces => hyphenated(pieces)).join("_")
  blank = Trace {
    kind: :call,
    span: Span { start: 0, end: 1 },
    title: "",
    document: none,
    contacts: [],
  }

  name = "{text.lower_ascii()}.docx"
  for trace in [
    Trace { ..blank, title: text },
    Trace { ..blank, document: name },
    Trace { ..blank, contacts: [name] },
  ] {
    Mentions { codes: named, keywords } = found_in(state, trace)
    written = codes_written(text, codes).keys()
    expect Set.of(named) == Set.of(written.filter(code => code.parse_digits(10) is none))
    expect Set.of(keywords.flat_map(matters_with => matters_with))
      == Set.of(written.filter(code => code.parse_digits(10) is not none))
  }
}

test "a matter whose number is also its keyword is just one of the 50 that may share it" {
  (others, own) = (each(49, 50), each(Keywords([]), Keywords(["2026"]), Keywords(["20-26"])))
  state = firm_with(List.filled_by(others, i => ("M{i}", Keywords(["2026"]))) + [("2026", own)])
  span = Span { start: 0, end: 1 }
  call = Trace { kind: :call, span, title: "2026", document: none, contacts: [] }
  sizes = found_in(state, call).keywords.map(matters => matters.size)
  expect sizes == if others == 49 { [50] } else { [] }
}
