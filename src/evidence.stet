// Traces: the calendar entries, calls and document edits that a lawyer submits.
import unicode
import ./clock { Span }
import ./wording

pub type Kind = calendar | call | document

pub type Title = Text where it.size <= 500

pub type Reference = Text
  where it.size <= 300 and not unicode.trim(it).is_empty(), "must be 1 to 300 bytes, and not blank"

pub type Contacts = List<Reference> where it.size <= 50

// One day's part of what was submitted.
pub data Trace {
  kind: Kind,
  span: Span,
  title: Title,
  document: Reference?,
  contacts: Contacts,
  leads_all_day: Bool? = none,  // Only all_day.stet decides and reads this.
}

// These bound the work of rebuilding one day.
pub const max_traces_per_day = 1_000
pub const max_traces_at_once = 50

// Returns the largest number of the spans that share a minute.
pub fn most_at_once(spans: [Span]) -> Int {
  // At the same minute an end sorts before a start, since the two don't overlap.
  var steps = List<(Int, Int)>()
  for span in spans { steps.extend([(Int(span.start), 1), (Int(span.end), -1)]) }
  var open = 0, most = 0
  for (_, step) in steps.sorted() {
    open += step
    most = max(most, open)
  }

  most
}

// A document or a contact, spelled so that two mentions of it are equal. What she has taught is
// saved by clue, and taken back by clue, so changing a trace's clues needs a new edition of the
// learning.
pub type Clue = distinct Text

pub fn Trace.clues(self) -> Set<Clue> {
  var clues = Set.of(@contacts.map(contact => contact_clue(contact)))
  if @document_clue() is some(clue) { clues.add(clue) }
  clues
}

// Returns the document and then the contacts, each with its spelling in this trace.
pub fn Trace.named_clues(self) -> List<(Clue, Text)> {
  var named = List<(Clue, Text)>()
  if @document is some(name) and @document_clue() is some(clue) { named.push((clue, name)) }
  for contact in @contacts { named.push((contact_clue(contact), contact)) }
  named
}

fn contact_clue(contact: Str) -> Clue { Clue("contact {contact_key(contact)}") }

pub fn Trace.document_clue(self) -> Clue? { Clue("document {unicode.name_key(try @document)}") }

pub fn Clue.is_document(self) -> Bool { Text(self).starts_with("document ") }

// A phone number keeps only its digits, since each export punctuates them in its own way.
pub fn contact_key(contact: Str) -> Text {
  key = unicode.name_key(contact)
  if not key.bytes.all(c => c.is_digit() or "+-.() ".has(c)) { return key }
  key.bytes.filter(c => c.is_digit()).utf8_lossy()
}

// Returns a phone number in the ASCII that `contact_key` knows, and any other contact as it is. An
// address book writes numbers with no-break spaces, dashes and marks of direction.
pub fn with_plain_number(contact: Reference) -> Reference {
  var plain = ""
  for c in contact.chars {
    if not wording.is_invisible(c) { plain.push_char(plain_char(c) else return contact) }
  }

  if plain.bytes.any(c => c.is_digit()) { plain } else { contact }
}

// Returns none for a character that no phone number has.
fn plain_char(c: Char) -> Char? {
  if unicode.digit_value(c) is some(digit) { return Char('0' + u8(digit)) }
  if c.is_space() { return ' ' }
  if unicode.category(c) is :dash_punctuation { return '-' }
  match c {
    '+' | '\u{ff0b}' => '+'
    '(' | '\u{ff08}' => '('
    ')' | '\u{ff09}' => ')'
    '.' | '\u{ff0e}' => '.'
    '/' | '\u{ff0f}' | '\u{2212}' => '-'
    else => none
  }
}
