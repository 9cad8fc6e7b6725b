// Text as its reader sees it. What's pasted from a document often has characters that don't show.
import unicode

// Drops what doesn't show, such as a zero-width space or a soft hyphen, and then the case.
pub fn folded(text: Str) -> Text {
  var shown = ""
  for c in text.chars {
    if not is_invisible(c) { shown.push_char(c) }
  }

  unicode.name_key(shown)
}

// Returns the text with each curly apostrophe as a straight one.
pub fn straightened(text: Str) -> Text { text.replace("‘", "'").replace("’", "'") }

pub fn is_invisible(c: Char) -> Bool {
  unicode.is_default_ignorable(c)
    or (unicode.category(c) is :control | :format and not c.is_space())
}

// Splits text at spaces and at punctuation, apart from apostrophes, and drops its case. So
// "Attention  to:" has the phrase "attention to". A word needs a letter or a number.
pub fn words_of(text: Str) -> List<Text> {
  joined = straightened(folded(text)).replace("'", "")
  unicode
    .split_where(joined, c => not (is_letter_or_number(c) or is_mark(c)))
    .filter_map(part => if part.chars.any(is_letter_or_number) { some(copy part) } else { none })
}

fn is_letter_or_number(c: Char) -> Bool {
  unicode.is_letter(c) or unicode.category(c) is :decimal_number | :letter_number | :other_number
}

// An accent, or in some scripts a vowel, that's written on the letter before it.
fn is_mark(c: Char) -> Bool {
  unicode.category(c) is :nonspacing_mark | :spacing_mark | :enclosing_mark
}
