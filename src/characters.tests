// Helpers for the tests that try every character of some kind.
import unicode

pub fn in_category(name: Str) -> List<Char> { chars_in(unicode.category_ranges(name)) }
pub fn with_property(name: Str) -> List<Char> { chars_in(unicode.property_ranges(name)) }

// Returns the characters in these ranges, each of which is a first and a last code point.
fn chars_in(ranges: List<Int>?) -> List<Char> {
  var chars = List<Char>()
  for pair in (ranges else panic("no such property")).chunks(2) {
    for code in pair[0]..=pair[1] { chars.push(Char.of(u32(code)) else continue) }
  }

  expect not chars.is_empty()
  chars
}
