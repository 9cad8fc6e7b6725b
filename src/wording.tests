test words_of {
  "Attention  to:"               => ["attention", "to"]
  "client's client’s"            => ["clients", "clients"]
  "§ 12(b), ½ day"               => ["12", "b", "½", "day"]
  "Re\u{301}sume\u{301} RÉSUMÉ"  => ["résumé", "résumé"]
  "अनुबंध की समीक्षा"               => ["अनुबंध", "की", "समीक्षा"]
  "\u{200b} \u{200b} \u{200b}"   => []
  "\u{3164} \u{2800} \u{1}"      => []
  "\u{301} \u{301} \u{e000}"     => []
  "Atten\u{ad}tion\u{200b} to"   => ["attention", "to"]
  "re\u{200d}\u{301}sume\u{301}" => ["résumé"]
}

// Returns the characters in these ranges, each of which is a first and a last code point.
fn chars_in(ranges: List<Int>?) -> List<Char> {
  var chars = List<Char>()
  for pair in (ranges else panic("no such property")).chunks(2) {
    for code in pair[0]..=pair[1] { chars.push(Char.of(u32(code)) else continue) }
  }

  expect not chars.is_empty()
  chars
}

test "no invisible character is a word, or hides one" {
  ignorable = chars_in(unicode.property_ranges("Default_Ignorable_Code_Point"))
  for c in ignorable
      + chars_in(unicode.category_ranges("Cc"))
      + chars_in(unicode.category_ranges("Cf")) {
    expect words_of("{c} {c} {c}").is_empty()
    expect words_of("{c}Attention{c} {c} {c}to{c}") == ["attention", "to"]
    if not c.is_space() { expect words_of("Atten{c}tion") == ["attention"] }
  }
}

test "every kind of space parts two words" {
  for c in chars_in(unicode.property_ranges("White_Space")) {
    expect words_of("draft{c}lease") == ["draft", "lease"]
  }
}
