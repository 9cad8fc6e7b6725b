import ./characters { in_category, with_property }

test words_of {
  "Attention  to:"               => ["attention", "to"]
  "client's client’s"            => ["clients", "clients"]
  "§ 12(b), ½ day"               => ["12", "b", "½", "day"]
  "Re\u{301}sume\u{301} RÉSUMÉ"  => ["résumé", "résumé"]
  "अनुबंध की समीक्षा"               => ["अनुबंध", "की", "समीक्षा"]
  "\u{200b} \u{200b} \u{200b}"   => []
  "\u{3164} \u{2800} \u{1}"      => []
  "\u{301} \u{301} \u{e000}"     => []
  "Atten\u{ad}tion\u{200b} to"   => ["attention", "to"]
  "re\u{200d}\u{301}sume\u{301}" => ["résumé"]
}

test "no invisible character is a word, or hides one" {
  for c in with_property("Default_Ignorable_Code_Point") + in_category("Cc") + in_category("Cf") {
    expect words_of("{c} {c} {c}").is_empty()
    expect words_of("{c}Attention{c} {c} {c}to{c}") == ["attention", "to"]
    if not c.is_space() { expect words_of("Atten{c}tion") == ["attention"] }
  }
}

test "every kind of space parts two words" {
  for c in with_property("White_Space") { expect words_of("draft{c}lease") == ["draft", "lease"] }
}
