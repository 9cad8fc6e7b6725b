expect rounding_for(1, 6) == 5
expect rounding_for(12, 6) == 0
expect rounding_for(16, 15) == 14
expect rounding_for(7, 1) == 0

const strict = Terms {
  increment_minutes: 6,
  min_words: 3,
  banned_phrases: ["attention to", "misc"],
}

fn problems(description: Str) -> List<Problem> {
  strict.problems_with(Narrative { description, activity_code: none })
}

test "a description needs enough words, and punctuation isn't one" {
  expect problems("Drafted the lease").is_empty()
  expect problems("Drafted lease") == [:too_few_words]
  expect problems("Drafted - lease ...") == [:too_few_words]
  expect problems("Drafted client's lease").is_empty()
  expect problems("Drafted client's") == [:too_few_words]
  expect problems("") == [:too_few_words]
}

test "a banned phrase is found whatever its case or punctuation, but not inside a word" {
  expect problems("Further ATTENTION\n to: file") == [:banned_phrase("attention to")]
  expect problems("Calls, letters,misc.") == [:banned_phrase("misc")]
  expect problems("Research and review/misc") == [:banned_phrase("misc")]
  expect problems("Misc") == [:too_few_words, :banned_phrase("misc")]
  expect problems("Researched miscarriage of justice").is_empty()
  expect problems("Drew attention of court to delay").is_empty()
}

test "invisible characters don't make up words, or hide a banned phrase" {
  expect problems("\u{200b} \u{200b} \u{200b}") == [:too_few_words]
  expect problems("Attention\u{200b} to the file") == [:banned_phrase("attention to")]
}

test "a saved phrase that has no word bans nothing" {
  older = Terms { increment_minutes: 6, banned_phrases: ["\u{200b}"] }
  expect older.problems_with(Narrative { description: "Draft", activity_code: none }).is_empty()
}

test "an activity code has to be one of the client's" {
  coded = Terms { increment_minutes: 6, activity_codes: ["A103"] }
  expect coded.problems_with(Narrative { description: "Draft", activity_code: "A103" }).is_empty()

  wrong = Narrative { description: "Drafted the lease", activity_code: "A999" }
  expect coded.problems_with(wrong) == [:wrong_activity_code]
  expect coded.problems_with(Narrative { ..wrong, activity_code: none }) == [:wrong_activity_code]
  expect strict.problems_with(wrong) == [:wrong_activity_code]
}

// The proof that `problems_with` is right takes the words as given. Here a description is built
// from known words, so the right answer doesn't depend on splitting it again.
type Word = attention | to | misc | file
type Dress = plain | shouted | quoted | padded | broken
type Gap = space | comma | slash | new_line | hidden_word | stray_accent

fn Word.written(self, dress: Dress) -> Text {
  match dress {
    :plain => copy @name
    :shouted => @name.upper_ascii()
    :quoted => "‘{@name}’"
    :padded => "\u{feff}{@name}\u{200b}"
    :broken => "{@name[..1]}\u{ad}{@name[1..]}"
  }
}

table gap_text(gap: Gap) -> Str {
  :space        => " "
  :comma        => ", "
  :slash        => "/"
  :new_line     => "\r\n"
  :hidden_word  => "\u{a0}\u{2060} "
  :stray_accent => " \u{301} "
}

test "a description is judged by its words, however they're written" (
  parts: List<(Word, Dress, Gap)>,
) {
  words = parts.map(part => part.0)
  var expected = List<Problem>()
  if words.size < 3 { expected.push(:too_few_words) }
  if " {words.map(word => copy word.name).join(" ")} ".contains(" attention to ") {
    expected.push(:banned_phrase("attention to"))
  }

  if words.has(:misc) { expected.push(:banned_phrase("misc")) }

  description = parts.map(((word, dress, gap)) => "{word.written(dress)}{gap_text(gap)}").join("")
  expect problems(description) == expected
  expect strict.are_met_by(Narrative { description, activity_code: none }) == expected.is_empty()
}
