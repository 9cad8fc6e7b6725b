expect rounding_for(1, 6) == 5
expect rounding_for(12, 6) == 0
expect rounding_for(16, 15) == 14
expect rounding_for(7, 1) == 0

const strict = Terms {
  increment_minutes: 6,
  min_words: 3,
  banned_phrases: ["attention to", "misc"],
}

fn problems(description: Str) -> List<Problem> {
  strict.problems_with(Narrative { description, activity_code: none })
}

test "a description needs enough words, and punctuation isn't one" {
  expect problems("Drafted the lease").is_empty()
  expect problems("Drafted lease") == [:too_few_words]
  expect problems("Drafted - lease ...") == [:too_few_words]
  expect problems("Drafted client's lease").is_empty()
  expect problems("Drafted client's") == [:too_few_words]
  expect problems("") == [:too_few_words]
}

test "a banned phrase is found whatever its case or punctuation, but not inside a word" {
  expect problems("Further ATTENTION\n to: file") == [:banned_phrase("attention to")]
  expect problems("Calls, letters,misc.") == [:banned_phrase("misc")]
  expect problems("Research and review/misc") == [:banned_phrase("misc")]
  expect problems("Misc") == [:too_few_words, :banned_phrase("misc")]
  expect problems("Researched miscarriage of justice").is_empty()
  expect problems("Drew attention of court to delay").is_empty()
}

test "invisible characters don't make up words, or hide a banned phrase" {
  expect problems("\u{200b} \u{200b} \u{200b}") == [:too_few_words]
  expect problems("Attention\u{200b} to the file") == [:banned_phrase("attention to")]
}

test "a saved phrase that has no word bans nothing" {
  older = Terms { increment_minutes: 6, banned_phrases: ["\u{200b}"] }
  expect older.problems_with(Narrative { description: "Draft", activity_code: none }).is_empty()
}

test "an activity code has to be one of the client's" {
  coded = Terms { increment_minutes: 6, activity_codes: ["A103"] }
  expect coded.problems_with(Narrative { description: "Draft", activity_code: "A103" }).is_empty()

  wrong = Narrative { description: "Drafted the lease", activity_code: "A999" }
  expect coded.problems_with(wrong) == [:wrong_activity_code]
  expect coded.problems_with(Narrative { ..wrong, activity_code: none }) == [:wrong_activity_code]
  expect strict.problems_with(wrong) == [:wrong_activity_code]
}
