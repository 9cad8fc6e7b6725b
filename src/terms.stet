// A client's billing terms: how time is rounded, and what a description has to be like.
import json { Json }
import ./wording { words_of }

pub type Increment = Int where 1 <= it <= 60
pub type WordCount = Int where 1 <= it <= 100
pub type Phrase = Text where it.size <= 200
pub type Phrases = List<Phrase> where it.size <= 100
pub type ActivityCode = Text where 1 <= it.size <= 20
pub type ActivityCodes = List<ActivityCode> where it.size <= 200

// If there are activity codes, each entry needs one of them. If there are none, it can't have one.
pub data Terms is Json {
  increment_minutes: Increment,
  min_words: WordCount = 1,
  banned_phrases: Phrases = [],
  activity_codes: ActivityCodes = [],
}

// Returns the minutes to add to a task's total, to bring it up to a whole number of increments.
pub fn rounding_for(worked: Size, increment: Increment) -> Int {
  claim (worked + result) % increment == 0

  // The client never pays for a whole increment that wasn't begun, nor for less than was worked.
  claim 0 <= result < increment
  claim if worked % increment == 0 { result == 0 }

  over = worked % increment
  if over == 0 { 0 } else { increment - over }
}

// The time on an entry. The client pays for `worked + rounding` minutes.
pub data Charge { worked: Size, rounding: Size, increment: Increment }
  where rounding < increment and (worked + rounding) % increment == 0

// What the client reads about an entry.
pub data Narrative { description: Text, activity_code: Text? }

pub type Problem = too_few_words | banned_phrase(Text) | wrong_activity_code

// The requirements as the store's rule states them. This shares only `words_of` with
// `problems_with`, so that a slip in one of the two fails the proof that they agree.
pub fn Terms.are_met_by(self, narrative: Narrative) -> Bool {
  words = words_of(narrative.description)
  words.size >= @min_words
    and @banned_phrases.all(phrase => not appears_in(words, words_of(phrase)))
    and if narrative.activity_code is some(code) {
      @activity_codes.any(allowed => allowed == code)
    } else {
      @activity_codes.size == 0
    }
}

fn appears_in(words: [Text], phrase: [Text]) -> Bool {
  phrase.size > 0
    and any at in 0..=words.size - phrase.size { words[at..at + phrase.size] == phrase }
}

// Returns every requirement that the narrative misses.
pub fn Terms.problems_with(self, narrative: Narrative) -> List<Problem> {
  // A narrative is refused if it misses a requirement, and only then.
  claim result.is_empty() == @are_met_by(narrative)

  words = words_of(narrative.description)
  var problems = List<Problem>()
  if words.size < @min_words { problems.push(:too_few_words) }
  for at, phrase in @banned_phrases {
    invariant problems.is_empty()
      == (words.size >= @min_words
        and every i in 0..at { not appears_in(words, words_of(@banned_phrases[i])) })

    if has_run(words, words_of(phrase)) { problems.push(:banned_phrase(phrase)) }
  }

  is_coded = match narrative.activity_code {
    some(code) => @activity_codes.any(allowed => allowed == code)
    none => @activity_codes.is_empty()
  }

  if not is_coded { problems.push(:wrong_activity_code) }
  problems
}

// A phrase without a word bans nothing. The route refuses one, but older data may have it.
fn has_run(words: [Text], run: [Text]) -> Bool {
  claim result == appears_in(words, run)

  if run.is_empty() { return false }
  for end in run.size..words.size + 1 {
    invariant every at in 0..end - run.size { words[at..at + run.size] != run }

    if words[end - run.size..end] == run { return true }
  }

  false
}
