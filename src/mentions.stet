// Searches a trace's text for the firm's matters, by their codes and their keywords.
import unicode
import ./evidence { contact_key, Trace }
import ./state { State }

// If a trace has more keywords than this, none counts.
const max_keywords_per_trace = 20

// A keyword that more matters share than this says too little about any of them, and is ignored.
const max_matters_per_keyword = 50

// `keywords` has, for each one that counts, the matters that have it.
pub data Mentions { codes: List<Text>, keywords: List<List<Text>> }

// A trace's text is split at any other character, so a keyword can't have one.
pub fn is_word_char(c: Char) -> Bool {
  c == '-' or not (c.is_space() or unicode.is_punctuation_or_symbol(c))
}

pub fn found_in(state: State, trace: Trace) -> Mentions {
  // A phone number is one word, or its last four digits could be taken for a matter's code.
  contacts = trace.contacts.map(contact => contact_key(contact))
  text = "{unicode.name_key("{trace.title} {trace.document else ""}")} {contacts.join(" ")}"
  var codes = Set<Text>(), numbered = Set<Text>(), words = Set<Text>()
  for word in unicode.split_where(text, c => not is_word_char(c)) {
    if word.is_empty() or not words.add(word) { continue }
    for code in codes_in(state, word.upper_ascii()) {
      // Digits alone may as well be a date, a time or a phone number, so they're only a keyword.
      _ = if code.bytes.all(c => c.is_digit()) { numbered.add(code) } else { codes.add(code) }
    }
  }

  // "acme-lease" has the keyword "acme".
  for word in words.keys() {
    for part in word.split('-') { _ = words.add(part) }
  }

  Mentions { codes: codes.keys(), keywords: keywords_in(state, words, numbered) }
}

// Returns the codes among a word's hyphenated parts, apart from any that's inside a longer one. A
// code without a letter has to be the whole word, or 2026-11-30 could name a matter.
fn codes_in(state: State, word: Str) -> List<Text> {
  if state.matters.has(word) { return [copy word] }
  if not word.has('-') { return [] }
  parts = word.split('-').list()
  var codes = List<Text>(), reached = 0
  for first in 0..parts.size {
    var run = "", longest: Text? = none
    for last in first..parts.size {
      run.add(parts[last])
      if state.matters.count_prefix(run) == 0 { break }
      if last >= reached and run.bytes.any(c => c.is_letter()) and state.matters.has(run) {
        longest = copy run
        reached = last + 1
      }

      run.push('-')
    }

    if longest is some(code) { codes.push(code) }
  }

  codes
}

// Returns each keyword's matters. `numbered` has the words that are also a matter's code.
fn keywords_in(state: State, words: Set<Text>, numbered: Set<Text>) -> List<List<Text>> {
  var found = List<(Text, List<Text>)>()
  for word in words {
    matters = matters_sharing(state, word, is_code: numbered.has(word)) else continue

    // A phone number is one keyword, even if it's written both with and without its hyphens.
    found.push_unique((contact_key(word), matters))
    if found.size > max_keywords_per_trace { return [] }
  }

  found.map(keyword => keyword.1)
}

// Returns none if the word is no matter's keyword, or is ignored. The matters are counted before
// they're listed, since there may be thousands.
fn matters_sharing(state: State, word: Text, is_code: Bool) -> List<Text>? {
  indexed = state.matters.count_by(it => it.keyword, word)
  adds_its_own = is_code and (indexed == 0 or not has_keyword(state, code: word, keyword: word))
  count = if adds_its_own { indexed + 1 } else { indexed }
  if not (1 <= count <= max_matters_per_keyword) { return none }
  if indexed == 0 { return [word] }

  var matters = state.matters.all_with_key(it => it.keyword, word).keys()
  if adds_its_own { matters.push(word) }
  matters
}

fn has_keyword(state: State, code: Text, keyword: Text) -> Bool {
  state.matters.all_with_key(it => it.keyword, keyword).from(code).through(code).count() > 0
}
