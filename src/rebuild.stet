// Puts together a lawyer's day from what's saved: its stretches, and guesses for the open ones.
import unicode
import ./access { Lawyer }
import ./clock { Day }
import ./evidence { Clue, Trace }
import ./guessing { Findings, Guess, Opinion }
import ./state { is_word_char, State }
import ./stretches { Stretch }

// A stretch's `traces` are positions in `trace_ids` and `traces`.
pub type Rebuilt {
  pub readonly trace_ids: List<Text>,
  pub readonly traces: List<Trace>,
  pub readonly stretches: List<Stretch>,
  opinions: List<Opinion>,
}

pub fn Rebuilt.new(state: State, lawyer: Lawyer, day: Day) -> Rebuilt {
  var by_id = lawyer.traces(state, day.date).entry_list()
  by_id.sort_by(entry => entry.value.span.start)
  traces = by_id.map(entry => entry.value)
  all = stretches.cut(day, traces, lawyer.sheet(state, day.date).answers)

  // A clue is often in many traces, and its history may be long.
  var known = Map<Clue, Opinion>(), opinions = List<Opinion>()
  for trace in traces {
    clues = trace.clues().map(clue => {
      known.get_or_insert_by(clue, () => guessing.opinion_of_clue(lawyer.history(state, clue)))
    })

    opinions.push(guessing.opinion_of_trace(look_up(state, trace, clues)))
  }

  Rebuilt {
    trace_ids: by_id.map(entry => entry.key),
    opinions,
    traces,
    stretches: stretches.working_hours(all),
  }
}

pub fn Rebuilt.guesses(self, stretch: Stretch) -> List<Guess> {
  if stretch.answer is not none { return [] }
  if stretch.traces.is_empty() and stretch.pause_minutes > 0 { return [guessing.pause_guess] }
  guessing.guesses(@opinions, stretch.subjects)
}

// A keyword that more matters share than this says too little about any of them.
const max_matters_per_keyword = 50

fn look_up(state: State, trace: Trace, take clues: List<Opinion>) -> Findings {
  // A phone number is one word, or its last four digits could be taken for a matter's code.
  contacts = trace.contacts.map(contact => evidence.contact_key(contact))
  text = "{unicode.name_key("{trace.title} {trace.document else ""}")} {contacts.join(" ")}"
  var codes = Set<Text>(), numbered = Set<Text>(), words = Set<Text>()
  for word in unicode.split_where(text, c => not is_word_char(c)) {
    if word.is_empty() or not words.add(word) { continue }
    for code in codes_in(state, word.upper_ascii()) {
      // Digits alone may as well be a date, a time or a phone number, so they're only a keyword.
      _ = if code.bytes.all(c => c.is_digit()) { numbered.add(code) } else { codes.add(code) }
    }
  }

  // "acme-lease" has the keyword "acme".
  for word in words.keys() {
    for part in word.split('-') { _ = words.add(part) }
  }

  Findings { clues, codes: codes.keys(), keywords: keywords_in(state, words, numbered) }
}

// Returns each keyword's matters. `numbered` has the words that are also a matter's code.
fn keywords_in(state: State, words: Set<Text>, numbered: Set<Text>) -> List<List<Text>> {
  var found = List<(Text, List<Text>)>()
  for word in words {
    if state.matters.count_by(it => it.keyword, word) > max_matters_per_keyword { continue }
    var matters = state.matters.all_with_key(it => it.keyword, word).keys()
    if numbered.has(word) { matters.push_unique(word) }
    if not (1 <= matters.size <= max_matters_per_keyword) { continue }

    // A phone number is one keyword, even if it's written both with and without its hyphens.
    found.push_unique((evidence.contact_key(word), matters))
    if found.size > guessing.max_keywords { return [] }
  }

  found.map(keyword => keyword.1)
}

// Returns the codes among a word's hyphenated parts, apart from any that's inside a longer one. A
// code without a letter has to be the whole word, or 2026-11-30 could name a matter.
fn codes_in(state: State, word: Str) -> List<Text> {
  if state.matters.has(word) { return [copy word] }
  if not word.has('-') { return [] }
  parts = word.split('-').list()
  var codes = List<Text>(), reached = 0
  for first in 0..parts.size {
    var run = "", longest: Text? = none
    for last in first..parts.size {
      run.add(parts[last])
      if state.matters.count_prefix(run) == 0 { break }
      if last >= reached and run.bytes.any(c => c.is_letter()) and state.matters.has(run) {
        longest = copy run
        reached = last + 1
      }

      run.push('-')
    }

    if longest is some(code) { codes.push(code) }
  }

  codes
}
