// Turns what's known about a stretch's traces into likely matters.
//
// Each thing that's known casts votes, which it shares among the matters that it points to. A
// matter's confidence is its share of all the votes, and some of those are always cast for doubt.
import json { Json }
import ./learning { History }

const votes_of_a_clue = 4_000    // a document or a contact that she has answered for
const votes_of_a_code = 4_000    // a matter's code, written in the trace
const votes_of_keywords = 2_000  // all the keywords in a trace together
const votes_of_doubt = 1_000

// So one clue or code is enough to pass this, unless something disagrees. One trace's keywords
// aren't.
const likely_percent = 75

const max_guesses = 3

// Votes for any but a clue's or a trace's best few matters are dropped, and so count as doubt. A
// colleague may be on hundreds, and each would be added up again for every stretch.
const max_matters_per_opinion = 5

// What the firm and the lawyer know about one trace.
pub data Findings {
  clues: List<Opinion> = [],
  codes: List<Text> = [],
  keywords: List<List<Text>> = [],  // for each one found, the matters that have it
}

// What one clue or one trace says. `cast` also counts the votes for doubt.
pub type Opinion {
  cast: Int = 0,
  votes: Map<Text?, Int> = Map(),
  has_new_clue: Bool = false,
  codes: Set<Text> = Set(),
}

// A clue that she has never answered for casts no votes.
pub fn opinion_of_clue(history: History) -> Opinion {
  var opinion = Opinion { has_new_clue: history.is_empty() }
  opinion.share(votes_of_a_clue, history.minutes)
  opinion.keep_best()
  opinion
}

pub fn opinion_of_trace(findings: Findings) -> Opinion {
  var opinion = Opinion { codes: Set.of(findings.codes) }
  for clue in findings.clues { opinion.add(clue) }
  if not findings.codes.is_empty() {
    opinion.share(votes_of_a_code, evenly(findings.codes))
  } else {
    for matters in findings.keywords {
      opinion.share(votes_of_keywords / findings.keywords.size, evenly(matters))
    }
  }

  // A call from a stranger casts doubt on the document that was open at the time.
  if opinion.cast == 0 and not findings.clues.is_empty() { opinion.cast = votes_of_doubt }
  opinion.keep_best()
  opinion
}

fn Opinion.add(edit self, other: Opinion) {
  @cast += other.cast
  for matter, count in other.votes { @votes.get_or_insert(matter, 0) += count }
  if other.has_new_clue { @has_new_clue = true }
  @codes.add_all(other.codes)
}

fn Opinion.keep_best(edit self) { @votes = Map.of_pairs(best(@votes, max_matters_per_opinion)) }

// Ties go by code, so that the order doesn't depend on which answer came first.
fn best(votes: Map<Text?, Int>, limit: Size) -> List<(Text?, Int)> {
  ranked = votes.entry_list().sorted_by(entry => (-entry.value, entry.key else ""))
  ranked.first_items(limit).map(entry => (entry.key, entry.value))
}

fn evenly(matters: [Text]) -> Map<Text?, Int> { Map.of(matters, matter => (some(matter), 1)) }

fn Opinion.share(edit self, votes: Int, weights: Map<Text?, Int>) {
  if weights.is_empty() { return }
  whole = weights.values().sum()
  @cast += votes
  for matter, weight in weights { @votes.get_or_insert(matter, 0) += votes * weight / whole }
}

// A guess without a matter is that the time isn't billable. `confidence` is a percentage.
pub data Guess { matter: Text?, confidence: Int }
pub Guess is Json { writes_null = true }

// Returns the best guesses, best first, for a stretch whose subjects are at these positions.
pub fn guesses(opinions: [Opinion], positions: [Size]) -> List<Guess> {
  var all = Opinion { cast: votes_of_doubt }
  for at in positions { all.add(opinions[at]) }
  best(all.votes, max_guesses).map(((matter, count)) => {
    Guess { matter, confidence: min(100 * count / all.cast, all.ceiling_for(matter)) }
  })
}

// Beside a new document or contact, the known ones may be on everything, as her own address is. So
// only a code can make that stretch likely.
fn Opinion.ceiling_for(self, matter: Text?) -> Int {
  is_named = matter is some(code) and @codes.has(code)
  if @has_new_clue and not is_named { likely_percent - 1 } else { 100 }
}

pub fn is_doubtful(guesses: [Guess]) -> Bool {
  guesses.all(guess => guess.confidence < likely_percent)
}
