// Turns what's known about a stretch's traces into likely matters.
//
// Each thing that's known casts votes, which it shares among the matters that it points to. A
// matter's confidence is its share of all the votes, and some of those are always cast for doubt.
import json { Json }
import ./learning { History }

const votes_of_a_clue = 4_000    // a document or a contact that she has answered for
const votes_of_a_code = 4_000    // a matter's code, written in the trace
const votes_of_keywords = 2_000  // all the keywords in a trace together
const votes_of_hints = 1_000     // all of a stretch's documents that were only open beside calls
const votes_of_doubt = 1_000

// So one clue or code is enough to pass this, unless something disagrees. One trace's keywords
// aren't, and nor are a stretch's hints.
const likely_percent = 75

const max_guesses = 3

// A colleague may be on hundreds of matters, and each would be added up again for every stretch. So
// an opinion keeps only the votes that these limits allow, and the rest count as doubt.
const max_matters_in_full = 5       // Its best matters keep all of their votes.
const max_matters_by_keywords = 20  // Its keywords' best keep at least the keywords' votes.

// What the firm and the lawyer know about one trace.
pub data Findings {
  clues: List<Opinion> = [],
  codes: List<Text> = [],
  keywords: List<List<Text>> = [],  // for each one found, the matters that have it
}

// `cast` also counts the votes for doubt.
type Tally { cast: Int = 0, votes: Map<Text?, Int> = Map() }

// What one clue or one trace says. Hints are counted apart, so that no number of them is enough.
pub type Opinion {
  tally: Tally = Tally {},
  hints: Tally = Tally {},
  has_new_clue: Bool = false,
  codes: Set<Text> = Set(),
}

// Only her best evidence about a clue counts. One that she has never answered for casts no votes.
pub fn opinion_of_clue(history: History) -> Opinion {
  var opinion = Opinion { has_new_clue: history.is_empty() }
  if not history.minutes.is_empty() {
    opinion.tally.share(votes_of_a_clue, history.minutes)
  } else if not history.on_its_calls.is_empty() {
    opinion.tally.share(votes_of_a_clue, history.on_its_calls)
  } else {
    opinion.hints.share(votes_of_hints, history.beside_calls)
  }

  opinion.trim(by_keywords: Tally {})
  opinion
}

pub fn opinion_of_trace(findings: Findings) -> Opinion {
  var opinion = Opinion { codes: Set.of(findings.codes) }
  for clue in findings.clues { opinion.add(clue) }

  // Keywords count only in a trace that has no code.
  by_keywords = if findings.codes.is_empty() {
    tally_of_keywords(findings.keywords, opinion.tally.votes.keys())
  } else {
    Tally {}
  }

  opinion.tally.share(votes_of_a_code, evenly(findings.codes))
  opinion.tally.add(by_keywords)

  // A call from a stranger casts doubt on the document that was open at the time.
  if opinion.tally.cast == 0 and opinion.has_new_clue { opinion.tally.cast = votes_of_doubt }
  opinion.trim(by_keywords)
  opinion
}

// Keywords may point to 1,000 matters, so this leaves out all but the best, and those that the
// trace's clues already point to.
fn tally_of_keywords(keywords: [List<Text>], of_clues: [Text?]) -> Tally {
  shares = shares_of(keywords)
  var kept = Map.of_pairs(best(shares.votes, max_matters_by_keywords)), tally = Tally {}
  for matter in of_clues {
    if shares.votes.get(matter) is some(share) { kept[matter] = share }
  }

  tally.add_scaled(votes_of_keywords, Tally { cast: shares.cast, votes: kept })
  tally
}

// Gives each keyword the same share, which its matters split. The parts are tiny and rounded up, so
// that thirds still add up to a whole vote.
fn shares_of(keywords: [List<Text>]) -> Tally {
  parts = 1_000_000_000
  var shares = Tally { cast: keywords.size * parts }
  for matters in keywords {
    for matter in matters {
      shares.votes.get_or_insert(matter, 0) += parts.ceil_div(matters.size)
    }
  }

  shares
}

fn Opinion.add(edit self, other: Opinion) {
  @tally.add(other.tally)
  @hints.add(other.hints)
  if other.has_new_clue { @has_new_clue = true }
  @codes.add_all(other.codes)
}

fn Tally.add(edit self, other: Tally) {
  @cast += other.cast
  for matter, count in other.votes { @votes.get_or_insert(matter, 0) += count }
}

// `by_keywords` is the part of the tally that keywords cast.
fn Opinion.trim(edit self, by_keywords: Tally) {
  var kept = Map.of_pairs(best(by_keywords.votes, max_matters_by_keywords))
  for (matter, count) in best(@tally.votes, max_matters_in_full) { kept[matter] = count }
  @tally.votes = kept
  @hints.votes = Map.of_pairs(best(@hints.votes, max_matters_in_full))
}

// Ties go by code, so that the order doesn't depend on which answer came first.
fn best(votes: Map<Text?, Int>, limit: Size) -> List<(Text?, Int)> {
  var ranked = List<(Text?, Int)>()
  for matter, count in votes {
    at = ranked.partition_point(other => {
      other.1 > count or (other.1 == count and (other.0 else "") < (matter else ""))
    })

    if at >= limit { continue }
    ranked.insert(at, (matter, count))
    ranked.truncate(limit)
  }

  ranked
}

fn evenly(matters: [Text]) -> Map<Text?, Int> { Map.of(matters, matter => (some(matter), 1)) }

fn Tally.share(edit self, votes: Int, weights: Map<Text?, Int>) {
  @add_scaled(votes, Tally { cast: weights.values().sum(), votes: weights })
}

// Casts that many votes, in the other tally's proportions, unless it's empty.
fn Tally.add_scaled(edit self, votes: Int, other: Tally) {
  if other.votes.is_empty() { return }
  @cast += votes
  for matter, count in other.votes {
    @votes.get_or_insert(matter, 0) += votes * count / other.cast
  }
}

// A guess without a matter is that the time isn't billable. `confidence` is a percentage.
pub data Guess { matter: Text?, confidence: Int }
pub Guess is Json { writes_null = true }

// The guess for a pause that has no evidence.
pub const pause_guess = Guess { matter: none, confidence: 80 }

// Returns the best guesses, best first, for a stretch whose subjects are at these positions.
pub fn guesses(opinions: [Opinion], positions: [Size]) -> List<Guess> {
  var all = Opinion { tally: Tally { cast: votes_of_doubt } }
  for at in positions { all.add(opinions[at]) }
  all.tally.add_scaled(votes_of_hints, all.hints)
  best(all.tally.votes, max_guesses).map(((matter, count)) => {
    Guess { matter, confidence: min(100 * count / all.tally.cast, all.ceiling_for(matter)) }
  })
}

// Beside a new document or contact, the known ones may be on everything, as her own address is. So
// only a code can make that stretch likely.
fn Opinion.ceiling_for(self, matter: Text?) -> Int {
  is_named = matter is some(code) and @codes.has(code)
  if @has_new_clue and not is_named { likely_percent - 1 } else { 100 }
}

pub fn is_doubtful(guesses: [Guess]) -> Bool {
  guesses.all(guess => guess.confidence < likely_percent)
}
