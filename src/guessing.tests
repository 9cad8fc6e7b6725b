fn history(answers: [(Text?, Int)]) -> History { History { minutes: Map.of_pairs(answers) } }

fn clue(answers: [(Text?, Int)]) -> Opinion { opinion_of_clue(history(answers)) }

fn guess(traces: [Findings]) -> List<Text> {
  found = guesses(
    traces.map(findings => opinion_of_trace(findings)),
    List.filled_by(traces.size, at => at),
  )
  found.map(each => "{each.matter else "not billable"} {each.confidence}")
}

test "a clue's votes follow the minutes that were answered for" {
  expect guess([Findings { clues: [clue([("A", 5)])] }]) == ["A 80"]
  expect guess([Findings { clues: [clue([(none, 10), ("A", 30)])] }]) == ["A 60", "not billable 20"]
}

test "a code outweighs keywords, and an answer outweighs them too" {
  keywords: List<List<Text>> = [["A", "B"], ["B"]]
  expect guess([Findings { keywords }]) == ["B 50", "A 16"]
  expect guess([Findings { keywords, codes: ["C"] }]) == ["C 80"]
  expect guess([Findings { keywords, clues: [clue([("C", 1)])] }]) == ["C 57", "B 21", "A 7"]
}

test "any number of keywords count for just as much as one, however many matters share them" {
  matters = List.filled_by(each(1..=50), i => "M{i}")
  hint = opinion_of_clue(History { beside_calls: Map.of_pairs([(some("M0"), 1)]) })
  expect guess([Findings { clues: [hint], keywords: List.filled(each(2..=20), matters) }])
    == guess([Findings { clues: [hint], keywords: [matters] }])
}

test "a keyword helps the matter that she answered with, however many come before it" {
  keywords: List<List<Text>> = [List.filled_by(24, i => "M{i}") + ["Z"]]
  expect guess([Findings { clues: [clue([("Z", 1)])], keywords }]) == ["Z 58", "M0 1", "M1 1"]
}

test "a trace with a new clue adds doubt, and one with no clue doesn't" {
  known = Findings { clues: [clue([("A", 5)])] }
  expect guess([known, Findings { clues: [clue([])] }]) == ["A 66"]
  expect guess([known, Findings {}]) == ["A 80"]
  expect guess([]).is_empty() and is_doubtful([])
}

test "beside a new clue, a guess is likely only if its own code is in one of the traces" {
  mixed = Findings { clues: [clue([("A", 5)]), clue([])] }
  expect guess([mixed]) == ["A 74"]
  expect guess([mixed, Findings { codes: ["A"] }]) == ["A 88"]
  expect guess(List.filled(5, mixed) + [Findings { codes: ["B"] }]) == ["A 74", "B 16"]
  expect guess([Findings { clues: [clue([(none, 5)]), clue([])] }]) == ["not billable 74"]
  expect guess([Findings { clues: [clue([])], codes: ["A"] }]) == ["A 80"]
}

test "a document's minutes during calls count only while she has no better ones" {
  beside = History { beside_calls: Map.of_pairs([(some("A"), 500)]) }
  on_call = History { ..beside, on_its_calls: Map.of_pairs([(some("B"), 50)]) }
  outside = History { ..on_call, minutes: Map.of_pairs([(some("C"), 1)]) }
  for (known, expected) in [(beside, "A 50"), (on_call, "B 80"), (outside, "C 80")] {
    expect guess([Findings { clues: [opinion_of_clue(known)] }]) == [expected]
  }

  // A hint helps what agrees with it, and casts doubt on what doesn't.
  expect guess([Findings { clues: [opinion_of_clue(beside)], codes: ["A"] }]) == ["A 83"]
  expect guess([Findings { clues: [opinion_of_clue(beside)], codes: ["B"] }]) == ["B 66", "A 16"]
}

test "the matters that are dropped from a long history still count against the best" {
  others = List.filled_by(60, i => (some("M{i}"), 1))
  expect guess([Findings { clues: [clue(others + [(some("A"), 20)])] }]) == ["A 20", "M0 1", "M1 1"]
}

type Minutes = Int where 1 <= it <= 100_000

fn confidence_in(matter: Text, take known: History, other_trace: History) -> Int {
  opinions =
    [known, other_trace].map(each => opinion_of_trace(Findings { clues: [opinion_of_clue(each)] }))
  guesses(opinions, [0, 1]).first_where(each => each.matter == some(matter))?.confidence else 0
}

test "an answer never lowers the confidence in its matter, and no guess is certain" (
  earlier: List<(Bool, Minutes)>,
  other: List<(Bool, Minutes)>,
  answered: Minutes,
) {
  (known, other_trace) = (two_matters(earlier), two_matters(other))
  var taught = copy known
  taught.add(history([("A", answered)]), 1)
  expect confidence_in("A", known, other_trace) <= confidence_in("A", taught, other_trace) < 100
}

fn two_matters(answers: [(Bool, Minutes)]) -> History {
  History {
    minutes: Map.of(
      answers,
      ((is_a, minutes)) => (some(Text(if is_a { "A" } else { "B" })), Int(minutes)),
    ),
  }
}
