import unicode
import ./clock { Span }
import ./fixtures { ann_in, firm_with }
import ./journal
import ./sheet { Answer, Task }

const date = Date { year: 2027, month: 2, day: 23 }

// These are three tasks, though they differ only in their apostrophes.
table Work   | title: Str {
  one_client | "client's 'old' lease"
  several    | "clients' 'old' lease"
  unmarked   | "clients old lease"
}

type Spelling = straight | opening | closing | mixed | capitals | padded | invisible

fn Work.spelled(self, spelling: Spelling) -> TaskName {
  match spelling {
    :straight => copy @title
    :opening => @title.replace("'", "‘")
    :closing => @title.replace("'", "’")
    :mixed => @title.replace(" '", " ‘").replace("' ", "’ ")
    :capitals => unicode.upper(@title)
    :padded => @title.replace(" ", "  ")
    :invisible => @title.replace("lease", "lea\u{ad}se")
  }
}

// An earlier release may have saved a name in a spelling that's now tidied away.
type Length = Int where 1 <= it <= 9
data Piece { work: Work, spelling: Spelling, minutes: Length, is_from_earlier_release: Bool }
type Pieces = List<Piece> where it.size <= 8

fn Piece.task(self) -> Task {
  name = @work.spelled(@spelling)
  if @is_from_earlier_release { Task { matter: "M", name } } else { task_named("M", name) }
}

test "a task is billed once, for all of its fragments, however each was spelled" (
  pieces: Pieces,
  confirming: Spelling,
  late: Spelling,
) {
  var state = firm_with([("M", [])])
  lawyer = ann_in(state)
  for at, piece in pieces {
    span = Span { start: 10 * at, end: 10 * at + piece.minutes }
    journal.settle(edit state, lawyer, date, [Answer { id: "{at}", span, task: piece.task() }])
  }

  for work in Set.of(pieces.map(piece => piece.work)) {
    worked = pieces.sum(piece => if piece.work == work { Int(piece.minutes) } else { 0 })
    new = NewEntry {
      matter: "M",
      task: work.spelled(confirming),
      worked_minutes: worked,
      description: "Advice",
      activity_code: none,
    }

    expect hand_over(edit state, lawyer, date, work.name, new) succeeds
    charge = state.entries.get(work.name)?.charge
    expect charge == Charge { worked, rounding: worked.round_up(6) - worked, increment: 6 }

    // Nothing more can be billed for it, or taken from it.
    again = NewEntry { ..new, task: work.spelled(late) }
    expect hand_over(edit state, lawyer, date, "again", again) fails _
    task = task_named("M", again.task)
    extra = Answer { id: "late", span: Span { start: 100, end: 101 }, task }
    expect journal.settle(edit state, lawyer, date, [extra]) fails error.Error { status: 409, .. }
    for at, piece in pieces {
      if piece.work != work { continue }
      expect journal.withdraw(edit state, lawyer, date, "{at}") fails error.Error {
        status: 409,
        ..,
      }
    }
  }
}

// Letters, an accent that joins the one before it, and what parts words. None is an apostrophe.
type Glyph = Int where 0 <= it < 6
type Curl = Int where 0 <= it < 3
type Typed = List<(Glyph?, Curl)> where it.size <= 10

fn written(typed: Typed, is_straight: Bool) -> Text {
  (glyphs, apostrophes) = (["a", "S", "Σ", "\u{301}", " ", "-"], ["'", "‘", "’"])
  typed
    .map(((glyph, curl)) => {
      if glyph is some(at) {
        glyphs[at]
      } else {
        apostrophes[if is_straight { 0 } else { curl }]
      }
    })
    .join("")
}

fn is_accepted(description: Text, banned: Text, min_words: terms.WordCount) -> Bool {
  client = Terms { increment_minutes: 6, min_words, banned_phrases: [banned] }
  Description.of(description) is not none
    and client.problems_with(Narrative { description, activity_code: none }).is_empty()
}

test "which apostrophe is typed never decides whether a description is accepted" (
  description: Typed,
  banned: Typed,
  fewest: Curl,
) {
  expect is_accepted(written(description, false), written(banned, false), fewest + 1)
    == is_accepted(written(description, true), written(banned, true), fewest + 1)

  // Nor does it matter when the ban and the description are the same words.
  expect not is_accepted("a {written(banned, true)}a", "{written(banned, false)}a", 1)
}

test "nor does it decide whether a description is too long" {
  words = "a{each("'", "‘", "’")}s ".repeat(1_000)
  expect is_accepted(words, "misc", 1)
  expect not is_accepted("{words}a", "misc", 1)
}
