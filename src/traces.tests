// The same work gives the same day, however an export writes it down.
import time
import tzdata
import unicode
import ./characters { in_category }
import ./clock { Span }
import ./fixtures { ann_in, firm_with }
import ./guessing { Guess }
import ./rebuild { Rebuilt }
import ./sheet { Answer, Task }

const monday = time.Date { year: 2027, month: 2, day: 22 }
const tuesday = time.Date { year: 2027, month: 2, day: 23 }

// There's one of these for each way that a trace can vote.
type Work = keyword | code | known_document | known_contacts | stranger

fn Work.logged(self, date: WorkDate, first: Int, end: Int) -> NewTrace {
  midnight = date.start_of_day()
  blank = NewTrace {
    kind: :call,
    start: midnight + 1m * first,
    end: midnight + 1m * end,
    document: none,
  }

  match self {
    :keyword => NewTrace { ..blank, kind: :document, document: "lease.docx" }
    :code => NewTrace { ..blank, kind: :calendar, title: "BIRCH-1 hearing" }
    :known_document => NewTrace { ..blank, kind: :document, document: "résumé.docx" }
    :known_contacts => NewTrace { ..blank, contacts: ["dana@example.com", "12125550142"] }
    :stranger => NewTrace { ..blank, contacts: ["erik@example.com"] }
  }
}

// Submits these traces of a lawyer's Tuesday, and returns its stretches and their guesses. She has
// answered for Monday, when she worked on the known document and spoke to the known contacts.
fn day_from(submitted: NewTraces) -> List<(Span, List<Guess>)> {
  var state = firm_with([
    ("ACME-1", ["lease"]),
    ("BIRCH-1", []),
    ("0142", ["555"]),
    ("0143", ["1-646-555-0142"]),
  ])
  lawyer = ann_in(state)

  known = [Work.known_document.logged(monday, 0, 10), Work.known_contacts.logged(monday, 0, 10)]
  _ = add_submitted(edit state, lawyer, copy known[..])
  task = Task { matter: "ACME-1", name: "" }
  answer = Answer { id: "1", span: Span { start: 0, end: 10 }, task }
  journal.settle(edit state, lawyer, monday, [answer])

  _ = add_submitted(edit state, lawyer, submitted)
  rebuilt = Rebuilt(state, lawyer, Day(lawyer.zones, tuesday))
  rebuilt.stretches.map(stretch => (stretch.span, rebuilt.guesses(stretch)))
}

// Few minutes, so that sittings often overlap and touch.
type Start = Int where 0 <= it < 12
type Length = Int where 1 <= it <= 6

// An editor may log a sitting at its end, or at each save, and then from the last save or the
// start.
type Logging = once | since_last_save | since_start
data Sitting { work: Work, start: Start, length: Length, logging: Logging }
type Sittings = List<Sitting> where it.size <= 6

fn Sitting.whole(self) -> NewTrace { @work.logged(tuesday, @start, @start + @length) }

fn Sitting.pieces(self) -> List<NewTrace> {
  match @logging {
    :once => [@whole()]
    :since_last_save =>
      List.filled_by(@length, i => @work.logged(tuesday, @start + i, @start + i + 1))
    :since_start => List.filled_by(@length, i => @work.logged(tuesday, @start, @start + i + 1))
  }
}

test "a day's stretches and guesses don't depend on how many traces each sitting left" (
  sittings: Sittings,
) {
  expect day_from(sittings.flat_map(sitting => sitting.pieces()))
    == day_from(sittings.map(sitting => sitting.whole()))
}

type Spelling = plain | capitals | padded | loose_accents | reordered | repeated | hyphenated

fn respelled(take new: NewTrace, spelling: Spelling) -> NewTrace {
  var contacts = new.contacts.map(contact => spell(contact, spelling))
  if spelling == :reordered { contacts.reverse() }
  if spelling == :repeated { contacts.extend(new.contacts) }
  NewTrace { ..new, document: new.document.map(name => spell(name, spelling)), contacts }
}

fn spell(name: Str, spelling: Spelling) -> Reference {
  match spelling {
    :plain | :reordered | :repeated => copy name
    :capitals => unicode.upper(name)
    :padded => " {name}\n"
    :loose_accents => unicode.nfd(name)
    :hyphenated => name.replace("12125550142", "+1-212-555-0142")
  }
}

type Spelled = List<(Sitting, Spelling)> where it.size <= 6

test "a day's stretches and guesses don't depend on how its documents and contacts are spelled" (
  sittings: Spelled,
) {
  plain = sittings.map(((sitting, _)) => sitting.whole())
  other = sittings.map(((sitting, spelling)) => respelled(sitting.whole(), spelling))
  expect day_from(other) == day_from(plain)

  // Two exports may each have the same work.
  expect day_from(other + plain) == day_from(plain)
}

fn guesses_for_call(number: Reference) -> Text {
  [(_, guesses)] = day_from([
    NewTrace { ..Work.stranger.logged(tuesday, 0, 10), contacts: [number] },
  ]) else panic("a call is one stretch")
  guesses.map(guess => "{guess.matter else "not billable"} {guess.confidence}").join(", ")
}

test "a phone number's guesses depend on its digits alone" {
  // She has answered for the first, the second is a keyword, and the third is a stranger's.
  (area, expected) = each(("212", "ACME-1 80"), ("646", "0143 66"), ("917", ""))

  expect guesses_for_call("1{area}5550142") == expected
  for c in "./()−．\u{ff0f}（）＋".char_list()
      + in_category("Zs")
      + in_category("Pd")
      + in_category("Cf") {
    expect guesses_for_call("{c}+1{c}{area}{c}555{c}0142{c}") == expected
  }

  // Each script's digits come in a run from 0 to 9.
  for digits in in_category("Nd").chunks(10) {
    written = "1{area}5550142".bytes.map(digit => "{digits[digit - '0']}").join("")
    expect guesses_for_call(written) == expected
  }
}

// The farthest apart, two that are a day apart, an odd offset, and some whose clocks change on
// 2026-03-08. Havana's skip midnight.
const places: List<Text> = [
  "Etc/GMT+12", "Pacific/Kiritimati", "Pacific/Honolulu", "Asia/Kathmandu", "America/Havana",
  "America/Los_Angeles", "America/New_York",
]

type Place = Int where 0 <= it < 7
type Few = Int where 0 <= it <= 2

fn march(day: Int) -> WorkDate { time.Date { year: 2026, month: 3, day } }

// Returns whether this entry suggests a matter, and whether answering for all of it teaches one.
fn effects_of(home: Text, away: Text, from: WorkDate, start: Moment, end: Moment) -> (Bool, Bool) {
  var state = firm_with([("M1", [])], home)
  state.moves.put(("ann", from), away)
  lawyer = ann_in(state)
  entry = NewTrace { kind: :calendar, start, end, title: "M1", document: none, contacts: ["Fay"] }
  _ = add_submitted(edit state, lawyer, [entry])
  expect add_submitted(edit state, lawyer, [entry]).added == 0

  var suggests = false
  for (date, span) in clock.split_by_day(lawyer.zones, start, end) {
    rebuilt = Rebuilt(state, lawyer, Day(lawyer.zones, date))
    expect rebuilt.stretches.map(stretch => stretch.span) == [span]
    if not rebuilt.guesses(rebuilt.stretches[0]).is_empty() { suggests = true }
    task = Task { matter: "M1", name: "" }
    journal.settle(edit state, lawyer, date, [Answer { id: "{date}", span, task }])
  }

  (suggests, state.histories.size() > 0)
}

test "whole days in her new zone suggest and teach nothing, wherever she has come from" (
  home: Place,
  away: Place,
  early: Few,
  later: Few,
  extra_days: Few,
  lacks_a_minute: Bool,
) {
  zone = tzdata.load(places[away]) else panic("no such zone")
  (from, first) = (march(8 - early), 8 - early + later)
  start = zone.start_of_day(march(first))
  end = zone.start_of_day(march(first + 1 + extra_days)) - if lacks_a_minute { 1m } else { 0m }
  expect effects_of(places[home], places[away], from, start, end) == (false, false)

  // A morning isn't all-day, though it begins at midnight.
  expect effects_of(places[home], places[away], from, start, start + 12h) == (true, true)
}
