// The same work gives the same day, however an export writes it down.
import time
import unicode
import server/saved_state
import ./characters { in_category }
import ./clock { Span }
import ./guessing { Guess }
import ./rebuild { Rebuilt }
import ./sheet { Answer, Task }
import ./state { Matter, Person }

const monday = time.Date { year: 2027, month: 2, day: 22 }
const tuesday = time.Date { year: 2027, month: 2, day: 23 }

// There's one of these for each way that a trace can vote.
type Work = keyword | code | known_document | known_contacts | stranger

fn Work.logged(self, date: WorkDate, first: Int, end: Int) -> NewTrace {
  midnight = date.start_of_day()
  blank = NewTrace {
    kind: :call,
    start: midnight + 1m * first,
    end: midnight + 1m * end,
    document: none,
  }

  match self {
    :keyword => NewTrace { ..blank, kind: :document, document: "lease.docx" }
    :code => NewTrace { ..blank, kind: :calendar, title: "BIRCH-1 hearing" }
    :known_document => NewTrace { ..blank, kind: :document, document: "résumé.docx" }
    :known_contacts => NewTrace { ..blank, contacts: ["dana@example.com", "12125550142"] }
    :stranger => NewTrace { ..blank, contacts: ["erik@example.com"] }
  }
}

// Submits these traces of a lawyer's Tuesday, and returns its stretches and their guesses. She has
// answered for Monday, when she worked on the known document and spoke to the known contacts.
fn day_from(batch: Batch) -> List<(Span, List<Guess>)> {
  var state = State {}
  state.people.put("ann", Person { name: "ann", role: :lawyer })
  state.time_zones.put("ann", "UTC")
  state.matters.put("ACME-1", Matter { client: "ACME", name: "Lease", keywords: ["lease"] })
  state.matters.put("BIRCH-1", Matter { client: "BIRCH", name: "Merger", keywords: [] })
  state.matters.put("0142", Matter { client: "BIRCH", name: "Claim", keywords: ["555"] })
  state.matters.put("0143", Matter { client: "BIRCH", name: "Will", keywords: ["1-646-555-0142"] })
  lawyer = access.writer_for(state, saved_state.fake_tx("ann", Moment.epoch()))

  known = [Work.known_document.logged(monday, 0, 10), Work.known_contacts.logged(monday, 0, 10)]
  _ = add_batch(edit state, lawyer, copy known[..])
  task = Task { matter: "ACME-1", name: "" }
  answer = Answer { id: "1", span: Span { start: 0, end: 10 }, task }
  journal.settle(edit state, lawyer, monday, [answer])

  _ = add_batch(edit state, lawyer, batch)
  rebuilt = Rebuilt(state, lawyer, Day(lawyer.zones, tuesday))
  rebuilt.stretches.map(stretch => (stretch.span, rebuilt.guesses(stretch)))
}

// Few minutes, so that sittings often overlap and touch.
type Start = Int where 0 <= it < 12
type Length = Int where 1 <= it <= 6

// An editor may log a sitting at its end, or at each save, and then from the last save or the
// start.
type Logging = once | since_last_save | since_start
data Sitting { work: Work, start: Start, length: Length, logging: Logging }
type Sittings = List<Sitting> where it.size <= 6

fn Sitting.whole(self) -> NewTrace { @work.logged(tuesday, @start, @start + @length) }

fn Sitting.pieces(self) -> List<NewTrace> {
  match @logging {
    :once => [@whole()]
    :since_last_save =>
      List.filled_by(@length, i => @work.logged(tuesday, @start + i, @start + i + 1))
    :since_start => List.filled_by(@length, i => @work.logged(tuesday, @start, @start + i + 1))
  }
}

test "a day's stretches and guesses don't depend on how many traces each sitting left" (
  sittings: Sittings,
) {
  expect day_from(sittings.flat_map(sitting => sitting.pieces()))
    == day_from(sittings.map(sitting => sitting.whole()))
}

type Spelling = plain | capitals | padded | loose_accents | reordered | repeated | hyphenated

fn respelled(take new: NewTrace, spelling: Spelling) -> NewTrace {
  var contacts = new.contacts.map(contact => spell(contact, spelling))
  if spelling == :reordered { contacts.reverse() }
  if spelling == :repeated { contacts.extend(new.contacts) }
  NewTrace { ..new, document: new.document.map(name => spell(name, spelling)), contacts }
}

fn spell(name: Str, spelling: Spelling) -> Reference {
  match spelling {
    :plain | :reordered | :repeated => copy name
    :capitals => unicode.upper(name)
    :padded => " {name}\n"
    :loose_accents => unicode.nfd(name)
    :hyphenated => name.replace("12125550142", "+1-212-555-0142")
  }
}

type Spelled = List<(Sitting, Spelling)> where it.size <= 6

test "a day's stretches and guesses don't depend on how its documents and contacts are spelled" (
  sittings: Spelled,
) {
  plain = sittings.map(((sitting, _)) => sitting.whole())
  other = sittings.map(((sitting, spelling)) => respelled(sitting.whole(), spelling))
  expect day_from(other) == day_from(plain)

  // Two exports may each have the same work.
  expect day_from(other + plain) == day_from(plain)
}

fn guesses_for_call(number: Reference) -> Text {
  [(_, guesses)] = day_from([
    NewTrace { ..Work.stranger.logged(tuesday, 0, 10), contacts: [number] },
  ]) else panic("a call is one stretch")
  guesses.map(guess => "{guess.matter else "not billable"} {guess.confidence}").join(", ")
}

test "a phone number's guesses depend on its digits alone" {
  // She has answered for the first, the second is a keyword, and the third is a stranger's.
  (area, expected) = each(("212", "ACME-1 80"), ("646", "0143 66"), ("917", ""))

  expect guesses_for_call("1{area}5550142") == expected
  for c in "./()−．\u{ff0f}（）＋".char_list()
      + in_category("Zs")
      + in_category("Pd")
      + in_category("Cf") {
    expect guesses_for_call("{c}+1{c}{area}{c}555{c}0142{c}") == expected
  }

  // Each script's digits come in a run from 0 to 9.
  for digits in in_category("Nd").chunks(10) {
    written = "1{area}5550142".bytes.map(digit => "{digits[digit - '0']}").join("")
    expect guesses_for_call(written) == expected
  }
}
