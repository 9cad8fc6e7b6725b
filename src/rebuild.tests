// What a day's guesses may be, whatever its traces and answers are.
import error
import time { Date }
import ./clock { Span }
import ./evidence { Kind }
import ./fixtures { ann_in, firm_with }
import ./journal
import ./sheet { Answer, Task }
import ./state { Keywords }

const date = Date { year: 2027, month: 2, day: 23 }

// Few minutes, names and matters, so that they often meet.
type Few = Int where 0 <= it <= 2
type Start = Int where 0 <= it < 8
type Length = Int where 1 <= it <= 8
type Guests = List<Few> where it.size <= 2

table Heading | title: Str {
  blank       | ""
  other_words | "notes"
  keyword     | "lease"
  code        | "M1"
  other_code  | "M2"
}

data Logged {
  kind: Kind,
  start: Start,
  length: Length,
  document: Few?,
  guests: Guests,
  heading: Heading,
}

data Said { start: Start, extra: Few, matter: Few }
type Log = List<Logged> where it.size <= 6
type Sayings = List<Said> where it.size <= 4

fn Logged.to_trace(self) -> Trace {
  Trace {
    kind: @kind,
    span: Span { start: @start, end: @start + @length },
    title: @heading.title,
    document: @document.map(number => "file {number}"),
    contacts: @guests.map(number => "guest {number}"),
  }
}

fn Said.to_answer(self, id: Str) -> Answer {
  task: Task? = if @matter == 2 { none } else { Task { matter: "M{@matter + 1}", name: "" } }
  Answer { id, span: Span { start: @start, end: @start + 1 + @extra }, task }
}

fn new_firm() -> State { firm_with([("M1", ["lease"]), ("M2", [])]) }

fn submit(edit state: State, lawyer: Lawyer, id: Str, logged: Logged) {
  journal.add_traces(edit state, lawyer, date, Map.of_pairs([(copy id, logged.to_trace())]))
}

// Submits the traces, and then gives each answer whose time is still free.
fn day_of(log: [Logged], sayings: [Said]) -> Rebuilt {
  var state = new_firm()
  lawyer = ann_in(state)
  for at, logged in log { submit(edit state, lawyer, "{at}", logged) }
  for at, said in sayings {
    journal.settle(edit state, lawyer, date, [
      said.to_answer("{at}"),
    ]) catch error.Error { status: 409, .. } {}
  }

  Rebuilt(state, lawyer, Day(lawyer.zones, date))
}

fn names_in(trace: Trace) -> List<Text> {
  var names: List<Text> = trace.contacts.map(contact => copy contact[..])
  if trace.document is some(document) { names.push(document) }
  names
}

// Returns the matters that she has answered with while a trace had this document or contact. A
// pause doesn't count.
fn Rebuilt.answers_for(self, name: Text) -> List<Text?> {
  @stretches
    .filter(stretch => @traces.any(it => it.span.overlaps(stretch.span) and names_in(it).has(name)))
    .filter_map(stretch => stretch.answer)
    .map(answer => answer.task?.matter)
}

test "a stretch with a name that she hasn't answered for is only likely by its code" (
  log: Log,
  sayings: Sayings,
) {
  day = day_of(log, sayings)
  for stretch in day.stretches.filter(each => each.answer is none) {
    traces = stretch.traces.map(at => day.traces[at])
    names = traces.flat_map(trace => names_in(trace))
    guesses = day.guesses(stretch)
    if names.all(name => not day.answers_for(name).is_empty()) { continue }
    for guess in guesses {
      expect guess.confidence < 75 or traces.any(trace => some(trace.title) == guess.matter)
    }

    // What she did teach is still shown.
    if names.any(name => not day.answers_for(name).is_empty()) { expect not guesses.is_empty() }
  }
}

fn Rebuilt.outline(self) -> List<(Span, List<Guess>)> {
  @stretches.map(stretch => (stretch.span, @guesses(stretch)))
}

test "her guesses are the same when a trace's minutes are logged again" (
  log: Log,
  sayings: Sayings,
) {
  saves =
    log.flat_map(logged => List.filled_by(logged.length, i => Logged { ..logged, length: i + 1 }))
  expect day_of(saves, sayings).outline() == day_of(log, sayings).outline()
}

test "her guesses depend on what she has now, and not on what came first or has gone" (
  log: Log,
  sayings: Sayings,
  deleted: Log,
  withdrawn: Said,
) {
  day = day_of(log, sayings)
  var state = new_firm()
  lawyer = ann_in(state)
  journal.settle(edit state, lawyer, date, [withdrawn.to_answer("withdrawn")])
  for at, logged in deleted { submit(edit state, lawyer, "deleted {at}", logged) }
  journal.withdraw(edit state, lawyer, date, "withdrawn")
  for answer in day.stretches.filter_map(stretch => stretch.answer).reversed() {
    journal.settle(edit state, lawyer, date, [answer])
  }

  for at, logged in log.reversed() { submit(edit state, lawyer, "{at}", logged) }
  for at in 0..deleted.size {
    journal.remove_trace(edit state, lawyer, date, "deleted {at}")
  }

  expect Rebuilt(state, lawyer, Day(lawyer.zones, date)).outline() == day.outline()
}

// A document that's open all morning, beside the calls that she answers for.
data Opened { document: Few, is_invitation: Bool, is_titled: Bool }
type Openings = List<Opened> where 1 <= it.size <= 5

fn Opened.logged(self) -> Logged {
  Logged {
    kind: if @is_invitation { :calendar } else { :document },
    start: 0,
    length: 8,
    document: @document,
    guests: [],
    heading: if @is_titled { :other_words } else { :blank },
  }
}

// The matter that she answers with for each minute of a call.
type Calls = List<Few> where 1 <= it.size <= 5

test "calls alone never make the documents that were open likely, or weigh on her own answer" (
  openings: Openings,
  calls: Calls,
  own: Few,
) {
  call = Logged {
    kind: :call,
    start: 2,
    length: calls.size,
    document: none,
    guests: [0],
    heading: :blank,
  }

  log = openings.map(opened => opened.logged()) + [call]
  sayings = List.filled_by(calls.size, i => Said { start: 2 + i, extra: 0, matter: calls[i] })
  (_, weak) = day_of(log, sayings).outline()[0]
  expect not weak.is_empty() and guessing.is_doubtful(weak)

  // Once she has answered for a minute outside the calls, it's as if they had never been.
  outside = Said { start: 1, extra: 0, matter: own }
  (_, firm) = day_of(log, sayings + [outside]).outline()[0]
  expect firm == day_of(log[..openings.size], [outside]).outline()[0].1
  expect firm.size == 1 and not guessing.is_doubtful(firm)
}

// Returns the guesses for a stretch of calls with these titles, in a firm with these matters.
fn guesses_among(matters: [(Text, Keywords)], titles: [Text]) -> List<Guess> {
  var state = firm_with(matters)
  lawyer = ann_in(state)
  span = Span { start: 0, end: 1 }
  for title in titles {
    call = Trace { kind: :call, span, title, document: none, contacts: [] }
    lawyer.save_trace(edit state, date, title, call)
  }

  Rebuilt(state, lawyer, Day(lawyer.zones, date)).outline()[0].1
}

table Term | written: Str {
  year     | "2026"
  hour     | "12"
  padded   | "010"
  keyword  | "lease"
  code     | "M1"
}

type Break = Int where 0 <= it < 6
type Terms = List<Term> where it.size <= 3
type Phrase = List<(Term, Break)> where it.size <= 6

test "a number counts just as a keyword of its matter would, and is never enough by itself" (
  phrase: Phrase,
  of_numbered: Terms,
  of_other: Terms,
) {
  breaks = [" ", "_", ":", ".", "/", ") "]
  title = phrase.map(((term, at)) => "{term.written}{breaks[at]}").join("")
  own: Keywords = of_numbered.map(term => copy term.written)
  other: (Text, Keywords) = ("M1", of_other.map(term => copy term.written))

  // In the twin firm, each number is a keyword, and its matter's code is never written.
  var numbered: List<(Text, Keywords)> = [other], twin: List<(Text, Keywords)> = [other]
  for number in ["2026", "12", "010"] {
    numbered.push((number, own))
    twin.push(("{number}-X", own + [number]))
  }

  found = guesses_among(numbered, [title])
  expect found == guesses_among(twin, [title]).map(guess => {
    Guess { ..guess, matter: guess.matter.map(code => copy code.trim_suffix("-X")) }
  })

  expect guessing.is_doubtful(found) == not title.contains("M1")
}

// A keyword, given as the matters that have it.
type Owner = Int where 0 <= it < 12
type Owners = List<Owner> where 1 <= it.size <= 4
type Vocabulary = List<Owners> where 1 <= it.size <= 22

test "each of a trace's keywords has an equal share, whatever it and its matters are called" (
  vocabulary: Vocabulary,
  backed: Owner?,
) {
  // Each keyword is worth 12, which its matters can split evenly.
  var matters = List.filled_by(12, owner => ("M{owner}", Keywords(["only{owner}"])))
  var worth = List.filled(12, 0)
  for at, owners in vocabulary {
    for owner in Set.of(owners) {
      matters[owner].1 = matters[owner].1 + ["k{at}"]
      if vocabulary.size <= 20 { worth[owner] += 12 / Set.of(owners).size }
    }
  }

  // Doubt is worth half as much as one trace's keywords. A second trace may back one matter.
  all = 12 * vocabulary.size
  var titles: List<Text> = [List.filled_by(vocabulary.size, at => "k{at}").join(" ")]
  if backed is some(owner) {
    titles.push("only{owner}")
    worth[owner] += all
  }

  percents = worth.filter(it => it > 0).map(it => 100 * it / (worth.sum() + all / 2))
  found = guesses_among(matters, titles)
  expect found.map(guess => guess.confidence) == percents.sorted().reversed().first_items(3)
  for guess in found {
    owner = matters.find_where(matter => some(matter.0) == guess.matter) else panic("it's a matter")
    expect guess.confidence == 100 * worth[owner] / (worth.sum() + all / 2)
  }
}

test "a keyword that over 50 matters share isn't one of the 20, and none is counted twice" {
  twenty: Keywords = List.filled_by(20, i => if i == 19 { "555-0142" } else { "k{i}" })
  var matters = List.filled_by(50, i => ("M{i}", Keywords(["2026"])))
  matters.push(("A", twenty))
  title = "{twenty.join(" ")} K0 k0-k1 5550142 2026"
  expect guesses_among(matters, [title]).is_empty()

  matters.push(each(("B", Keywords(["2026"])), ("2026", Keywords([]))))
  expect guesses_among(matters, [title]) == [Guess { matter: "A", confidence: 66 }]
}
