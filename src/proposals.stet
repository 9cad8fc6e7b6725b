// The route that turns a lawyer's likely stretches into answers, for her to send back as a batch.
import json { Json }
import time { Date }
import server/http { Request, SignedIn }
import server/verbs { Verbs }
import ./access { Lawyer }
import ./batches { max_answers }
import ./clock { Day, Span, WorkDate }
import ./evidence { Clue, Trace }
import ./guessing
import ./naming { Namer }
import ./period
import ./rebuild { Rebuilt }
import ./sheet { Sheet, Task }
import ./state { database, State }
import ./stretches { Stretch }

pub fn add_routes(edit router: http.Router<Text>) { router.read("GET /proposals", propose) }

const max_proposed_minutes = 4 * 60
const max_held = 500
const max_evidence_shown = 10

data Wanted is http.Query { first: WorkDate, last: WorkDate }

// An answer, as a batch takes it.
data Proposal is Json {
  date: Date,
  start: Text,
  end: Text,
  matter: Text?,
  task: Text,
  not_billable: Bool,
}

// The proposals for one task of one day, added up.
data Total {
  date: Date,
  matter: Text?,
  task: Text,
  minutes: Int,
  pause_minutes: Int,
  evidence: List<Text>,
}

Total is Json { writes_null = true }

type Reason = too_long | already_confirmed

data Held { date: Date, start: Text, end: Text, matter: Text?, reason: Reason }
Held is Json { writes_null = true }

data Proposals is Json {
  answers: List<Proposal> = [],
  more: Bool = false,
  totals: List<Total> = [],
  held: List<Held> = [],
}

fn propose(caller: SignedIn<Text>, request: Request, wanted: Wanted) -> Proposals {
  now = Clock.now()
  database.read(request, state => {
    lawyer = access.reader_for(state, caller)
    period.check_range(wanted.first, wanted.last)
    var proposals = Proposals {}
    for date in wanted.first.through(wanted.last) { proposals.add_day(state, lawyer, date, now) }
    proposals
  })
}

fn Proposals.add_day(edit self, state: State, lawyer: Lawyer, date: WorkDate, now: Moment) {
  day = Day(lawyer.zones, date)
  (rebuilt, sheet) = (Rebuilt(state, lawyer, day), lawyer.sheet(state, date))
  namer = Namer(rebuilt)
  var by_task = Map<Task?, List<Stretch>>()
  for stretch in rebuilt.stretches {
    guesses = rebuilt.guesses(stretch)
    if guessing.is_doubtful(guesses) or day.moment(stretch.span.end) > now { continue }
    matter = guesses[0].matter
    task = matter.map(code => namer.task_for(stretch, code))
    (start, end) = (day.format(stretch.span.start), day.format(stretch.span.end))
    if reason_to_hold(sheet, stretch.span, task) is some(reason) {
      if @held.size < max_held { @held.push(Held { date, start, end, matter, reason }) }
    } else if @answers.size < max_answers {
      name = task?.name else ""
      @answers.push(Proposal { date, start, end, matter, task: name, not_billable: matter is none })
      by_task.get_or_insert(task, []).push(stretch)
    } else {
      @more = true
    }
  }

  for task, proposed in by_task { @totals.push(total_of(date, task, proposed, rebuilt.traces)) }
}

fn reason_to_hold(sheet: Sheet, span: Span, task: Task?) -> Reason? {
  if span.minutes() > max_proposed_minutes { return :too_long }
  if sheet.is_confirmed(task) { return :already_confirmed }
  none
}

fn total_of(date: Date, task: Task?, proposed: [Stretch], traces: [Trace]) -> Total {
  var spellings = Map<Clue, Text>()
  for at in Set.of(proposed.flat_map(stretch => stretch.traces)) {
    if spellings.size >= max_evidence_shown { break }
    for (clue, name) in traces[at].named_clues() { _ = spellings.get_or_insert(clue, name) }
  }

  Total {
    date,
    matter: task?.matter,
    task: task?.name else "",
    minutes: proposed.sum(stretch => stretch.span.minutes()),
    pause_minutes: proposed.sum(stretch => stretch.pause_minutes),
    evidence: copy spellings.values().first_items(max_evidence_shown),
  }
}
