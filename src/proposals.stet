// The route that turns a lawyer's likely stretches into answers, for her to send back as a batch.
import json { Json }
import time { Date }
import server/http { Request, SignedIn }
import server/verbs { Verbs }
import ./access { Lawyer }
import ./batches { max_answers }
import ./clock { Day, Span, WorkDate }
import ./guessing
import ./naming { Namer }
import ./questions
import ./rebuild { Rebuilt }
import ./sheet { Sheet, Task }
import ./state { database, State }
import ./stretches { Stretch }

pub fn add_routes(edit router: http.Router<Text>) { router.read("GET /proposals", propose) }

const max_proposed_minutes = 4 * 60
const max_held = 500

data Wanted is http.Query { first: WorkDate, last: WorkDate }

// An answer, as a batch takes it.
data Proposal is Json {
  date: Date,
  start: Text,
  end: Text,
  matter: Text?,
  task: Text,
  not_billable: Bool,
}

type Reason = too_long | already_confirmed

data Held { date: Date, start: Text, end: Text, matter: Text?, reason: Reason }
Held is Json { writes_null = true }

data Proposals is Json { answers: List<Proposal> = [], more: Bool = false, held: List<Held> = [] }

fn propose(caller: SignedIn<Text>, request: Request, wanted: Wanted) -> Proposals {
  now = Clock.now()
  database.read(request, state => {
    lawyer = access.reader_for(state, caller)
    questions.check_range(wanted.first, wanted.last)
    var proposals = Proposals {}
    for date in wanted.first.through(wanted.last) { proposals.add_day(state, lawyer, date, now) }
    proposals
  })
}

fn Proposals.add_day(edit self, state: State, lawyer: Lawyer, date: WorkDate, now: Moment) {
  day = Day(lawyer.zone, date)
  (rebuilt, sheet) = (Rebuilt(state, lawyer, day), lawyer.sheet(state, date))
  namer = Namer(rebuilt)
  for stretch in rebuilt.stretches {
    guesses = rebuilt.guesses(stretch)
    if guessing.is_doubtful(guesses) or day.moment(stretch.span.end) > now { continue }
    matter = guesses[0].matter
    task = matter.map(code => namer.task_for(stretch, code))
    (start, end) = (day.format(stretch.span.start), day.format(stretch.span.end))
    if reason_to_hold(sheet, stretch.span, task) is some(reason) {
      if @held.size < max_held { @held.push(Held { date, start, end, matter, reason }) }
    } else if @answers.size < max_answers {
      name = task?.name else ""
      @answers.push(Proposal { date, start, end, matter, task: name, not_billable: matter is none })
    } else {
      @more = true
    }
  }
}

fn reason_to_hold(sheet: Sheet, span: Span, task: Task?) -> Reason? {
  if span.minutes() > max_proposed_minutes { return :too_long }
  if sheet.is_confirmed(task) { return :already_confirmed }
  none
}
