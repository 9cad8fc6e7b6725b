// The route that says which stretches to ask a lawyer about, and in what order.
import json { Json }
import time { Date }
import server/http { Request, SignedIn }
import server/verbs { Verbs }
import ./access { Lawyer }
import ./clock { Day, Span, WorkDate }
import ./guessing { Guess }
import ./period
import ./rebuild { Rebuilt }
import ./state { database, State }
import ./traces { TraceView }

pub fn add_routes(edit router: http.Router<Text>) { router.read("GET /questions", ask) }

data Question {
  date: WorkDate,
  span: Span,
  pause_minutes: Int,
  is_doubtful: Bool,
  guesses: List<Guess>,
  trace_ids: List<Text>,
}

// The doubtful stretches come first, then the larger, and then the earlier. A likely stretch is
// still asked about, since no guess is billed.
spec fn may_precede(first: Question, second: Question) -> Bool {
  (size, other_size) = (first.span.end - first.span.start, second.span.end - second.span.start)
  if first.is_doubtful != second.is_doubtful { return first.is_doubtful }
  if size != other_size { return size > other_size }
  if first.date != second.date { return first.date.is_before(second.date) }
  first.span.start <= second.span.start
}

fn in_asking_order(questions: [Question]) -> List<Question> {
  claim is_permutation(result, questions)
  claim every j in 0..result.size {
    every i in 0..j { may_precede(result[i], result[j]) }
  }

  questions.sorted_by(question => {
    (not question.is_doubtful, -question.span.minutes(), question.date, question.span.start)
  })
}

// A question shows this many of its traces. The day's own route has them all.
const max_traces_shown = 10

// Leaves out a stretch that isn't over, since it can't be answered for yet.
fn questions_about(day: Day, rebuilt: Rebuilt, now: Moment) -> List<Question> {
  // Each stretch that's over and has no answer is asked about once, and nothing else is.
  spec open = rebuilt.stretches.filter(it => it.answer is none and day.moment(it.span.end) <= now)
  claim result.size == open.size
  claim every i in 0..open.size {
    result[i].date == day.date and result[i].span == open[i].span
  }

  over = rebuilt.stretches.filter(it => it.answer is none and day.moment(it.span.end) <= now)
  over.map(stretch => {
    guesses = rebuilt.guesses(stretch)
    Question {
      date: day.date,
      span: stretch.span,
      pause_minutes: stretch.pause_minutes,
      is_doubtful: guessing.is_doubtful(guesses),
      guesses,
      trace_ids: stretch.traces.first_items(max_traces_shown).map(at => rebuilt.trace_ids[at]),
    }
  })
}

fn open_questions(state: State, lawyer: Lawyer, date: WorkDate, now: Moment) -> List<Question> {
  day = Day(lawyer.zones, date)
  questions_about(day, Rebuilt(state, lawyer, day), now)
}

type Limit = Int where 1 <= it <= 100
data Wanted is http.Query { first: WorkDate, last: WorkDate, limit: Limit = 10 }

data QuestionView is Json {
  date: Date,
  start: Text,
  end: Text,
  minutes: Int,
  pause_minutes: Int,
  doubtful: Bool,
  guesses: List<Guess>,
  traces: List<TraceView>,
}

// The counts are for all of the days, and not only for the questions shown.
data Questions is Json { open_stretches: Int, open_minutes: Int, questions: List<QuestionView> }

fn ask(caller: SignedIn<Text>, request: Request, wanted: Wanted) -> Questions {
  now = Clock.now()
  database.read(request, state => {
    lawyer = access.reader_for(state, caller)
    period.check_range(wanted.first, wanted.last)
    reply(state, lawyer, open_in_range(state, lawyer, wanted, now), wanted.limit)
  })
}

fn open_in_range(state: State, lawyer: Lawyer, wanted: Wanted, now: Moment) -> List<Question> {
  // No day of the range is left out, and no other is asked about.
  claim every date: WorkDate {
    if wanted.first <= date <= wanted.last {
      every question in open_questions(state, lawyer, date, now) { result.has(question) }
    }
  }

  claim every question in result { wanted.first <= question.date <= wanted.last }

  wanted.first.through(wanted.last).flat_map(date => open_questions(state, lawyer, date, now))
}

fn reply(state: State, lawyer: Lawyer, open: [Question], limit: Limit) -> Questions {
  // It counts every open stretch, and shows as many as it may, from the first in asking order.
  claim result.open_stretches == open.size
  claim result.open_minutes == open.sum(question => question.span.end - question.span.start)
  claim result.questions.size == min(open.size, limit)
  claim every i, shown in result.questions { shown.shows(in_asking_order(open)[i]) }

  // The harm: no doubtful stretch is left waiting behind a first question that's smaller or likely.
  claim every question in open {
    if question.is_doubtful {
      result.questions[0].doubtful
        and result.questions[0].minutes >= question.span.end - question.span.start
    }
  }

  all = in_asking_order(open)
  Questions {
    open_stretches: all.size,
    open_minutes: all.sum(question => question.span.minutes()),
    questions: all.first_items(limit).map(question => view(state, lawyer, question)),
  }
}

spec fn QuestionView.shows(self, question: Question) -> Bool {
  @date == question.date
    and @minutes == question.span.end - question.span.start
    and @doubtful == question.is_doubtful
}

fn view(state: State, lawyer: Lawyer, question: Question) -> QuestionView {
  claim result.shows(question)
  claim result.start == Day(lawyer.zones, question.date).format(question.span.start)
  claim result.end == Day(lawyer.zones, question.date).format(question.span.end)

  day = Day(lawyer.zones, question.date)
  QuestionView {
    date: question.date,
    start: day.format(question.span.start),
    end: day.format(question.span.end),
    minutes: question.span.minutes(),
    pause_minutes: question.pause_minutes,
    doubtful: question.is_doubtful,
    guesses: question.guesses,
    traces: question.trace_ids.map(id => {
      trace = lawyer.trace(state, question.date, id) else panic("it was found in this same state")
      traces.view(day, id, trace)
    }),
  }
}
