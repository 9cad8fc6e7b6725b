// The route that says which stretches to ask a lawyer about, and in what order.
import error
import json { Json }
import time { Date }
import server/http { Request, SignedIn }
import server/verbs { Verbs }
import ./access { Lawyer }
import ./clock { Day, Span, WorkDate }
import ./guessing { Guess }
import ./rebuild { Rebuilt }
import ./state { database, State }
import ./traces { TraceView }

pub fn add_routes(edit router: http.Router<Text>) { router.read("GET /questions", ask) }

data Question {
  date: WorkDate,
  span: Span,
  is_doubtful: Bool,
  guesses: List<Guess>,
  trace_ids: List<Text>,
}

// A likely stretch is still asked about, since no guess is billed. Ties stay in order of time.
fn in_asking_order(questions: [Question]) -> List<Question> {
  claim is_permutation(result, questions)
  claim every j in 0..result.size {
    every i in 0..j {
      if result[i].is_doubtful == result[j].is_doubtful {
        result[i].span.end - result[i].span.start >= result[j].span.end - result[j].span.start
      } else {
        result[i].is_doubtful
      }
    }
  }

  questions.sorted_by(question => (not question.is_doubtful, -question.span.minutes()))
}

// A question shows this many of its traces. The day's own route has them all.
const max_traces_shown = 10

// Leaves out a stretch that isn't over, since it can't be answered for yet.
fn open_questions(state: State, lawyer: Lawyer, date: WorkDate, now: Moment) -> List<Question> {
  day = Day(lawyer.zone, date)
  rebuilt = Rebuilt(state, lawyer, day)
  rebuilt.stretches.filter_map(stretch => {
    if stretch.answer is not none or day.moment(stretch.span.end) > now { return none }
    guesses = rebuilt.guesses(stretch)
    Question {
      date,
      span: stretch.span,
      is_doubtful: guessing.is_doubtful(guesses),
      guesses,
      trace_ids: stretch.traces.first_items(max_traces_shown).map(at => rebuilt.trace_ids[at]),
    }
  })
}

const max_days = 31

type Limit = Int where 1 <= it <= 100
data Wanted is http.Query { first: WorkDate, last: WorkDate, limit: Limit = 10 }

data QuestionView is Json {
  date: Date,
  start: Text,
  end: Text,
  minutes: Int,
  doubtful: Bool,
  guesses: List<Guess>,
  traces: List<TraceView>,
}

// The counts are for all of the days, and not only for the questions shown.
data Questions is Json { open_stretches: Int, open_minutes: Int, questions: List<QuestionView> }

fn ask(caller: SignedIn<Text>, request: Request, wanted: Wanted) -> Questions {
  now = Clock.now()
  database.read(request, state => {
    lawyer = access.reader_for(state, caller)
    if not (0 <= time.days_between(wanted.first, wanted.last) < max_days) {
      fail error.bad_request("ask about 1 to {max_days} days", code: "bad_range")
    }

    dates = wanted.first.through(wanted.last)
    all = in_asking_order(dates.flat_map(date => open_questions(state, lawyer, date, now)))
    Questions {
      open_stretches: all.size,
      open_minutes: all.sum(question => question.span.minutes()),
      questions: all.first_items(wanted.limit).map(question => view(state, lawyer, question)),
    }
  })
}

fn view(state: State, lawyer: Lawyer, question: Question) -> QuestionView {
  day = Day(lawyer.zone, question.date)
  QuestionView {
    date: question.date,
    start: day.format(question.span.start),
    end: day.format(question.span.end),
    minutes: question.span.minutes(),
    doubtful: question.is_doubtful,
    guesses: question.guesses,
    traces: question.trace_ids.map(id => {
      trace = lawyer.trace(state, question.date, id) else panic("it was found in this same state")
      traces.view(day, id, trace)
    }),
  }
}
