// The routes that show a lawyer her day, and take her answers about it.
import codec
import error
import json { Json }
import server/http { Request, Response, SignedIn }
import server/verbs { Verbs }
import ./access { Lawyer }
import ./clients
import ./clock { Day, Instant, Span, WorkDate }
import ./guessing { Guess }
import ./journal
import ./rebuild { Rebuilt }
import ./sheet { Answer, Task, tidied }
import ./state { Code, database, State }
import ./stretches { Stretch }
import ./traces { TraceView }

pub fn add_routes(edit router: http.Router<Text>) {
  router.read("GET /days/:date", show)
  router.write("POST /days/:date/answers", answer)
  router.write("DELETE /days/:date/answers/:id", withdraw)
}

// An answer without a matter says that the time isn't billable.
pub data AnswerView is Json { id: Text, matter: Text?, task: Text?, batch: Text? }

pub fn answer_view(given: Answer) -> AnswerView {
  AnswerView {
    id: given.id,
    matter: given.task?.matter,
    task: given.task?.name,
    batch: given.batch,
  }
}

data StretchView is Json {
  start: Text,
  end: Text,
  minutes: Int,
  pause_minutes: Int,
  traces: List<Text>,
  guesses: List<Guess>,
  answer: AnswerView?,
}

data DayView is Json {
  date: WorkDate,
  time_zone: Text,
  stretches: List<StretchView>,
  traces: List<TraceView>,
}

fn show(caller: SignedIn<Text>, request: Request, date: WorkDate) -> DayView {
  database.read(request, state => {
    lawyer = access.reader_for(state, caller)
    day = Day(lawyer.zones, date)
    rebuilt = Rebuilt(state, lawyer, day)
    DayView {
      date,
      time_zone: day.zone_name(),
      stretches: rebuilt.stretches.map(stretch => StretchView {
        start: day.format(stretch.span.start),
        end: day.format(stretch.span.end),
        minutes: stretch.span.minutes(),
        pause_minutes: stretch.pause_minutes,
        traces: stretch.traces.map(at => rebuilt.trace_ids[at]),
        guesses: rebuilt.guesses(stretch),
        answer: stretch.answer.map(given => answer_view(given)),
      }),
      traces: List.filled_by(rebuilt.traces.size, at => {
        traces.view(day, rebuilt.trace_ids[at], rebuilt.traces[at])
      }),
    }
  })
}

// The limit is on the name as it's saved and shown, so that she can always send that back.
pub type TaskName = Text where tidied(it).char_count() <= 200, "must have at most 200 characters"

pub fn task_named(matter: Str, name: TaskName) -> Task {
  claim result.matter == matter

  Task { matter, name: tidied(name) }
}

// Leaving the matter out isn't enough to write time off, since that could be a slip.
pub data NewAnswer is Json {
  start: Instant,
  end: Instant,
  matter: Code?,
  task: TaskName = "",
  not_billable: Bool = false,
} where (matter is none) == not_billable, "needs either a matter or not_billable"

// `tx.new_id` counts up while the clock is behind, so an entry's id would tell billing how many
// answers came before it.
pub fn new_id() -> Text { codec.hex(Random.bytes(16)) }

fn answer(caller: SignedIn<Text>, request: Request, date: WorkDate, new: NewAnswer) -> Response {
  id = new_id()
  database.write(request, caller, (state, tx) => {
    lawyer = access.writer_for(state, tx)
    given = save_answer(edit state, lawyer, date, id, new, tx.now)
    http.json_of(201, answer_view(given))
  })
}

fn save_answer(
  edit state: State,
  lawyer: Lawyer,
  date: WorkDate,
  id: Str,
  new: NewAnswer,
  now: Moment,
) -> Answer {
  // Her sheet gains one answer, which has the matter and the time that she sent, and not a guess's.
  spec key = (lawyer.id(), date)
  claim if succeeds {
    state.answers_on(key) == (old state).answers_on(key) + [result]
      and result.task?.matter == new.matter
      and Day(lawyer.zones, date).span(new.start, new.end) == result.span
      and new.end <= now
  }

  claim state.sheets.differs_only_at(old state.sheets, key)

  day = Day(lawyer.zones, date)
  given = answer_for(state, day, id, new, now)
  journal.settle(edit state, lawyer, date, [given])
  saved = lawyer.traces(state, date).values()
  nearby = stretches.bearing_on(given.span, day, saved)
  cut = stretches.cut(day, nearby, [])
  check_one_stretch(cut.map(stretch => stretch.span), given.span)
  given
}

// Makes the checks that don't depend on her traces or her other answers.
pub fn answer_for(state: State, day: Day, id: Str, new: NewAnswer, now: Moment) -> Answer {
  claim if succeeds {
    day.span(new.start, new.end) == result.span
      and result.task?.matter == new.matter
      and (if result.task is some(task) { task.name == tidied(new.task) })
      and new.end <= now
  }

  span = day.span(new.start, new.end)
    else fail error.bad_request("give whole minutes of that day, in order", code: "bad_times")
  if new.end > now {
    fail error.conflict("that time hasn't passed yet", code: "not_over")
  }

  if new.matter is some(code) { clients.check_matter(state, code) }
  Answer { id, span, task: new.matter.map(code => task_named(code, new.task)) }
}

pub fn check_one_stretch(all: [Span], span: Span) {
  if all.count(stretch => stretch.overlaps(span)) > 1 {
    fail error.conflict(
      "an answer settles one stretch, or a part of one",
      code: "several_stretches",
    )
  }
}

fn withdraw(caller: SignedIn<Text>, request: Request, date: WorkDate, id: Str) -> Response {
  database.write(request, caller, (state, tx) => {
    lawyer = access.writer_for(state, tx)
    journal.withdraw(edit state, lawyer, date, id)
    http.empty(204)
  })
}
