// The routes that show a lawyer her day, and take her answers about it.
import json { Json }
import server/http { Request, Response, SignedIn }
import server/verbs { Verbs }
import ./access { Lawyer }
import ./answering { answer_view, AnswerView, NewAnswer, Trial }
import ./clock { Day, WorkDate }
import ./guessing { Guess }
import ./journal
import ./rebuild { Rebuilt }
import ./sheet { Answer }
import ./state { database, State }
import ./traces { TraceView }

pub fn add_routes(edit router: http.Router<Text>) {
  router.read("GET /days/:date", show)
  router.write("POST /days/:date/answers", answer)
  router.write("DELETE /days/:date/answers/:id", withdraw)
}

data StretchView is Json {
  start: Text,
  end: Text,
  minutes: Int,
  pause_minutes: Int,
  traces: List<Text>,
  guesses: List<Guess>,
  answer: AnswerView?,
}

data DayView is Json {
  date: WorkDate,
  time_zone: Text,
  stretches: List<StretchView>,
  traces: List<TraceView>,
}

fn show(caller: SignedIn<Text>, request: Request, date: WorkDate) -> DayView {
  database.read(request, state => {
    lawyer = access.reader_for(state, caller)
    day = Day(lawyer.zones, date)
    rebuilt = Rebuilt(state, lawyer, day)
    DayView {
      date,
      time_zone: day.zone_name(),
      stretches: rebuilt.stretches.map(stretch => StretchView {
        start: day.format(stretch.span.start),
        end: day.format(stretch.span.end),
        minutes: stretch.span.minutes(),
        pause_minutes: stretch.pause_minutes,
        traces: stretch.traces.map(at => rebuilt.trace_ids[at]),
        guesses: rebuilt.guesses(stretch),
        answer: stretch.answer.map(given => answer_view(given)),
      }),
      traces: List.filled_by(rebuilt.traces.size, at => {
        traces.view(day, rebuilt.trace_ids[at], rebuilt.traces[at])
      }),
    }
  })
}

fn answer(caller: SignedIn<Text>, request: Request, date: WorkDate, new: NewAnswer) -> Response {
  id = answering.new_id()
  database.write(request, caller, (state, tx) => {
    lawyer = access.writer_for(state, tx)
    given = save_answer(edit state, lawyer, date, id, new, tx.now)
    http.json_of(201, answer_view(given))
  })
}

fn save_answer(
  edit state: State,
  lawyer: Lawyer,
  date: WorkDate,
  id: Str,
  new: NewAnswer,
  now: Moment,
) -> Answer {
  // Her sheet gains one answer, which has the matter and the time that she sent, and not a guess's.
  spec key = (lawyer.id(), date)
  claim if succeeds {
    state.answers_on(key) == (old state).answers_on(key) + [result]
      and result.task?.matter == new.matter
      and Day(lawyer.zones, date).span(new.start, new.end) == result.span
      and new.end <= now
  }

  claim state.sheets.differs_only_at(old state.sheets, key)

  day = Day(lawyer.zones, date)
  given = answering.answer_for(state, day, id, new, now)
  var trial = Trial(state, lawyer, day, within: given.span)
  trial.admit(given)
  journal.settle(edit state, lawyer, date, [given])
  given
}

fn withdraw(caller: SignedIn<Text>, request: Request, date: WorkDate, id: Str) -> Response {
  database.write(request, caller, (state, tx) => {
    lawyer = access.writer_for(state, tx)
    journal.withdraw(edit state, lawyer, date, id)
    http.empty(204)
  })
}
