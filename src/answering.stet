// An answer as it's sent, checked and shown, whether it comes by itself or in a batch.
import codec
import error
import json { Json }
import ./access { Lawyer }
import ./clients
import ./clock { Day, Instant, Span }
import ./sheet { Answer, Sheet, task_named, TaskName, tidied }
import ./state { Code, State }
import ./stretches

// An answer without a matter says that the time isn't billable.
pub data AnswerView is Json { id: Text, matter: Text?, task: Text?, batch: Text? }

pub fn answer_view(given: Answer) -> AnswerView {
  AnswerView {
    id: given.id,
    matter: given.task?.matter,
    task: given.task?.name,
    batch: given.batch,
  }
}

// Leaving the matter out isn't enough to write time off, since that could be a slip.
pub data NewAnswer is Json {
  start: Instant,
  end: Instant,
  matter: Code?,
  task: TaskName = "",
  not_billable: Bool = false,
} where (matter is none) == not_billable, "needs either a matter or not_billable"

// `tx.new_id` counts up while the clock is behind, so an entry's id would tell billing how many
// answers came before it.
pub fn new_id() -> Text { codec.hex(Random.bytes(16)) }

// Makes the checks that don't depend on her traces or her other answers.
pub fn answer_for(state: State, day: Day, id: Str, new: NewAnswer, now: Moment) -> Answer {
  claim if succeeds {
    day.span(new.start, new.end) == result.span
      and result.task?.matter == new.matter
      and (if result.task is some(task) { task.name == tidied(new.task) })
      and new.end <= now
  }

  span = day.span(new.start, new.end)
    else fail error.bad_request("give whole minutes of that day, in order", code: "bad_times")
  if new.end > now {
    fail error.conflict("that time hasn't passed yet", code: "not_over")
  }

  if new.matter is some(code) { clients.check_matter(state, code) }
  Answer { id, span, task: new.matter.map(code => task_named(code, new.task)) }
}

// Makes the rest of the checks, on a copy of one day that's never saved. Answers elsewhere don't
// move the cuts in free time, so `stretches` leaves them all out.
pub type Trial { sheet: Sheet, stretches: List<Span> }

// It's only good for answers that lie `within` that span, and is quicker the shorter that is.
pub fn Trial.new(state: State, lawyer: Lawyer, day: Day, within: Span) -> Trial {
  nearby = stretches.bearing_on(within, day, lawyer.traces(state, day.date).values())
  Trial {
    sheet: lawyer.sheet(state, day.date),
    stretches: stretches.cut(day, nearby, []).map(stretch => stretch.span),
  }
}

// Fails unless the answer could be saved after those that have been admitted already.
pub fn Trial.admit(edit self, answer: Answer) {
  @sheet.settle(answer) catch refusal { fail refusal.to_error() }
  if @stretches.count(stretch => stretch.overlaps(answer.span)) > 1 {
    fail error.conflict(
      "an answer settles one stretch, or a part of one",
      code: "several_stretches",
    )
  }
}
