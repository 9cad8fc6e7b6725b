// What a lawyer has said about one day. A guess is never kept here.
import error
import server/store
import ./clock { Minute, Span }
import ./terms { Charge, Increment }

// Fragments of a day that have the same `Task` are billed together.
pub data Task { matter: Text, name: Text }

// `task` is none for time that isn't billable.
pub data Answer { id: Text, span: Span, task: Task? }

pub type Sheet { pub readonly answers: List<Answer> = [] }
  // No minute has two answers, and so none has two clients.
  // allow(slow-guard): a day has room for only one answer a minute.
  claim every j in 0..@answers.size {
    every i in 0..j {
      @answers[i].span.end <= @answers[j].span.start
        or @answers[j].span.end <= @answers[i].span.start
    }
  }

pub Sheet is store.Row
pub Sheet is Equal

pub type Refusal = already_settled | no_such_answer

pub fn Refusal.to_error(self) -> error.Error {
  match self {
    :already_settled => error.conflict("some of that time is settled", code: "already_settled")
    :no_such_answer => error.not_found()
  }
}

pub fn Sheet.new() -> Sheet { Sheet {} }

pub fn Sheet.settle(edit self, take answer: Answer) {
  // Free time can always be settled, and no other answer is touched.
  claim succeeds == every other in old @answers { not other.span.overlaps(answer.span) }
  claim @answers == if succeeds { old @answers + [answer] } else { old @answers }

  if @answers.any(other => other.span.overlaps(answer.span)) { fail Refusal.already_settled }
  @answers.push(answer)
}

pub fn Sheet.withdraw(edit self, id: Str) -> Answer {
  at = @answers.find_where(answer => answer.id == id) else fail Refusal.no_such_answer
  @answers.remove(at)
}

// Returns each task that has a fragment, in the order that they were begun.
pub fn Sheet.tasks(self) -> List<Task> {
  Set.of(@answers.sorted_by(answer => answer.span.start).filter_map(answer => answer.task)).keys()
}

pub fn Sheet.charge(self, task: Task, increment: Increment) -> Charge {
  // The fragments are added exactly, and their total is rounded once.
  claim result.worked == @answers.sum(answer => {
    if answer.task == some(task) { answer.span.end - answer.span.start } else { 0 }
  })

  claim result.increment == increment
  claim (result.worked + result.rounding) % increment == 0 and result.rounding < increment

  worked = @answers.sum(answer => answer.minutes_on(task))
  Charge { worked, rounding: terms.rounding_for(worked, increment), increment }
}

fn Answer.minutes_on(self, task: Task) -> Minute {
  if @task == some(task) { @span.minutes() } else { 0 }
}

// The harm that the claim on Sheet is there to stop, said minute by minute.
pub proof fn no_minute_has_two_answers(sheet: Sheet, minute: Int, i: Size, j: Size) {
  require i < sheet.answers.size and j < sheet.answers.size
  require sheet.answers[i].span.start <= minute < sheet.answers[i].span.end
  require sheet.answers[j].span.start <= minute < sheet.answers[j].span.end
  claim i == j
}
