// What a lawyer has said about one day. A guess is never kept here.
import error
import server/store
import ./clock { Minute, Span }
import ./terms { Charge, Increment }

// Fragments of a day that have the same `Task` are billed together.
pub data Task { matter: Text, name: Text }

// `task` is none for time that isn't billable.
pub data Answer { id: Text, span: Span, task: Task? }

// A task whose entry is with billing.
pub data Confirmation { task: Task, entry_id: Text, worked: Size }

pub type Sheet {
  pub readonly answers: List<Answer> = [],
  pub readonly confirmed: List<Confirmation> = [],
}
  // No minute has two answers, and so none has two clients.
  // allow(slow-guard): a day has room for only one answer a minute.
  claim every j in 0..@answers.size {
    every i in 0..j {
      @answers[i].span.end <= @answers[j].span.start
        or @answers[j].span.end <= @answers[i].span.start
    }
  }
  // What billing has for a task is all of its fragments, and nothing else.
  // allow(slow-guard): there are no more entries than answers.
  claim every entry in @confirmed {
    entry.worked > 0 and entry.worked == @answers.sum(answer => answer.minutes_on(entry.task))
  }
  // No task has two entries, so none is billed or rounded twice.
  // allow(slow-guard): there are no more entries than answers.
  claim every j in 0..@confirmed.size {
    every i in 0..j { @confirmed[i].task != @confirmed[j].task }
  }
  // Nothing else changes an answer or a confirmation, including a method that's added later.
  claim every method except [settle, withdraw] { @answers == old @answers }
  claim every method except [confirm, recall] { @confirmed == old @confirmed }

pub Sheet is store.Row
pub Sheet is Equal

pub type Refusal = already_settled | no_such_answer | already_confirmed | nothing_to_bill

pub fn Refusal.to_error(self) -> error.Error {
  match self {
    :already_settled => error.conflict("some of that time is settled", code: "already_settled")
    :no_such_answer => error.not_found()
    :already_confirmed => error.conflict(
      "that task is with billing, so recall its entry first",
      code: "already_confirmed",
    )
    :nothing_to_bill => error.conflict("no answer gives time to that task", code: "nothing_to_bill")
  }
}

pub fn Sheet.new() -> Sheet {
  claim result.answers.is_empty() and result.confirmed.is_empty()

  Sheet {}
}

pub fn Sheet.settle(edit self, take answer: Answer) {
  // Free time can always be settled for an open task, and no other answer is touched.
  claim succeeds
    == ((every other in old @answers { not other.span.overlaps(answer.span) })
      and every entry in old @confirmed { some(entry.task) != answer.task })
  claim @answers == if succeeds { old @answers + [answer] } else { old @answers }

  if @answers.any(other => other.span.overlaps(answer.span)) { fail Refusal.already_settled }
  if @is_confirmed(answer.task) { fail Refusal.already_confirmed }
  @answers.push(answer)
}

pub fn Sheet.withdraw(edit self, id: Str) -> Answer {
  // An answer can be withdrawn unless its task is confirmed, and no other answer is touched.
  spec found = (old @answers).find_where(answer => answer.id == id)
  claim succeeds
    == (found is some(i)
      and every entry in @confirmed { some(entry.task) != (old @answers)[i].task })
  claim if succeeds and found is some(i) {
    result == (old @answers)[i] and @answers == (old @answers).without(i)
  } else {
    @answers == old @answers
  }

  at = @answers.find_where(answer => answer.id == id) else fail Refusal.no_such_answer
  if @is_confirmed(@answers[at].task) { fail Refusal.already_confirmed }
  @answers.remove(at)
}

fn Sheet.is_confirmed(self, task: Task?) -> Bool {
  @confirmed.any(entry => some(entry.task) == task)
}

// Closes a task to changes, and returns what to bill for it.
pub fn Sheet.confirm(edit self, task: Task, entry_id: Str, increment: Increment) -> Charge {
  // A task can be confirmed once, and only if she has answered for some of it.
  claim succeeds
    == ((any answer in @answers { answer.task == some(task) })
      and every entry in old @confirmed { entry.task != task })
  claim if succeeds {
    @confirmed == old @confirmed + [Confirmation { task, entry_id, worked: result.worked }]
      and result.increment == increment
  } else {
    @confirmed == old @confirmed
  }

  if @is_confirmed(task) { fail Refusal.already_confirmed }
  charge = @charge(task, increment)
  if charge.worked == 0 { fail Refusal.nothing_to_bill }
  @confirmed.push(Confirmation { task, entry_id, worked: charge.worked })
  charge
}

// Opens a task again. Returns false if no task of this day has that entry.
pub fn Sheet.recall(edit self, entry_id: Str) -> Bool {
  // That entry's confirmation is removed, and no other.
  spec found = (old @confirmed).find_where(entry => entry.entry_id == entry_id)
  claim result == (found is not none)
  claim @confirmed == if found is some(i) { (old @confirmed).without(i) } else { old @confirmed }

  at = @confirmed.find_where(entry => entry.entry_id == entry_id) else return false
  _ = @confirmed.remove(at)
  true
}

// Returns each task that has a fragment, in the order that they were begun.
pub fn Sheet.tasks(self) -> List<Task> {
  Set.of(@answers.sorted_by(answer => answer.span.start).filter_map(answer => answer.task)).keys()
}

pub fn Sheet.charge(self, task: Task, increment: Increment) -> Charge {
  // The fragments are added exactly, and their total is rounded once.
  claim result.worked == @answers.sum(answer => {
    if answer.task == some(task) { answer.span.end - answer.span.start } else { 0 }
  })

  claim result.increment == increment
  claim (result.worked + result.rounding) % increment == 0 and result.rounding < increment

  worked = @answers.sum(answer => answer.minutes_on(task))
  Charge { worked, rounding: terms.rounding_for(worked, increment), increment }
}

fn Answer.minutes_on(self, task: Task) -> Minute {
  claim result == if @task == some(task) { @span.end - @span.start } else { 0 }

  if @task == some(task) { @span.minutes() } else { 0 }
}

// The harm that the claim on Sheet is there to stop, said minute by minute.
pub proof fn no_minute_has_two_answers(sheet: Sheet, minute: Int, i: Size, j: Size) {
  require i < sheet.answers.size and j < sheet.answers.size
  require sheet.answers[i].span.start <= minute < sheet.answers[i].span.end
  require sheet.answers[j].span.start <= minute < sheet.answers[j].span.end
  claim i == j
}
