// What a lawyer has said about one day. A guess is never kept here.
import error
import unicode
import server/store
import ./clock { Minute, Span }
import ./terms { Charge, Increment }
import ./wording

// Fragments of a day whose tasks match are billed together. A new name is saved tidied, but earlier
// releases tidied less, so a saved day may spell one task in several ways.
pub data Task { matter: Text, name: Text }

// Case, spacing, invisible characters and the curl of an apostrophe are dropped, or "Draft lease"
// and "draft  lease" would each be rounded.
pub fn tidied(name: Str) -> Text {
  unicode.words(wording.straightened(wording.folded(name))).join(" ")
}

// The limit is on the name as it's saved and shown, so that she can always send that back.
pub type TaskName = Text where tidied(it).char_count() <= 200, "must have at most 200 characters"

pub fn task_named(matter: Str, name: TaskName) -> Task {
  claim result.matter == matter

  Task { matter, name: tidied(name) }
}

fn Task.matches(self, other: Task?) -> Bool {
  task = other else return false
  task == self or (task.matter == @matter and tidied(task.name) == tidied(@name))
}

// `task` is none for time that isn't billable, and `batch` for an answer that was given singly.
pub data Answer { id: Text, span: Span, task: Task?, batch: Text? = none }

// A task whose entry is with billing. The entry has the fragments that are spelled in one of these
// ways. That's all of the task's, unless an earlier release confirmed one spelling by itself.
pub data Confirmation { task: Task, entry_id: Text, worked: Size, other_spellings: List<Task> = [] }

fn Confirmation.covers(self, task: Task?) -> Bool {
  task is some(spelling) and (spelling == @task or @other_spellings.has(spelling))
}

fn Confirmation.overlaps(self, other: Confirmation) -> Bool {
  @covers(other.task) or other.other_spellings.any(spelling => @covers(spelling))
}

fn Confirmation.matches(self, task: Task?) -> Bool {
  @task.matches(task) or @other_spellings.any(spelling => spelling.matches(task))
}

pub type Sheet {
  pub readonly answers: List<Answer> = [],
  pub readonly confirmed: List<Confirmation> = [],
}
  // No minute has two answers, and so none has two clients.
  // allow(slow-guard): a day has room for only one answer a minute.
  claim every j in 0..@answers.size {
    every i in 0..j {
      @answers[i].span.end <= @answers[j].span.start
        or @answers[j].span.end <= @answers[i].span.start
    }
  }
  // What billing has for a task is all the fragments of the entry's spellings, and nothing else.
  // allow(slow-guard): there are no more entries than answers.
  claim every confirmation in @confirmed {
    confirmation.worked > 0
      and confirmation.worked == @answers.sum(answer => answer.minutes_in(confirmation))
  }
  // No spelling has two entries, so no fragment is billed twice.
  // allow(slow-guard): there are no more entries than answers.
  claim every j in 0..@confirmed.size {
    every i in 0..j { not @confirmed[i].overlaps(@confirmed[j]) }
  }
  // Nothing else changes an answer or a confirmation, including a method that's added later.
  claim every method except [settle, withdraw, withdraw_batch] { @answers == old @answers }
  claim every method except [confirm, recall] { @confirmed == old @confirmed }

pub Sheet is store.Row
pub Sheet is Equal

pub type Refusal = already_settled | no_such_answer | already_confirmed | nothing_to_bill

pub fn Refusal.to_error(self) -> error.Error {
  match self {
    :already_settled => error.conflict("some of that time is settled", code: "already_settled")
    :no_such_answer => error.not_found()
    :already_confirmed => error.conflict(
      "that task is with billing, so recall its entry first",
      code: "already_confirmed",
    )
    :nothing_to_bill => error.conflict("no answer gives time to that task", code: "nothing_to_bill")
  }
}

pub fn Sheet.new() -> Sheet {
  claim result.answers.is_empty() and result.confirmed.is_empty()

  Sheet {}
}

pub fn Sheet.settle(edit self, take answer: Answer) {
  // Free time can always be settled for an open task, and no other answer is touched.
  claim succeeds
    == ((every other in old @answers { not other.span.overlaps(answer.span) })
      and every confirmation in old @confirmed { not confirmation.matches(answer.task) })
  claim @answers == if succeeds { old @answers + [answer] } else { old @answers }

  if @answers.any(other => other.span.overlaps(answer.span)) { fail Refusal.already_settled }
  if @is_confirmed(answer.task) { fail Refusal.already_confirmed }
  @answers.push(answer)
}

pub fn Sheet.withdraw(edit self, id: Str) -> Answer {
  // An answer can be withdrawn unless it's in an entry, and no other answer is touched.
  spec found = (old @answers).find_where(answer => answer.id == id)
  claim succeeds
    == (found is some(i)
      and every confirmation in @confirmed { not confirmation.covers((old @answers)[i].task) })
  claim if succeeds and found is some(i) {
    result == (old @answers)[i] and @answers == (old @answers).without(i)
  } else {
    @answers == old @answers
  }

  at = @answers.find_where(answer => answer.id == id) else fail Refusal.no_such_answer
  if @confirmed.any(confirmation => confirmation.covers(@answers[at].task)) {
    fail Refusal.already_confirmed
  }

  @answers.remove(at)
}

// Withdraws all of this day's answers that came in that batch, and returns them.
pub fn Sheet.withdraw_batch(edit self, batch: Text) -> List<Answer> {
  // They can be withdrawn unless one is in an entry, and no other answer is touched.
  spec found = (old @answers).filter(answer => answer.batch == some(batch))
  claim succeeds == every answer in found {
    every confirmation in @confirmed { not confirmation.covers(answer.task) }
  }

  claim if succeeds {
    result == found and @answers == (old @answers).filter(answer => answer.batch != some(batch))
  } else {
    @answers == old @answers
  }

  withdrawn = @answers.filter(answer => answer.batch == some(batch))
  if withdrawn.any(answer => @confirmed.any(confirmation => confirmation.covers(answer.task))) {
    fail Refusal.already_confirmed
  }

  @answers.retain(answer => answer.batch != some(batch))
  withdrawn
}

pub fn Sheet.is_confirmed(self, task: Task?) -> Bool {
  @confirmed.any(confirmation => confirmation.matches(task))
}

// Closes a task to changes, and returns what to bill for it.
pub fn Sheet.confirm(edit self, task: Task, entry_id: Str, increment: Increment) -> Charge {
  // A task can be confirmed once, and only if she has answered for some of it.
  claim succeeds
    == ((any answer in @answers { task.matches(answer.task) })
      and every earlier in old @confirmed { not earlier.matches(task) })
  claim if succeeds {
    @confirmed.last() is some(added)
      and @confirmed == old @confirmed + [added]
      and added.task == task
      and added.entry_id == entry_id
      and added.worked == result.worked
      and result.increment == increment
  } else {
    @confirmed == old @confirmed
  }

  // The entry has every fragment of the task, however each is spelled, and no other.
  claim if succeeds {
    result.worked == @answers.sum(answer => {
      if task.matches(answer.task) { answer.span.end - answer.span.start } else { 0 }
    })
  }

  claim if succeeds and @confirmed.last() is some(added) {
    every answer in @answers { added.covers(answer.task) == task.matches(answer.task) }
  }

  if @is_confirmed(task) { fail Refusal.already_confirmed }
  fragments = @answers.filter(answer => task.matches(answer.task))
  if fragments.is_empty() { fail Refusal.nothing_to_bill }
  charge = charge_for(fragments, increment)
  var other_spellings = List<Task>()
  for at, answer in fragments {
    invariant every spelling in other_spellings { task.matches(spelling) }
    invariant every i in 0..at {
      fragments[i].task is some(spelling) and (spelling == task or other_spellings.has(spelling))
    }

    if answer.task is some(spelling) and spelling != task { other_spellings.push_unique(spelling) }
  }

  confirmation = Confirmation { task, entry_id, worked: charge.worked, other_spellings }
  prove every answer in @answers {
    confirmation.covers(answer.task) == task.matches(answer.task)
  }

  prove confirmation.worked == @answers.sum(answer => answer.minutes_in(confirmation))
  @confirmed.push(confirmation)
  charge
}

// Opens a task again. Returns false if no task of this day has that entry.
pub fn Sheet.recall(edit self, entry_id: Str) -> Bool {
  // That entry's confirmation is removed, and no other.
  spec found = (old @confirmed).find_where(confirmation => confirmation.entry_id == entry_id)
  claim result == (found is not none)
  claim @confirmed == if found is some(i) { (old @confirmed).without(i) } else { old @confirmed }

  at = @confirmed.find_where(confirmation => confirmation.entry_id == entry_id) else return false
  _ = @confirmed.remove(at)
  true
}

// One line of her timesheet. It's a draft unless it has an `entry_id`.
pub data Line { task: Task, entry_id: Text?, fragments: List<Answer> = [] }

// Returns the day's entries and drafts, in the order that they were begun.
pub fn Sheet.lines(self) -> List<Line> {
  var lines = Map<(Task, Text?), Line>()
  for answer in @answers.sorted_by(answer => answer.span.start) {
    Task { matter, name } = answer.task else continue
    confirmation = @confirmed.first_where(each => each.covers(answer.task))
    task = confirmation?.task else Task { matter, name: tidied(name) }
    entry_id = confirmation?.entry_id
    lines.get_or_insert((task, entry_id), Line { task, entry_id }).fragments.push(answer)
  }

  lines.values()
}

pub fn charge_for(fragments: [Answer], increment: Increment) -> Charge {
  // The fragments are added exactly, and their total is rounded once.
  claim result.worked == fragments.sum(answer => answer.span.end - answer.span.start)
  claim result.increment == increment
  claim (result.worked + result.rounding) % increment == 0 and result.rounding < increment

  worked = fragments.sum(answer => answer.span.minutes())
  Charge { worked, rounding: terms.rounding_for(worked, increment), increment }
}

fn Answer.minutes_in(self, confirmation: Confirmation) -> Minute {
  claim result == if confirmation.covers(@task) { @span.end - @span.start } else { 0 }

  if confirmation.covers(@task) { @span.minutes() } else { 0 }
}

// The harm that the claim on Sheet is there to stop, said minute by minute.
pub proof fn no_minute_has_two_answers(sheet: Sheet, minute: Int, i: Size, j: Size) {
  require i < sheet.answers.size and j < sheet.answers.size
  require sheet.answers[i].span.start <= minute < sheet.answers[i].span.end
  require sheet.answers[j].span.start <= minute < sheet.answers[j].span.end
  claim i == j
}
