// The routes by which a lawyer gives many answers together, and takes them back.
import error
import format { Flat }
import json { Json, RawJson }
import time { Date }
import server/http { Request, Response, SignedIn }
import server/verbs { Verbs }
import ./access { Lawyer }
import ./answering { answer_view, AnswerView, NewAnswer, Trial }
import ./clock { Day, Span, WorkDate }
import ./journal
import ./pairing
import ./sheet { Answer, tidied }
import ./state { database, State }

pub fn add_routes(edit router: http.Router<Text>) {
  // Any proposals have to be accepted. So the body has room for the longest task names, even if
  // each character is escaped, and there's time and memory to learn 2,550 names from each answer.
  options = http.Options { max_body: 2 << 20, time_limit: 5m, cpu: 5s, memory: 2 << 30 }
  router.with(options, group => {
    group.write("POST /batches", give)
    group.write("DELETE /batches/:id", undo)
  })
}

pub const max_answers = 500

// Each answer is read in its turn, so that a malformed one is refused with its index.
type Unread = List<RawJson> where 1 <= it.size <= max_answers
data NewBatch is Json { answers: Unread }

data Sent is Json { date: WorkDate, fields: Flat<NewAnswer> }
data Checked { date: WorkDate, answer: Answer }

data Refused { index: Int, reason: error.Error }
data RefusalView is Json { error: Text, message: Text, index: Int }

data BatchView is Json { id: Text, answers: List<AnswerView> }

fn give(caller: SignedIn<Text>, request: Request, new: NewBatch) -> Response {
  id = answering.new_id()
  database.write(request, caller, (state, tx) => {
    lawyer = access.writer_for(state, tx)
    checked = check_all(state, lawyer, id, new.answers, tx.now) catch Refused { index, reason } {
      view = RefusalView { error: reason.client_code(), message: reason.public_message(), index }
      return http.json(reason.status, json.encode(view))
    }

    save_all(edit state, lawyer, checked)
    http.json_of(201, BatchView { id, answers: checked.map(it => answer_view(it.answer)) })
  })
}

fn check_all(
  state: State,
  lawyer: Lawyer,
  batch: Str,
  unread: [RawJson],
  now: Moment,
) -> List<Checked> {
  // There's one answer for each that she sent, in order, with its own date, time, matter and task.
  claim if succeeds {
    result.size == unread.size and every i in 0..unread.size {
      is_as_sent(result[i], decoded(unread[i]), lawyer) and result[i].answer.batch == some(batch)
    }
  }

  var trials = Map<WorkDate, Trial>(), checked = List<Checked>()
  for index, raw in unread {
    next = check_one(state, lawyer, edit trials, batch, index, decoded(raw), now) catch reason {
      fail Refused { index, reason }
    }

    checked.push(next)
  }

  checked
}

spec fn is_as_sent(checked: Checked, sent: Sent, lawyer: Lawyer) -> Bool {
  (answer, new) = (checked.answer, sent.fields.value)
  checked.date == sent.date
    and Day(lawyer.zones, sent.date).span(new.start, new.end) == answer.span
    and answer.task?.matter == new.matter
    and if answer.task is some(task) { task.name == tidied(new.task) }
}

// Fails with the code that the server gives a single answer's body.
fn decoded(raw: RawJson) -> Sent {
  json.decode_strict<Sent>(raw.text()) catch fault {
    var code: error.Sentence = "unknown_name"
    _ = json.decode_strict<Sent>(raw.text(), ignores_unknown_names: true) catch _ {
      code = "bad_request"
    }

    fail fault.copy_path_to(error.bad_request(fault.reason_as_sentence(), code))
  }
}

// A day's trial is kept for the batch's later answers, which may be anywhere in it.
fn check_one(
  state: State,
  lawyer: Lawyer,
  edit trials: Map<WorkDate, Trial>,
  batch: Str,
  index: Int,
  sent: Sent,
  now: Moment,
) -> Checked {
  day = Day(lawyer.zones, sent.date)
  single = answering.answer_for(state, day, "{batch}-{index}", sent.fields.value, now)
  answer = Answer { ..single, batch }

  whole_day = Span { start: 0, end: day.length }
  edit trial = trials.get_or_insert_by(sent.date, () => Trial(state, lawyer, day, whole_day))
  trial.admit(answer)
  Checked { date: sent.date, answer }
}

// Each day is saved, and learned from, just once.
fn save_all(edit state: State, lawyer: Lawyer, checked: [Checked]) {
  // Each of her days gains just its own answers, and nobody else's gains any.
  claim if succeeds {
    every day: (Text, Date) {
      added = if day.0 == lawyer.id() { given_on(checked, day.1) } else { [] }
      state.answers_on(day) == (old state).answers_on(day) + added
    }
  }

  claim journal.differs_only_in_her_answers(state, old state, lawyer.id())
  claim if succeeds and pairing.holds(old state) { pairing.holds(state) }

  dates = Set.of(checked.map(it => it.date)).keys()
  for done, date in dates {
    invariant every day: (Text, Date) {
      is_done = day.0 == lawyer.id() and any i in 0..done { dates[i] == day.1 }
      added = if is_done { given_on(checked, day.1) } else { [] }
      state.answers_on(day) == (old state).answers_on(day) + added
    }

    answers = checked.filter(it => it.date == date).map(it => it.answer)
    journal.settle(edit state, lawyer, date, answers)
  }
}

spec fn given_on(checked: [Checked], date: Date) -> [Answer] {
  checked.filter(it => it.date == date).map(it => it.answer)
}

fn undo(caller: SignedIn<Text>, request: Request, id: Text) -> Response {
  database.write(request, caller, (state, tx) => {
    lawyer = access.writer_for(state, tx)
    withdraw_all(edit state, lawyer, id)
    http.empty(204)
  })
}

// If a later day refuses, the store discards what was done to the earlier ones.
fn withdraw_all(edit state: State, lawyer: Lawyer, batch: Text) {
  // Each of her days loses all of its answers from that batch, and no day loses any other.
  claim if succeeds {
    every day: (Text, Date) {
      was = (old state).answers_on(day)
      state.answers_on(day)
        == if day.0 == lawyer.id() { was.filter(it => it.batch != some(batch)) } else { was }
    }
  }

  claim journal.differs_only_in_her_answers(state, old state, lawyer.id())
  claim if succeeds and pairing.holds(old state) { pairing.holds(state) }

  dates = lawyer.dates_of_batch(state, batch)
  if dates.is_empty() { fail error.not_found() }
  for done, date in dates {
    invariant every day: (Text, Date) {
      is_done = day.0 == lawyer.id() and any i in 0..done { dates[i] == day.1 }
      was = (old state).answers_on(day)
      state.answers_on(day) == if is_done { was.filter(it => it.batch != some(batch)) } else { was }
    }

    journal.withdraw_batch(edit state, lawyer, date, batch)
  }
}
