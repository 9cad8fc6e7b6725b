// A plain model of Ann's Tuesday, written from the spec. It shares no code with the server, and
// main.tests runs the two side by side.
import server/scenarios { Reply, TestClient, kill, start }
import ./replies { all_seen }
import ./requests {
  answer, at, confirm, dated, edit_of, proposed_this_week, send_back, send_batch, submit, tuesday,
}

// The morning has few slots, documents and tasks, so that actions often meet. A gap of one slot is
// a pause, and a gap of two isn't.
const slot_count = 8
const slot_minutes = 5

pub type Slot = Int where 0 <= it < slot_count
pub type Few = Int where 0 <= it <= 2

pub table Work | matter: Str | task: Str | increment: Int {
  lease        | "ACME-1"    | "lease"   | 6
  calls        | "ACME-1"    | "calls"   | 6
  merger       | "BIRCH-1"   | "lease"   | 15
  unnamed      | "ACME-1"    | ""        | 6
  other        | "BIRCH-1"   | ""        | 15
  lunch        | ""          | ""        | 1
}

pub data Said { first: Slot, extra: Few, work: Work }

// A `Slot` and a `Few` are where something starts, and how many more slots it takes.
pub type Action =
  | edit_document(Slot, Few, Bool)
  | give(Slot, Few, Work)
  | give_together(Said, Said?, Said?)
  | accept_proposals
  | undo(Few)
  | withdraw(Slot)
  | hand_over(Slot)
  | recall(Few)
  | set_accepted(Few, Bool)
  | crash

pub type Actions = List<Action> where it.size <= 24

data Given { id: Text, work: Work, batch: Text? = none }
data Billed { id: Text, work: Work, minutes: Int, is_accepted: Bool = false }

pub type Model {
  documents: List<Set<Text>> = List.filled(slot_count, Set()),
  answers: List<Given?> = List.filled(slot_count, none),
  billed: List<Billed> = [],
  batches: List<Text> = [],
}

pub fn Model.new() -> Model { Model {} }

fn time_of(slot: Int) -> Text { "09:{(slot * slot_minutes).zero_pad(2)}" }

fn Model.is_billed(self, work: Work) -> Bool { @billed.any(entry => entry.work == work) }

fn Model.is_pause(self, slot: Int) -> Bool {
  0 < slot < slot_count - 1
    and @documents[slot].is_empty()
    and not (@documents[slot - 1].is_empty() or @documents[slot + 1].is_empty())
}

fn Model.evidence(self, slot: Int) -> Set<Text> {
  is_sitting = @is_pause(slot) and @documents[slot - 1] == @documents[slot + 1]
  @documents[if is_sitting { slot - 1 } else { slot }]
}

// Returns the code that refuses this answer, if any does.
fn Model.refusal(self, first: Int, end: Int, work: Work) -> Text? {
  if @answers[first..end].any(given => given is not none) { return "already_settled" }
  if @is_billed(work) { return "already_confirmed" }
  is_one_stretch = every slot in first..end { @evidence(slot) == @evidence(first) }
  if is_one_stretch { none } else { "several_stretches" }
}

fn Model.record(edit self, first: Int, end: Int, given: Given) {
  for slot in first..end { @answers[slot] = given }
}

// Takes the action on both the server and the model, and expects them to agree on whether it's
// done.
pub fn Model.act(edit self, ann: TestClient, clerk: TestClient, action: Action) {
  match action {
    :edit_document(first, extra, is_draft) => {
      (end, name) = (min(first + extra + 1, slot_count), if is_draft { "draft" } else { "ACME-1" })
      expect submit(ann, [edit_of(name, time_of(first), time_of(end))]).status() == 200
      for slot in first..end { @documents[slot].add(name) }
    }
    :give(first, extra, work) => {
      end = min(first + extra + 1, slot_count)
      reply = answer(ann, time_of(first), time_of(end), work.matter, work.task)
      if @refusal(first, end, work) is some(code) {
        expect reply.status() == 409 and reply.text_at("error") == code
      } else {
        expect reply.status() == 201
        @record(first, end, Given { id: reply.text_at("id"), work })
      }
    }
    :give_together(one, second, third) => {
      batch = [some(one), second, third].filter_map(said => said)
      sent = batch.map(
        (Said { first, extra, work }) => (Int(first), min(first + extra + 1, slot_count), work)
      )
      bodies = sent.map(
        ((first, end, work)) => dated(time_of(first), time_of(end), work.matter, work.task)
      )

      // It's first tried and undone, which has to leave no mark.
      before = all_seen(ann)
      tried = send_batch(ann, bodies)
      if tried.status() == 201 { _ = ann.delete("/batches/{tried.text_at("id")}") }
      expect all_seen(ann) == before
      @expect_batch(sent, send_batch(ann, bodies))
    }
    :accept_proposals => {
      proposals = ann.get(proposed_this_week)
      sent = List.filled_by(proposals.int_at("answers.size"), i => proposal(proposals, i))
      likely = ann.get("/questions?first=2027-02-23&last=2027-02-23").body.count(`"doubtful":false`)
      expect sent.size + proposals.int_at("held.size") == likely
      if sent.is_empty() { return }
      reply = send_back(ann, proposals)
      expect reply.status() == 201
      @expect_batch(sent, reply)
    }
    :undo(which) => {
      if @batches.is_empty() { return }
      id = copy @batches[which % @batches.size]
      left = @answers.filter_map(given => given).filter(given => given.batch == some(id))
      status = ann.delete("/batches/{id}").status()
      is_billed = left.any(given => @is_billed(given.work))
      expect status == if left.is_empty() { 404 } else if is_billed { 409 } else { 204 }
      if status != 204 { return }
      for edit each in @answers {
        if each?.batch == some(id) { each = none }
      }
    }
    :withdraw(slot) => {
      given = copy @answers[slot] else return
      status = ann.delete("{tuesday}/answers/{given.id}").status()
      expect status == if @is_billed(given.work) { 409 } else { 204 }
      if status != 204 { return }
      for edit each in @answers {
        if each == some(given) { each = none }
      }
    }
    :hand_over(slot) => {
      // Where she hasn't answered, this tries the task that the guesses point to.
      work = @answers[slot]?.work else Work.lease
      if work == :lunch { return }
      minutes = slot_minutes * @answers.count(given => given?.work == some(work))
      reply = confirm(ann, work.matter, minutes, "Worked on it", work.task)
      expect reply.status() == if minutes > 0 and not @is_billed(work) { 201 } else { 409 }
      if reply.status() != 201 { return }
      @billed.push(Billed { id: reply.text_at("confirmed.id"), work, minutes })
    }
    :recall(which) => {
      if @billed.is_empty() { return }
      entry = @billed[which % @billed.size]
      status = ann.delete("{tuesday}/entries/{entry.id}").status()
      expect status == if entry.is_accepted { 409 } else { 204 }
      if status == 204 { _ = @billed.remove(which % @billed.size) }
    }
    :set_accepted(which, is_accepted) => {
      if @billed.is_empty() { return }
      edit entry = @billed[which % @billed.size]
      reply = clerk.post("/entries/{entry.id}/{if is_accepted { "accept" } else { "release" }}", "")
      expect reply.status() == if entry.is_accepted == is_accepted { 409 } else { 200 }
      entry.is_accepted = is_accepted
    }
    :crash => {
      kill()
      start([])
    }
  }
}

// A batch is as its answers would be one by one, unless one of them is refused.
fn Model.expect_batch(edit self, sent: [(Int, Int, Work)], reply: Reply) {
  var trial = copy self
  for index, (first, end, work) in sent {
    if trial.refusal(first, end, work) is some(code) {
      expect reply.status() == 409 and reply.text_at("error") == code
      expect reply.int_at("index") == index
      return
    }

    trial.record(first, end, Given { id: "", work })
  }

  expect reply.status() == 201
  batch = reply.text_at("id")
  @batches.push(batch)
  for index, (first, end, work) in sent {
    @record(first, end, Given { id: reply.text_at("answers.{index}.id"), work, batch })
  }
}

fn proposal(reply: Reply, i: Int) -> (Int, Int, Work) {
  slots = List.filled_by(slot_count + 1, slot => at(time_of(slot)))
  is_billable = reply.json_at("answers.{i}.not_billable") == "false"
  matter = if is_billable { reply.text_at("answers.{i}.matter") } else { "" }
  task = reply.text_at("answers.{i}.task")
  (
    slots.find(reply.text_at("answers.{i}.start")) else panic("it starts between slots"),
    slots.find(reply.text_at("answers.{i}.end")) else panic("it ends between slots"),
    Work.all.first_where(it => it.matter == matter and it.task == task) else panic("no such task"),
  )
}

pub fn Model.expect_entries(self, clerk: TestClient) {
  for status in ["waiting", "accepted"] {
    listed = clerk.get("/entries?status={status}")
    expected = @billed.filter(entry => entry.is_accepted == (status == "accepted"))
    expect listed.int_at("items.size") == expected.size
    for i, entry in expected {
      var rounded = 0
      while rounded < entry.minutes { rounded += entry.work.increment }
      expect listed.text_at("items.{i}.id") == entry.id
      expect listed.text_at("items.{i}.matter") == entry.work.matter
      expect listed.int_at("items.{i}.time.worked_minutes") == entry.minutes
      expect listed.int_at("items.{i}.time.rounding_minutes") == rounded - entry.minutes
      expect listed.int_at("items.{i}.time.billed_minutes") == rounded
    }
  }
}

// Returns each run of unanswered slots that have the same evidence, as its start, its minutes and
// its minutes of pause.
fn Model.open_stretches(self) -> List<(Text, Int, Int)> {
  recorded = List
    .filled_by(slot_count, slot => slot)
    .filter(slot => @answers[slot] is not none or not @documents[slot].is_empty())
  var open = List<(Text, Int, Int)>()
  (first, last) = (recorded.first() else return [], recorded.last() else return [])
  for slot in first..=last {
    if @answers[slot] is not none { continue }
    if slot > first and @answers[slot - 1] is none and @evidence(slot - 1) == @evidence(slot) {
      open[open.size - 1].1 += slot_minutes
    } else {
      open.push((at(time_of(slot)), slot_minutes, 0))
    }

    if @is_pause(slot) { open[open.size - 1].2 += slot_minutes }
  }

  open
}

pub fn Model.expect_questions(self, ann: TestClient) {
  reply = ann.get("/questions?first=2027-02-22&last=2027-02-23")
  asked = List.filled_by(reply.int_at("questions.size"), i => {
    confidence = if reply.int_at("questions.{i}.guesses.size") == 0 {
      0
    } else {
      reply.int_at("questions.{i}.guesses.0.confidence")
    }

    expect reply.json_at("questions.{i}.doubtful") == "{confidence < 75}"
    (
      confidence >= 75,
      -reply.int_at("questions.{i}.minutes"),
      reply.text_at("questions.{i}.start"),
      reply.int_at("questions.{i}.pause_minutes"),
    )
  })

  open = @open_stretches()
  expect asked.is_sorted()
  expect asked.map(((_, size, start_text, paused)) => (start_text, -size, paused)).sorted() == open
  expect reply.int_at("open_minutes") == open.sum(stretch => stretch.1)
}
