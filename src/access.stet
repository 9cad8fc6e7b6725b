// Who may do what. Handlers don't test the caller themselves, and they can look inside a lawyer's
// private rows only through a `Lawyer`.
import error
import sha256
import time { Date }
import server/http { SignedIn }
import server/members { Member, Members }
import server/private_rows { Private, Reader }
import server/saved_state { Operator, Tx }
import ./evidence { Clue, Trace }
import ./learning { History }
import ./sheet { Sheet }
import ./state { Entry, manager_rank, Role, State }
import ./zones { Zones }

pub fn rank_of(member: Member) -> Int { member.role }

pub fn is_manager(member: Member) -> Bool { rank_of(member) >= manager_rank }

// Returns whether giving that role ends the member's time as a manager. Nobody removes himself.
pub fn is_removal(tx: Tx, member: Member, role: Role) -> Bool {
  role == :no_access and is_manager(member) and member.id != tx.user_id
}

pub fn permit_manager(accounts: Members, user_id: Str) {
  if not (accounts.get(user_id) is some(member) and is_manager(member)) { fail error.forbidden() }
}

// Lawyers and billing staff may both read the firm's clients and matters.
pub fn permit_colleague(state: State, user_id: Str) {
  if state.role_of(user_id) == :no_access {
    fail error.forbidden("the manager hasn't given you a role", code: "no_role")
  }
}

pub fn permit_billing(state: State, user_id: Str) {
  claim succeeds == (state.people.row(user_id) is some(person) and person.role == :billing)

  if state.role_of(user_id) != :billing {
    fail error.forbidden("this is for billing staff", code: "not_billing")
  }
}

pub fn permit_lawyer(state: State, user_id: Str) {
  claim succeeds == (state.people.row(user_id) is some(person) and person.role == :lawyer)

  if state.role_of(user_id) != :lawyer {
    fail error.forbidden("this is for lawyers", code: "not_a_lawyer")
  }
}

// The right to read one lawyer's private rows.
pub check Lawyer { reader: Reader, pub readonly zones: Zones }

pub fn reader_for(state: State, caller: SignedIn<Text>) -> Lawyer {
  claim if succeeds {
    result.reader.owner == caller.id and state.role_of(caller.id) == :lawyer
  }

  permit_lawyer(state, caller.id)
  Lawyer { reader: private_rows.read_as(caller.id), zones: zones_of(state, caller.id) }
}

// The same, inside a change.
pub fn writer_for(state: State, tx: Tx) -> Lawyer {
  claim if succeeds {
    result.reader.owner == tx.user_id and state.role_of(tx.user_id) == :lawyer
  }

  permit_lawyer(state, tx.user_id)
  Lawyer { reader: private_rows.read_as(tx.user_id), zones: zones_of(state, tx.user_id) }
}

// The same, for a change that the server makes in her name as it starts, even if she has lost her
// role. No route has an `Operator`.
pub fn stand_in_for(state: State, edit tx: Tx, operator: Operator, lawyer_id: Str) -> Lawyer {
  claim if succeeds { result.reader.owner == tx.user_id }

  tx.act_for(operator, lawyer_id)
  Lawyer { reader: private_rows.read_as(tx.user_id), zones: zones_of(state, tx.user_id) }
}

fn zones_of(state: State, user_id: Str) -> Zones {
  name = state.time_zones.get(user_id)
    else fail error.conflict("first set your zone with PUT /time-zone", code: "no_time_zone")
  Zones(name, state.moves_of(user_id))
}

pub fn Lawyer.id(self) -> Str { @reader.owner }

fn Lawyer.open<T: Copy + Owned>(self, stored: Private<T>) -> T {
  stored.read(@reader) else panic("a row under a lawyer's key is hers")
}

// Returns her traces for one day, by id.
pub fn Lawyer.traces(self, state: State, date: Date) -> Map<Text, Trace> {
  var traces = Map<Text, Trace>()
  for row in state.traces.all().under((@id(), date)) { traces[row.key().2] = @open(row.value()) }
  traces
}

pub fn Lawyer.trace(self, state: State, date: Date, id: Str) -> Trace? {
  @open(try state.traces.get((@id(), date, id)))
}

pub fn Lawyer.save_trace(self, edit state: State, date: Date, id: Str, take trace: Trace) {
  state.traces.insert((@id(), date, id), Private(@id(), trace))
}

pub fn Lawyer.sheet(self, state: State, date: Date) -> Sheet {
  claim result.answers == state.answers_on((@id(), date))
  claim result.confirmed == state.confirmed_on((@id(), date))

  @open(state.sheets.get((@id(), date)) else return Sheet())
}

pub fn Lawyer.save_sheet(self, edit state: State, date: Date, take sheet: Sheet) {
  claim state.answers_on((@id(), date)) == sheet.answers
  claim state.confirmed_on((@id(), date)) == sheet.confirmed
  claim state.sheets.differs_only_at(old state.sheets, (@id(), date))

  if sheet.answers.is_empty() {
    state.sheets.remove((@id(), date))
  } else {
    state.sheets.put((@id(), date), Private(@id(), sheet))
  }
}

// Returns the days on which she still has an answer from that batch.
pub fn Lawyer.dates_of_batch(self, state: State, batch: Text) -> List<Date> {
  claim every date: Date {
    result.has(date)
      == any answer in state.answers_on((@id(), date)) { answer.batch == some(batch) }
  }

  dates = state.sheets.keys_in(:under(@id())).map(key => key.1)
  dates.filter(date => @sheet(state, date).answers.any(answer => answer.batch == some(batch)))
}

// Keys aren't private, so this one has a hash in place of the document's or the contact's name.
fn Lawyer.history_key(self, clue: Clue) -> (Text, [u8; 32]) { (@id(), sha256.sha256(Text(clue))) }

pub fn Lawyer.history(self, state: State, clue: Clue) -> History {
  @open(state.histories.get(@history_key(clue)) else return History {})
}

pub fn Lawyer.save_history(self, edit state: State, clue: Clue, take history: History) {
  if history.is_empty() {
    state.histories.remove(@history_key(clue))
  } else {
    state.histories.put(@history_key(clue), Private(@id(), history))
  }
}

// Another lawyer's entry gets 404, as if it didn't exist.
pub fn Lawyer.entry(self, state: State, id: Str) -> Entry {
  if state.entries.get(id) is some(entry) and entry.lawyer_id == @id() { return entry }
  fail error.not_found()
}
