// The stored data, and the rules that every change to it follows.
import time { Date }
import unicode
import server/private_rows { Private, Reader }
import server/saved_state { Tx }
import server/store
import ./evidence { Trace }
import ./learning { History }
import ./mentions { is_word_char }
import ./pairing
import ./sheet { Answer, Confirmation, Sheet }
import ./terms { Charge, Narrative, Terms }

pub type Role = lawyer | billing | no_access

// What a manager has decided about an account. An account without a row has no access.
pub data Person { name: Text, role: Role }

// Names a client or a matter, as in "ACME-1". It's in capitals so that it has one spelling.
pub type Code = Text
  where 1 <= it.size <= 40 and it.bytes.all(c => c is 'A'..='Z' | '0'..='9' | '-'),
    "must be 1 to 40 capital letters, digits and hyphens"

pub type Name = Text where it.size <= 300 and not it.is_blank(), "must be 1 to 300 bytes"

// A word that suggests a matter when it's in a trace, such as a party's name.
pub type Keyword = Text
  where 1 <= it.size <= 100 and it.char_list().all(c => is_word_char(c)),
    "must be one word of letters, digits and hyphens"

pub type Keywords = List<Keyword> where it.size <= 50

pub data Client { name: Name, terms: Terms }
pub data Matter { client: Code, name: Name, keywords: Keywords }

pub data MatterIndexes { keyword: store.Index<Text> }

pub MatterIndexes is store.Indexes<Text, Matter> {
  fn add_keys(edit self, _code: Text, matter: Matter) {
    for keyword in matter.keywords {
      @keyword.add(unicode.name_key(keyword))
      @keyword.add(evidence.contact_key(keyword))  // It may be a phone number.
    }
  }
}

// Billing accepts an entry before they invoice it. Until then, its lawyer can recall it.
pub type Status = waiting | accepted

// All that billing staff learn of a lawyer's day. It has no trace, task name or time of day.
pub data Entry {
  lawyer_id: Text,
  date: Date,
  client: Text,
  matter: Text,
  narrative: Narrative,
  charge: Charge,
  status: Status,
}

pub data EntryIndexes { status_and_date: store.Index<(Text, Date)> }

pub EntryIndexes is store.Indexes<Text, Entry> {
  fn add_keys(edit self, _id: Text, entry: Entry) {
    @status_and_date.add((entry.status.name, entry.date))
  }
}

pub type State {
  pub people: store.Table<Text, Person> = store.Table(),  // by account id
  pub clients: store.Table<Text, Client> = store.Table(),  // by code
  pub matters: store.Table<Text, Matter, store.InMemory, MatterIndexes> = store.Table(),  // by code
  pub time_zones: store.Table<Text, Text> = store.Table(),  // by lawyer, for before any move

  // The zone of her days until her next move, by lawyer and the first of those days.
  pub moves: store.Table<(Text, Date), Text> = store.Table(),

  // By lawyer, date and id.
  pub traces: store.Table<(Text, Date, Text), Private<Trace>> = store.Table(),

  // By lawyer and date.
  pub sheets: store.Table<(Text, Date), Private<Sheet>> = store.Table(),

  // By lawyer and the hash of a clue. journal.stet keeps it in step with the traces and sheets.
  pub histories: store.Table<(Text, [u8; 32]), Private<History>> = store.Table(),
  pub learning_edition: Int = 0,  // the `learning.edition` that the histories follow

  // By id.
  pub entries: store.Table<Text, Entry, store.InMemory, EntryIndexes> = store.Table(),
}

pub State is store.Tables

pub const database = saved_state.Database<State>.new()

// A manager's role in server/members is this or higher. Every other account has 0.
pub const manager_role = 1

pub fn State.role_of(self, user_id: Str) -> Role {
  claim result == if @people.row(user_id) is some(person) { person.role } else { Role.no_access }

  @people.get(user_id)?.role else :no_access
}

// Returns the code and the client of a matter that's in an answer.
pub fn State.client_of(self, matter: Str) -> (Text, Client) {
  code = @matters.get(matter)?.client else panic("a matter is never removed")
  (code, @clients.get(code) else panic("a client is never removed"))
}

pub fn State.has_days(self, lawyer_id: Str) -> Bool {
  @traces.count_under(lawyer_id) > 0 or @sheets.count_under(lawyer_id) > 0
}

pub fn State.has_days_from(self, lawyer_id: Str, from: Date) -> Bool {
  claim result == not @is_blank_from(lawyer_id, from)

  @traces.all().under(lawyer_id).reversed().limit(1).keys().any(last => last.1 >= from)
    or @sheets.all().under(lawyer_id).reversed().limit(1).keys().any(last => last.1 >= from)
}

// She has no trace and no answer on that date or a later one.
pub spec fn State.is_blank_from(self, lawyer_id: Str, from: Date) -> Bool {
  (every key: (Text, Date, Text) {
    @traces.row(key) is none or key.0 != lawyer_id or key.1 < from
  })
    and every key: (Text, Date) {
      @sheets.row(key) is none or key.0 != lawyer_id or key.1 < from
    }
}

// Returns each move's first date and zone, in order of date.
pub fn State.moves_of(self, lawyer_id: Str) -> List<(Date, Text)> {
  @moves.all().under(lawyer_id).to_list().map((((_, from), name)) => (from, name))
}

pub State is saved_state.Stored {
  keeps_members = true

  // This runs after every change, whichever route made it. If a rule is broken, nothing is saved.
  fn rules(before: State, after: State, edit tx: Tx) {
    // A new table won't compile until it's listed here.
    State {
      people,
      clients,
      matters,
      time_zones,
      moves,
      traces,
      sheets,
      histories,
      learning_edition,
      entries,
    } = after

    is_billing = before.role_of(tx.user_id) == :billing

    // The server lists each manager as it starts, which gives him no role.
    set_by_manager = people.all_changes(before.people, (_, earlier, new) => {
      tx.role >= manager_role
        or (tx.user_id == "" and earlier is none and new?.role == some(Role.no_access))
    })

    kept_set_by_manager = tx.keeps_rule("only the manager gives out roles", set_by_manager)
    proved require kept_set_by_manager

    by_billing = clients.all_changes(before.clients, (_, _, new) => is_billing and new is not none)
      and matters.all_changes(before.matters, (_, _, new) => is_billing and new is not none)
    kept_by_billing =
      tx.keeps_rule("only billing staff edit clients and matters, and never remove one", by_billing)
    proved require kept_by_billing

    // Otherwise, minutes that a lawyer gave to one client would pass to another.
    has_one_client = matters.all_changes(before.matters, (_, earlier, new) => {
      new is some(matter)
        and clients.has(matter.client)
        and (earlier is none or earlier?.client == some(matter.client))
    })

    kept_has_one_client = tx.keeps_rule("a matter belongs to one client for good", has_one_client)
    proved require kept_has_one_client

    // In another zone her days would begin at other times, and could overlap those already saved.
    // This doesn't call `has_days`, or a slip there would change the rule along with the route.
    is_zone_free = time_zones.all_changes(before.time_zones, (id, _, _) => {
      id == tx.user_id and before.traces.count_under(id) == 0 and before.sheets.count_under(id) == 0
    })

    kept_is_zone_free =
      tx.keeps_rule("a lawyer sets her own zone, and only while she has no days", is_zone_free)
    proved require kept_is_zone_free

    // Adding or dropping a move changes no day before its own date. `has_days_from` has its own
    // claim.
    is_move_free = moves.all_changes(before.moves, ((id, from), _, _) => {
      id == tx.user_id and not before.has_days_from(id, from)
    })

    kept_is_move_free =
      tx.keeps_rule("a lawyer changes her own moves, and only after her last day", is_move_free)
    proved require kept_is_move_free

    own_rows = traces.all_changes(before.traces, (key, _, new) => is_own(tx, key.0, new?.owner))
      and sheets.all_changes(before.sheets, (key, _, new) => is_own(tx, key.0, new?.owner))
      and histories.all_changes(before.histories, (key, _, new) => is_own(tx, key.0, new?.owner))
    kept_own_rows = tx.keeps_rule("a lawyer changes only her own private rows", own_rows)
    proved require kept_own_rows

    at_start = learning_edition == before.learning_edition or tx.user_id == ""
    kept_at_start = tx.keeps_rule("nobody who's signed in changes the learning's edition", at_start)
    proved require kept_at_start

    is_hers = entries.all_changes(before.entries, (_, earlier, new) => match (earlier, new) {
      (none, some(entry)) | (some(entry), none) =>
        entry.lawyer_id == tx.user_id and entry.status == :waiting
      else => true
    })

    kept_is_hers =
      tx.keeps_rule("only its lawyer adds or recalls an entry, and not once it's accepted", is_hers)
    proved require kept_is_hers

    only_status = entries.all_changes(before.entries, (_, earlier, new) => match (earlier, new) {
      (some(was), some(entry)) => is_billing and entry == Entry { ..was, status: entry.status }
      else => true
    })

    kept_only_status =
      tx.keeps_rule("only billing staff edit an entry, and only its status", only_status)
    proved require kept_only_status

    is_priced = entries.all_changes(before.entries, (_, earlier, new) => match (earlier, new) {
      (none, some(entry)) => matters.get(entry.matter)?.client == some(entry.client)
        and clients.get(entry.client)?.terms.increment_minutes == some(entry.charge.increment)
      else => true
    })

    kept_is_priced = tx.keeps_rule("a new entry has its matter's client and increment", is_priced)
    proved require kept_is_priced

    is_described = entries.all_changes(before.entries, (_, earlier, new) => match (earlier, new) {
      (none, some(entry)) =>
        clients.get(entry.client) is some(client) and client.terms.are_met_by(entry.narrative)
      else => true
    })

    tx.guard_rule("a new entry is described as its client requires", is_described)

    // The same rule, for the prover. It can't show that splitting a text into words always returns,
    // which `keeps_rule` would need.
    if not tx.skips_proof {
      proved require every id: Text {
        if before.entries.row(id) is none and entries.row(id) is some(entry) {
          clients.row(entry.client) is some(client)
            and if client.terms.are_met_by(entry.narrative) returns is_met { is_met }
        }
      }
    }

    // This is the only code that opens a private row without a `Lawyer`. Only a Bool comes of it.
    reader = private_rows.read_as(tx.user_id)

    // So an answer never comes or goes as a side effect of a trace or an entry, and none is edited.
    does_nothing_else = traces.all_changes(before.traces, (_, _, _) => false)
      and entries.all_changes(before.entries, (_, _, _) => false)
    only_answers = sheets.all_changes(before.sheets, (_, earlier, new) => {
      (was, now) = (answers_in(earlier, reader), answers_in(new, reader))
      now == was or (does_nothing_else and (has_more(now, was) or has_more(was, now)))
    })

    kept_only_answers =
      tx.keeps_rule("answers are given or withdrawn by themselves, and never edited", only_answers)
    proved require kept_only_answers

    entries_match = entries.all_changes(before.entries, (id, earlier, new) => match (earlier, new) {
      (none, some(entry)) => after.confirmed(reader, entry.date).any(task => task.entry_id == id)
      (some(entry), none) => after.confirmed(reader, entry.date).all(task => task.entry_id != id)
      else => true
    })

    sheets_match = sheets.all_changes(before.sheets, ((_, date), _, _) => {
      now = after.confirmed(reader, date)
      now.all(task => entries.get(task.entry_id) is some(entry) and entry.is_for(date, task))
        and before.confirmed(reader, date)
          .all(task => now.has(task) or not entries.has(task.entry_id))
    })

    tx.guard_rule(
      "billing has just the entries that were confirmed",
      entries_match and sheets_match,
    )

    // That guard only reads what changed. This says the same of all that's saved.
    if not tx.skips_proof {
      proved require if pairing.holds(before) { pairing.holds(after) }
    }
  }
}

// `new_owner` is none for a row that's being removed.
fn is_own(tx: Tx, key_owner: Str, new_owner: Text?) -> Bool {
  key_owner == tx.user_id and (new_owner is none or new_owner == some(tx.user_id))
}

fn answers_in(stored: Private<Sheet>?, reader: Reader) -> List<Answer> {
  (stored else return []).read(reader)?.answers else []
}

// Returns whether `longer` has all of `shorter`'s answers, and more.
fn has_more(longer: [Answer], shorter: [Answer]) -> Bool {
  claim result == (longer.size > shorter.size and every answer in shorter { longer.has(answer) })

  if longer.size <= shorter.size { return false }
  known = Set.of(longer)
  shorter.all(answer => known.has(answer))
}

fn State.confirmed(self, reader: Reader, date: Date) -> List<Confirmation> {
  stored = @sheets.get((reader.owner, date)) else return []
  stored.read(reader)?.confirmed else []
}

fn Entry.is_for(self, date: Date, confirmation: Confirmation) -> Bool {
  @date == date and @matter == confirmation.task.matter and @charge.worked == confirmation.worked
}

// A lawyer's sheet for one date, for proofs. `day` is her id and the date.
spec fn State.sheet_on(self, day: (Text, Date)) -> Sheet? {
  stored = try @sheets.row(day)
  stored.read(private_rows.read_as(day.0))
}

pub spec fn State.answers_on(self, day: (Text, Date)) -> [Answer] {
  if @sheet_on(day) is some(sheet) { sheet.answers } else { [] }
}

pub spec fn State.confirmed_on(self, day: (Text, Date)) -> [Confirmation] {
  if @sheet_on(day) is some(sheet) { sheet.confirmed } else { [] }
}
