// The stored data. The rules that every change to it follows are in rules.stet.
part rules

import time { Date }
import unicode
import server/private_rows { Private, Reader }
import server/saved_state { Tx }
import server/store
import ./evidence { Trace }
import ./learning { History }
import ./mentions { is_word_char }
import ./pairing
import ./sheet { Answer, Confirmation, Sheet }
import ./terms { Charge, Narrative, Terms }

pub type Role = lawyer | billing | no_access

// What a manager has decided about an account. An account without a row has no access.
pub data Person { name: Text, role: Role }

// Names a client or a matter, as in "ACME-1". It's in capitals so that it has one spelling.
pub type Code = Text
  where 1 <= it.size <= 40 and it.bytes.all(c => c is 'A'..='Z' | '0'..='9' | '-'),
    "must be 1 to 40 capital letters, digits and hyphens"

pub type Name = Text where it.size <= 300 and not it.is_blank(), "must be 1 to 300 bytes"

// A word that suggests a matter when it's in a trace, such as a party's name.
pub type Keyword = Text
  where 1 <= it.size <= 100 and it.char_list().all(c => is_word_char(c)),
    "must be one word of letters, digits and hyphens"

pub type Keywords = List<Keyword> where it.size <= 50

pub data Client { name: Name, terms: Terms }
pub data Matter { client: Code, name: Name, keywords: Keywords }

pub data MatterIndexes { keyword: store.Index<Text> }

pub MatterIndexes is store.Indexes<Text, Matter> {
  fn add_keys(edit self, _code: Text, matter: Matter) {
    for keyword in matter.keywords {
      @keyword.add(unicode.name_key(keyword))
      @keyword.add(evidence.contact_key(keyword))  // It may be a phone number.
    }
  }
}

// Billing accepts an entry before they invoice it. Until then, its lawyer can recall it.
pub type Status = waiting | accepted

// All that billing staff learn of a lawyer's day. It has no trace, task name or time of day.
pub data Entry {
  lawyer_id: Text,
  date: Date,
  client: Text,
  matter: Text,
  narrative: Narrative,
  charge: Charge,
  status: Status,
}

pub data EntryIndexes { status_and_date: store.Index<(Text, Date)> }

pub EntryIndexes is store.Indexes<Text, Entry> {
  fn add_keys(edit self, _id: Text, entry: Entry) {
    @status_and_date.add((entry.status.name, entry.date))
  }
}

pub type State {
  pub people: store.Table<Text, Person> = store.Table(),  // by account id
  pub clients: store.Table<Text, Client> = store.Table(),  // by code
  pub matters: store.Table<Text, Matter, store.InMemory, MatterIndexes> = store.Table(),  // by code
  pub time_zones: store.Table<Text, Text> = store.Table(),  // by lawyer, for before any move

  // The zone of her days until her next move, by lawyer and the first of those days.
  pub moves: store.Table<(Text, Date), Text> = store.Table(),

  // By lawyer, date and id.
  pub traces: store.Table<(Text, Date, Text), Private<Trace>> = store.Table(),

  // By lawyer and date.
  pub sheets: store.Table<(Text, Date), Private<Sheet>> = store.Table(),

  // By lawyer and the hash of a clue. journal.stet keeps it in step with the traces and sheets.
  pub histories: store.Table<(Text, [u8; 32]), Private<History>> = store.Table(),
  pub learning_edition: Int = 0,  // the `learning.edition` that the histories follow

  // By id.
  pub entries: store.Table<Text, Entry, store.InMemory, EntryIndexes> = store.Table(),
}

pub State is store.Tables

pub const database = saved_state.Database<State>.new()

// An account's rank says whether it's a manager's, and is apart from its Role. A later manager has
// a higher one. The server's libraries keep it, and call it a `role`.
pub const no_rank = 0
pub const manager_rank = 1  // or higher

pub fn State.role_of(self, user_id: Str) -> Role {
  claim result == if @people.row(user_id) is some(person) { person.role } else { Role.no_access }

  @people.get(user_id)?.role else :no_access
}

// Returns the code and the client of a matter that's in an answer.
pub fn State.client_of(self, matter: Str) -> (Text, Client) {
  code = @matters.get(matter)?.client else panic("a matter is never removed")
  (code, @clients.get(code) else panic("a client is never removed"))
}

pub fn State.has_days(self, lawyer_id: Str) -> Bool {
  @traces.count_under(lawyer_id) > 0 or @sheets.count_under(lawyer_id) > 0
}

pub fn State.has_days_from(self, lawyer_id: Str, from: Date) -> Bool {
  claim result == not @is_blank_from(lawyer_id, from)

  @traces.all().under(lawyer_id).reversed().limit(1).keys().any(last => last.1 >= from)
    or @sheets.all().under(lawyer_id).reversed().limit(1).keys().any(last => last.1 >= from)
}

// She has no trace and no answer on that date or a later one.
pub spec fn State.is_blank_from(self, lawyer_id: Str, from: Date) -> Bool {
  (every key: (Text, Date, Text) {
    @traces.row(key) is none or key.0 != lawyer_id or key.1 < from
  })
    and every key: (Text, Date) {
      @sheets.row(key) is none or key.0 != lawyer_id or key.1 < from
    }
}

// Returns each move's first date and zone, in order of date.
pub fn State.moves_of(self, lawyer_id: Str) -> List<(Date, Text)> {
  @moves.all().under(lawyer_id).to_list().map((((_, from), name)) => (from, name))
}

// A lawyer's sheet for one date, for proofs. `day` is her id and the date.
spec fn State.sheet_on(self, day: (Text, Date)) -> Sheet? {
  stored = try @sheets.row(day)
  stored.read(private_rows.read_as(day.0))
}

pub spec fn State.answers_on(self, day: (Text, Date)) -> [Answer] {
  if @sheet_on(day) is some(sheet) { sheet.answers } else { [] }
}

pub spec fn State.confirmed_on(self, day: (Text, Date)) -> [Confirmation] {
  if @sheet_on(day) is some(sheet) { sheet.confirmed } else { [] }
}
