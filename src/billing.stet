// The billing staff's routes. These read only finished entries.
import error
import json { Json }
import time { Date }
import server/http { Request, Response, SignedIn }
import server/store
import server/verbs { Verbs }
import ./access
import ./entries { ChargeView }
import ./paging { Listing, PageSize }
import ./state { Code, database, Entry, Person, State, Status }

pub fn add_routes(edit router: http.Router<Text>) {
  router.read("GET /entries", list)
  router.write("POST /entries/:id/accept", accept)
  router.write("POST /entries/:id/release", release)
}

pub data EntryView is Json {
  id: Text,
  date: Date,
  lawyer: Text,
  client: Text,
  matter: Text,
  description: Text,
  activity_code: Text?,
  time: ChargeView,
  status: Status,
}

fn view(people: store.Table<Text, Person>, id: Str, entry: Entry) -> EntryView {
  EntryView {
    id,
    date: entry.date,
    lawyer: people.get(entry.lawyer_id)?.name else panic("a person is never removed"),
    client: entry.client,
    matter: entry.matter,
    description: entry.narrative.description,
    activity_code: entry.narrative.activity_code,
    time: entries.charge_view(entry.charge),
    status: entry.status,
  }
}

pub data Wanted is http.Query {
  status: Status = :waiting,
  first: Date?,
  last: Date?,
  client: Code?,
  cursor: Text = "",
  limit: PageSize = 50,
}

fn list(caller: SignedIn<Text>, request: Request, wanted: Wanted) -> Listing<EntryView> {
  database.read(request, state => listing(state, caller.id, wanted))
}

// Lists entries by date.
pub fn listing(state: State, user_id: Str, wanted: Wanted) -> Listing<EntryView> {
  access.permit_billing(state, user_id)
  var rows = state.entries.all_by(it => it.status_and_date).under(wanted.status.name)
  if wanted.first is some(first) { rows = rows.from((wanted.status.name, first)) }
  if wanted.last is some(last) { rows = rows.through((wanted.status.name, last)) }
  page = rows.page(wanted.cursor, wanted.limit, (id, entry) => {
    if wanted.client is some(code) and code != entry.client { return none }
    view(state.people, id, entry)
  })

  Listing { items: page.items, next: page.next }
}

fn accept(caller: SignedIn<Text>, request: Request, id: Str) -> Response {
  database.write(request, caller, (state, tx) => set_status(edit state, tx.user_id, id, :accepted))
}

fn release(caller: SignedIn<Text>, request: Request, id: Str) -> Response {
  database.write(request, caller, (state, tx) => set_status(edit state, tx.user_id, id, :waiting))
}

pub fn set_status(edit state: State, user_id: Str, id: Str, status: Status) -> Response {
  access.permit_billing(state, user_id)
  entry = error.found(state.entries.get(id))

  // If this succeeded twice, two clerks could each go on to invoice the entry.
  if entry.status == status {
    fail error.conflict("it's already {status}", code: "same_status")
  }

  changed = Entry { ..entry, status }
  state.entries.put(id, changed)
  http.json_of(200, view(state.people, id, changed))
}
