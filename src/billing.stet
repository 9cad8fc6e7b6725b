// The billing staff's routes. These read only finished entries.
import error
import json { Json }
import time { Date }
import server/http { Request, Response, SignedIn }
import server/verbs { Verbs }
import ./access
import ./entries { ChargeView }
import ./paging { Listing, PageSize }
import ./state { Code, database, Entry, State, Status }

pub fn add_routes(edit router: http.Router<Text>) {
  router.read("GET /entries", list)
  router.write("POST /entries/:id/accept", accept)
  router.write("POST /entries/:id/release", release)
}

data EntryView is Json {
  id: Text,
  date: Date,
  lawyer: Text,
  client: Text,
  matter: Text,
  description: Text,
  activity_code: Text?,
  time: ChargeView,
  status: Status,
}

fn view(state: State, id: Str, entry: Entry) -> EntryView {
  EntryView {
    id,
    date: entry.date,
    lawyer: state.people.get(entry.lawyer_id)?.name else panic("a person is never removed"),
    client: entry.client,
    matter: entry.matter,
    description: entry.narrative.description,
    activity_code: entry.narrative.activity_code,
    time: entries.charge_view(entry.charge),
    status: entry.status,
  }
}

data Wanted is http.Query {
  status: Status = :waiting,
  first: Date?,
  last: Date?,
  client: Code?,
  cursor: Text = "",
  limit: PageSize = 50,
}

// Lists entries by date.
fn list(caller: SignedIn<Text>, request: Request, wanted: Wanted) -> Listing<EntryView> {
  database.read(request, state => {
    access.permit_billing(state, caller.id)
    var rows = state.entries.all_by(it => it.status_and_date).under(wanted.status.name)
    if wanted.first is some(first) { rows = rows.from((wanted.status.name, first)) }
    if wanted.last is some(last) { rows = rows.through((wanted.status.name, last)) }
    page = rows.page(wanted.cursor, wanted.limit, (id, entry) => {
      if wanted.client is some(code) and code != entry.client { return none }
      view(state, id, entry)
    })

    Listing { items: page.items, next: page.next }
  })
}

fn accept(caller: SignedIn<Text>, request: Request, id: Str) -> Response {
  set_status(caller, request, id, :accepted)
}

fn release(caller: SignedIn<Text>, request: Request, id: Str) -> Response {
  set_status(caller, request, id, :waiting)
}

fn set_status(caller: SignedIn<Text>, request: Request, id: Str, status: Status) -> Response {
  database.write(request, caller, (state, tx) => {
    access.permit_billing(state, tx.user_id)
    entry = error.found(state.entries.get(id))

    // If this succeeded twice, two clerks could each go on to invoice the entry.
    if entry.status == status {
      fail error.conflict("it's already {status}", code: "same_status")
    }

    changed = Entry { ..entry, status }
    state.entries.put(id, changed)
    http.json_of(200, view(state, id, changed))
  })
}
