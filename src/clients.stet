// The firm's clients and their matters, which billing staff keep and lawyers read.
import error
import json { Json }
import server/http { Request, Response, SignedIn }
import server/verbs { Verbs }
import ./access
import ./paging { Listing, Wanted }
import ./state { Client, Code, database, Keywords, Matter, Name, State }
import ./terms { Terms }
import ./wording { words_of }

pub fn add_routes(edit router: http.Router<Text>) {
  router.read("GET /clients", list_clients)
  router.write("PUT /clients/:code", put_client)
  router.read("GET /matters", list_matters)
  router.write("PUT /matters/:code", put_matter)
}

pub data NewClient is Json { name: Name, terms: Terms }
  where terms.banned_phrases.all(phrase => not words_of(phrase).is_empty()),
    "needs a word in each banned phrase"

pub data ClientView is Json { code: Text, name: Text, terms: Terms }

fn list_clients(caller: SignedIn<Text>, request: Request, wanted: Wanted) -> Listing<ClientView> {
  database.read(request, state => client_listing(state, caller.id, wanted))
}

pub fn client_listing(state: State, user_id: Str, wanted: Wanted) -> Listing<ClientView> {
  access.permit_colleague(state, user_id)
  page = state.clients.all().page(wanted.cursor, wanted.limit, (code, client) => {
    ClientView { code, name: client.name, terms: client.terms }
  })

  Listing { items: page.items, next: page.next }
}

fn put_client(caller: SignedIn<Text>, request: Request, code: Code, new: NewClient) -> Response {
  database.write(request, caller, (state, tx) => save_client(edit state, tx.user_id, code, new))
}

pub fn save_client(edit state: State, user_id: Str, code: Code, new: NewClient) -> Response {
  access.permit_billing(state, user_id)
  state.clients.put(code, Client { name: new.name, terms: new.terms })
  http.json_of(200, ClientView { code, name: new.name, terms: new.terms })
}

pub data NewMatter is Json { client: Code, name: Name, keywords: Keywords = [] }
pub data MatterView is Json { code: Text, client: Text, name: Text, keywords: Keywords }

fn matter_view(code: Str, matter: Matter) -> MatterView {
  MatterView { code, client: matter.client, name: matter.name, keywords: matter.keywords }
}

fn list_matters(caller: SignedIn<Text>, request: Request, wanted: Wanted) -> Listing<MatterView> {
  database.read(request, state => matter_listing(state, caller.id, wanted))
}

pub fn matter_listing(state: State, user_id: Str, wanted: Wanted) -> Listing<MatterView> {
  access.permit_colleague(state, user_id)
  page = state.matters.all()
    .page(wanted.cursor, wanted.limit, (code, matter) => { matter_view(code, matter) })

  Listing { items: page.items, next: page.next }
}

fn put_matter(caller: SignedIn<Text>, request: Request, code: Code, new: NewMatter) -> Response {
  database.write(request, caller, (state, tx) => save_matter(edit state, tx.user_id, code, new))
}

pub fn save_matter(edit state: State, user_id: Str, code: Code, new: NewMatter) -> Response {
  access.permit_billing(state, user_id)
  if not state.clients.has(new.client) {
    fail error.bad_request("there's no such client", code: "unknown_client")
  }

  if state.matters.get(code) is some(saved) and saved.client != new.client {
    fail error.conflict("a matter can't move to another client", code: "other_client")
  }

  matter = Matter { client: new.client, name: new.name, keywords: new.keywords }
  state.matters.put(code, matter)
  http.json_of(200, matter_view(code, matter))
}

pub fn check_matter(state: State, code: Str) {
  if not state.matters.has(code) {
    fail error.bad_request("there's no such matter", code: "unknown_matter")
  }
}
