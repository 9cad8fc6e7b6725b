// Signing up, logging in and changing a password. People choose their own, so the manager can't log
// in as a lawyer. A new account can do nothing until the manager gives it a role.
import error
import json { Json }
import server/account
import server/http { Anyone, NoLimit, Request, Response, SignedIn, Staff }
import server/members
import server/verbs { Verbs }
import ./paging { Listing, Wanted }
import ./state { database, Person, Role }

pub fn add_routes(edit router: http.Router<Text>) {
  router.write("POST /logout", log_out)
  router.read("GET /people", list)
  router.write("PUT /people/:id", appoint)

  // These hash a password, so they get a longer time limit.
  router.with(members.slow, group => {
    group.write("POST /join", join)
    group.write("POST /login", log_in)
    group.write("POST /password", change_password)
  })
}

// server/members limits how often these two are called.
fn join(_: Anyone<NoLimit>, request: Request) -> Response {
  members.sign_up_by_name(request, database)
}

fn log_in(_: Anyone<NoLimit>, request: Request) -> Response {
  members.log_in_by_name(request, database)
}

fn log_out(caller: SignedIn<Text>, request: Request) -> Response {
  members.log_out(request, caller, database)
}

// server/members limits wrong guesses at the old password, and ends all of the caller's sessions.
fn change_password(caller: SignedIn<Text>, request: Request) -> Response {
  current = account.password_in(request, "old_password")
  new = account.password_in(request, "new_password")
  members.new_password(request, caller, current, new, database, (_, member) => member.to_response())
}

data Appointment is Json { role: Role }
data PersonView is Json { id: Text, name: Text, role: Role }

// Lists everyone whose role has been set.
fn list(_: Staff<Text>, request: Request, wanted: Wanted) -> Listing<PersonView> {
  database.read(request, state => {
    page = state.people.all().page(wanted.cursor, wanted.limit, (id, person) => {
      PersonView { id, name: person.name, role: person.role }
    })

    Listing { items: page.items, next: page.next }
  })
}

fn appoint(caller: Staff<Text>, request: Request, id: Str, new: Appointment) -> Response {
  database.write(request, caller, (state, tx) => {
    name = error.found(tx.members.get(id)).name
    state.people.put(id, Person { name, role: new.role })

    // Otherwise a repeated request could replay a reply that their old role allowed.
    tx.withhold_stored_responses(id)
    http.json_of(200, PersonView { id, name, role: new.role })
  })
}
