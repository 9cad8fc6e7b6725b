// Signing up, logging in and changing a password. People choose their own, so the manager can't log
// in as a lawyer. A new account can do nothing until the manager gives it a role.
import error
import json { Json }
import settings
import server/account
import server/http { Anyone, NoLimit, Request, Response, SignedIn, Staff }
import server/members
import server/rules
import server/verbs { Verbs }
import ./access { is_manager, rank_of }
import ./paging { Listing, Wanted }
import ./state { database, manager_rank, no_rank, Person, Role }

pub fn add_routes(edit router: http.Router<Text>) {
  router.write("POST /logout", log_out)
  router.read("GET /people", list)
  router.write("PUT /people/:id", appoint)

  // These hash a password, so they get a longer time limit.
  router.with(members.slow, group => {
    group.write("POST /join", join)
    group.write("POST /login", log_in)
    group.write("POST /password", change_password)
  })
}

// server/members limits how often these two are called.
fn join(_: Anyone<NoLimit>, request: Request) -> Response {
  members.sign_up_by_name(request, database)
}

fn log_in(_: Anyone<NoLimit>, request: Request) -> Response {
  members.log_in_by_name(request, database)
}

fn log_out(caller: SignedIn<Text>, request: Request) -> Response {
  members.log_out(request, caller, database)
}

// server/members limits wrong guesses at the old password, and ends all of the caller's sessions.
fn change_password(caller: SignedIn<Text>, request: Request) -> Response {
  current = account.password_in(request, "old_password")
  new = account.password_in(request, "new_password")
  members.new_password(request, caller, current, new, database, (_, member) => member.to_response())
}

// Makes the manager whom the settings name, unless that name has been used. He outranks all those
// before him, so he can remove them, and the newest can't be removed. Call this before serving.
pub fn set_up_managers() {
  accounts = database.members()
  highest = accounts.list().items.map(member => rank_of(member)).max() else no_rank

  // A name that's taken adds nobody, but the library warns unless its owner has the rank given.
  is_taken = settings.text("MANAGER_NAME") is some(name) and accounts.by_name(name) is not none
  rank = if is_taken { manager_rank } else { max(highest + 1, manager_rank) }
  members.add_admin_from_env("MANAGER_NAME", "MANAGER_PASSWORD", database, rank)

  // Each has to be listed, so that the next one can find him.
  for member in database.members().list().items {
    if not is_manager(member) or database.state().people.has(member.id) { continue }
    database.change(rules.no_caller(), (state, _) => {
      state.people.insert(member.id, Person { name: member.name, role: :no_access })
    })
  }
}

data Appointment is Json { role: Role }
data PersonView is Json { id: Text, name: Text, role: Role, manager: Bool }

fn view(accounts: members.Members, id: Str, person: Person) -> PersonView {
  member = accounts.get(id) else panic("an account is never removed")
  PersonView { id, name: person.name, role: person.role, manager: is_manager(member) }
}

// Lists the managers, and everyone whose role has been set.
fn list(caller: Staff<Text>, request: Request, wanted: Wanted) -> Listing<PersonView> {
  page = database.read(request, state => {
    state.people.all().page(wanted.cursor, wanted.limit, (id, person) => (copy id, copy person))
  })

  // He may have been removed since his request began, and the store only checks that for a write.
  accounts = database.members()
  access.permit_manager(accounts, caller.id)
  Listing { items: page.items.map(((id, person)) => view(accounts, id, person)), next: page.next }
}

fn appoint(caller: Staff<Text>, request: Request, id: Str, new: Appointment) -> Response {
  database.write(request, caller, (state, tx) => {
    member = error.found(tx.members.get(id))
    if access.is_removal(tx, member, new.role) {
      // This fails with 403 unless the caller outranks him.
      members.set_role(edit tx, id, no_rank, members.as_staff(caller), database)
    }

    person = Person { name: member.name, role: new.role }
    state.people.put(id, person)

    // Otherwise a repeated request could replay a reply that their old role allowed.
    tx.withhold_stored_responses(id)
    http.json_of(200, view(tx.members, id, person))
  })
}
