// Rebuilds a lawyer's timesheet from her calendar, calls and document edits. README.md describes
// the API, and NOTES.md lists the rules that must always hold.

import cores
import settings
import system
import server/auth
import server/config
import server/http
import server/members
import server/private_rows
import server/saved_state
import ./accounts
import ./access
import ./batches
import ./billing
import ./clients
import ./days
import ./entries
import ./guessing
import ./moves
import ./privacy
import ./proposals
import ./questions
import ./rebuild
import ./relearning
import ./sheet
import ./traces
import ./state { database, manager_rank }

// A lawyer's private rows can be opened only for her. The first three functions here claim whom
// they do it for, and the rules show nothing to anyone.
claim never uses private_rows.read_as except [
  access.reader_for,
  access.writer_for,
  access.stand_in_for,
  state.State.rules,
]

// Without her being signed in, they're opened only to work out her own histories again.
claim never uses access.stand_in_for except [relearning.run]

// No guess is billed. Each of these five changes to a sheet has just these routes, and a route that
// saves anything never works out a guess.
claim never uses sheet.Sheet.settle except [days.answer, batches.give]
claim never uses sheet.Sheet.withdraw except [days.withdraw]
claim never uses sheet.Sheet.withdraw_batch except [batches.undo]
claim never uses sheet.Sheet.confirm except [entries.confirm]
claim never uses sheet.Sheet.recall except [entries.recall]
claim never uses guessing.guesses except [days.show, questions.ask, proposals.propose]
claim never uses rebuild.Rebuilt.guesses except [days.show, questions.ask, proposals.propose]

fn add_routes(edit router: http.Router<Text>) {
  accounts.add_routes(edit router)
  clients.add_routes(edit router)
  moves.add_routes(edit router)
  traces.add_routes(edit router)
  days.add_routes(edit router)
  batches.add_routes(edit router)
  questions.add_routes(edit router)
  proposals.add_routes(edit router)
  entries.add_routes(edit router)
  billing.add_routes(edit router)
  router.health("/healthz", () => true)
}

fn sign_in(request: http.SignInRequest) -> auth.SignIn<Text> {
  members.identify_caller(request, database.members())
}

// HOST and PORT say where to listen, and DATA is the folder for the data. MANAGER_NAME and
// MANAGER_PASSWORD make a manager, who gives out roles.
fn main() {
  system.private_file_modes()  // so that this machine's other users can't read what it saves
  host = settings.host("HOST") else "127.0.0.1"
  port = settings.port("PORT") else 8080

  http_config = http.Config {
    max_body: 65_536,
    staff_role: manager_rank,
    logged_params: ["id"],  // The log shows each write's :id, so it mustn't be a secret.
  }

  // Check the settings first, since opening the data may upgrade it, and that can't be undone.
  http_config.validate(host)

  // One batch can change over a million histories, which is more than the default allows.
  opened = database.open(saved_state.Options { max_change_bytes: 1 << 30 })
  operator = opened.operator()
  with saved_state.Store = take opened {
    relearning.run(operator)
    accounts.set_up_managers()
    cores.each(config.core_count(port), _ => {
      http.serve(
        host,
        port,
        http_config,
        sign_in,
        http.coded_errors,
        add_routes,
        store: database.upkeep(),
      )
    })
  }
}
