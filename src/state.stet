// The stored data, and the rules that every change to it follows.
import server/saved_state { Tx }
import server/store

pub type Role = lawyer | billing | no_access

// What the manager has decided about an account. An account without a row has no access.
pub data Person { name: Text, role: Role }

pub type State {
  pub people: store.Table<Text, Person> = store.Table(),  // by account id
}

pub State is store.Tables

pub const database = saved_state.Database<State>.new()

// The manager's role in server/members. Every other account has 0.
pub const manager_role = 1

pub State is saved_state.Stored {
  keeps_members = true

  // This runs after every change, whichever route made it. If a rule is broken, nothing is saved.
  fn rules(before: State, after: State, edit tx: Tx) {
    // A new table won't compile until it's listed here.
    State { people } = after

    set_by_manager = people.all_changes(before.people, (_, _, _) => tx.role >= manager_role)
    tx.guard_rule("only the manager gives out roles", set_by_manager)
  }
}
