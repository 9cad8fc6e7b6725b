// Works every lawyer's histories out again, if they were saved by another edition of the learning.
// Otherwise withdrawing an old answer wouldn't take away just what it taught.
import server/rules
import server/saved_state { Operator }
import ./access
import ./journal
import ./learning
import ./state { database }

const rows_per_change = 10_000

// Call this before serving. If it's cut short, the next start does it all again.
pub fn run(operator: Operator) {
  if database.state().learning_edition == learning.edition { return }
  for lawyer_id in database.state().time_zones.all().keys() {
    for keys in database.state().histories.keys_in(:under(lawyer_id)).chunks(rows_per_change) {
      database.change(rules.no_caller(), (state, tx) => {
        tx.act_for(operator, lawyer_id)
        for (_, hash) in keys { state.histories.remove((tx.user_id, hash)) }
      })
    }

    for (_, date) in database.state().sheets.keys_in(:under(lawyer_id)) {
      database.change(rules.no_caller(), (state, tx) => {
        lawyer = access.stand_in_for(state, edit tx, operator, lawyer_id)
        journal.learn_day(edit state, lawyer, date)
      })
    }
  }

  database.change(rules.no_caller(), (state, _) => state.learning_edition = learning.edition)
}
