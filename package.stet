stet 55 sha384:26ddffcae810c9e652173bd82c143449b901fbec22662ef3d37be99e9c436ea6b13803723d2f2c6d0cbd96cded67af8a

// All that this program may access. If its code needs more, stet check says what to add.
limits src/main.stet
  may listen on ($HOST or 127.0.0.1):($PORT or 8080)
  may read $BACKUP_SENT
  // `including` lets an operator link a subfolder to another disk, which they name in MORE_DATA.
  may edit ($DATA or data) including $MORE_DATA
  // Billing's routes, among others, have no way to a lawyer's private rows.
  only src/batches, src/days, src/entries, src/proposals, src/questions, src/traces may use src/access.reader_for, src/access.writer_for
  // An Operator can act for anyone, so only main has one, for relearning before it serves.
  only src/main may use saved_state.OpenStore.operator, src/relearning.run
  only src/access, src/relearning may use saved_state.Tx.act_for
  // People set only their own passwords, by members.new_password.
  nobody may use members.set_password, server/password_reset
  // So only a manager who outranks another can remove him, and the firm always has one.
  nobody may use members.allowed_by_app, members.as_self, members.delete_account
  // So the store's proved rules cover every change.
  nobody may use saved_state.Tx.skip_proof
