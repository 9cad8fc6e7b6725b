// What the store guarantees. Each rule is checked on every change, and proved for every route.
part of state

pub State is saved_state.Stored {
  keeps_members = true

  // If a change breaks any of these, nothing is saved.
  fn rules(before: State, after: State, edit tx: Tx) {
    // A new table won't compile until it's listed here.
    State {
      people: _,
      clients: _,
      matters: _,
      time_zones: _,
      moves: _,
      traces: _,
      sheets: _,
      histories: _,
      learning_edition: _,
      entries: _,
    } = after

    // People, clients and matters
    only_a_manager_gives_out_roles(before, after, edit tx)
    only_billing_edits_clients_and_matters(before, after, edit tx)
    a_matter_stays_with_its_client(before, after, edit tx)

    // Zones
    she_sets_her_zone_before_any_day(before, after, edit tx)
    she_moves_only_after_her_last_day(before, after, edit tx)

    // Traces, answers and what they teach
    she_changes_only_her_own_private_rows(before, after, edit tx)
    answers_come_and_go_alone_and_unedited(before, after, edit tx)
    only_the_server_sets_the_learning_edition(before, after, edit tx)

    // Entries
    she_adds_or_recalls_her_waiting_entries(before, after, edit tx)
    billing_edits_only_the_status_of_an_entry(before, after, edit tx)
    a_new_entry_has_its_client_and_increment(before, after, edit tx)
    a_new_entry_is_described_as_required(before, after, edit tx)
    billing_has_just_the_confirmed_entries(before, after, edit tx)

    // That last rule only reads what changed. This says the same of all that's saved. Having such a
    // line here is also what passes the other rules' proofs on to the routes.
    if not tx.skips_proof {
      proved require if pairing.holds(before) { pairing.holds(after) }
    }
  }
}

// ## People, clients and matters

// The server lists each manager as it starts, which gives him no role.
fn only_a_manager_gives_out_roles(before: State, after: State, edit tx: Tx) {
  rank = tx.role
  holds = after.people.all_changes(before.people, (_, earlier, new) => {
    rank >= manager_rank
      or (tx.user_id == "" and earlier is none and new?.role == some(Role.no_access))
  })

  kept = tx.keeps_rule("only the manager gives out roles", holds)
  proved require kept
}

fn only_billing_edits_clients_and_matters(before: State, after: State, edit tx: Tx) {
  is_billing = before.role_of(tx.user_id) == :billing
  holds = after.clients.all_changes(before.clients, (_, _, new) => is_billing and new is not none)
    and after.matters.all_changes(before.matters, (_, _, new) => is_billing and new is not none)
  kept = tx.keeps_rule("only billing staff edit clients and matters, and never remove one", holds)
  proved require kept
}

// Otherwise, minutes that a lawyer gave to one client would pass to another.
fn a_matter_stays_with_its_client(before: State, after: State, edit tx: Tx) {
  holds = after.matters.all_changes(before.matters, (_, earlier, new) => {
    new is some(matter)
      and after.clients.has(matter.client)
      and (earlier is none or earlier?.client == some(matter.client))
  })

  kept = tx.keeps_rule("a matter belongs to one client for good", holds)
  proved require kept
}

// ## Zones

// In another zone her days would begin at other times, and could overlap those already saved. This
// doesn't call `has_days`, or a slip there would change the rule along with the route.
fn she_sets_her_zone_before_any_day(before: State, after: State, edit tx: Tx) {
  holds = after.time_zones.all_changes(before.time_zones, (id, _, _) => {
    id == tx.user_id and before.traces.count_under(id) == 0 and before.sheets.count_under(id) == 0
  })

  kept = tx.keeps_rule("a lawyer sets her own zone, and only while she has no days", holds)
  proved require kept
}

// Adding or dropping a move changes no day before its own date. `has_days_from` has its own claim.
fn she_moves_only_after_her_last_day(before: State, after: State, edit tx: Tx) {
  holds = after.moves.all_changes(before.moves, ((id, from), _, _) => {
    id == tx.user_id and not before.has_days_from(id, from)
  })

  kept = tx.keeps_rule("a lawyer changes her own moves, and only after her last day", holds)
  proved require kept
}

// ## Traces, answers and what they teach

fn she_changes_only_her_own_private_rows(before: State, after: State, edit tx: Tx) {
  holds = after.traces.all_changes(before.traces, (key, _, new) => is_own(tx, key.0, new?.owner))
    and after.sheets.all_changes(before.sheets, (key, _, new) => is_own(tx, key.0, new?.owner))
    and after.histories.all_changes(
      before.histories,
      (key, _, new) => is_own(tx, key.0, new?.owner),
    )
  kept = tx.keeps_rule("a lawyer changes only her own private rows", holds)
  proved require kept
}

// `new_owner` is none for a row that's being removed.
fn is_own(tx: Tx, key_owner: Str, new_owner: Text?) -> Bool {
  key_owner == tx.user_id and (new_owner is none or new_owner == some(tx.user_id))
}

// So an answer never comes or goes as a side effect of a trace or an entry, and none is edited.
fn answers_come_and_go_alone_and_unedited(before: State, after: State, edit tx: Tx) {
  reader = reader_of(tx)
  does_nothing_else = after.traces.all_changes(before.traces, (_, _, _) => false)
    and after.entries.all_changes(before.entries, (_, _, _) => false)
  holds = after.sheets.all_changes(before.sheets, (_, earlier, new) => {
    (was, now) = (answers_in(earlier, reader), answers_in(new, reader))
    now == was or (does_nothing_else and (has_more(now, was) or has_more(was, now)))
  })

  kept = tx.keeps_rule("answers are given or withdrawn by themselves, and never edited", holds)
  proved require kept
}

// Only the rules open a private row without a `Lawyer`, and only a Bool comes of it.
fn reader_of(tx: Tx) -> Reader { private_rows.read_as(tx.user_id) }

fn answers_in(stored: Private<Sheet>?, reader: Reader) -> [Answer] {
  sheet = (stored else return []).read(reader) else return []
  sheet.answers
}

// Returns whether `longer` has all of `shorter`'s answers, and more.
fn has_more(longer: [Answer], shorter: [Answer]) -> Bool {
  claim result == (longer.size > shorter.size and every answer in shorter { longer.has(answer) })

  if longer.size <= shorter.size { return false }
  known = Set.of(longer)
  shorter.all(answer => known.has(answer))
}

fn only_the_server_sets_the_learning_edition(before: State, after: State, edit tx: Tx) {
  holds = after.learning_edition == before.learning_edition or tx.user_id == ""
  kept = tx.keeps_rule("nobody who's signed in changes the learning's edition", holds)
  proved require kept
}

// ## Entries

fn she_adds_or_recalls_her_waiting_entries(before: State, after: State, edit tx: Tx) {
  holds = after.entries.all_changes(before.entries, (_, earlier, new) => match (earlier, new) {
    (none, some(entry)) | (some(entry), none) =>
      entry.lawyer_id == tx.user_id and entry.status == :waiting
    else => true
  })

  kept =
    tx.keeps_rule("only its lawyer adds or recalls an entry, and not once it's accepted", holds)
  proved require kept
}

fn billing_edits_only_the_status_of_an_entry(before: State, after: State, edit tx: Tx) {
  is_billing = before.role_of(tx.user_id) == :billing
  holds = after.entries.all_changes(before.entries, (_, earlier, new) => match (earlier, new) {
    (some(was), some(entry)) => is_billing and entry == Entry { ..was, status: entry.status }
    else => true
  })

  kept = tx.keeps_rule("only billing staff edit an entry, and only its status", holds)
  proved require kept
}

fn a_new_entry_has_its_client_and_increment(before: State, after: State, edit tx: Tx) {
  holds = after.entries.all_changes(before.entries, (_, earlier, new) => match (earlier, new) {
    (none, some(entry)) => after.matters.get(entry.matter)?.client == some(entry.client)
      and after.clients.get(entry.client)?.terms.increment_minutes == some(entry.charge.increment)
    else => true
  })

  kept = tx.keeps_rule("a new entry has its matter's client and increment", holds)
  proved require kept
}

fn a_new_entry_is_described_as_required(before: State, after: State, edit tx: Tx) {
  holds = after.entries.all_changes(before.entries, (_, earlier, new) => match (earlier, new) {
    (none, some(entry)) =>
      after.clients.get(entry.client) is some(client) and client.terms.are_met_by(entry.narrative)
    else => true
  })

  tx.guard_rule("a new entry is described as its client requires", holds)

  // The same rule, for the prover. It can't show that splitting a text into words always returns,
  // which `keeps_rule` would need.
  if not tx.skips_proof {
    proved require every id: Text {
      if before.entries.row(id) is none and after.entries.row(id) is some(entry) {
        after.clients.row(entry.client) is some(client)
          and if client.terms.are_met_by(entry.narrative) returns is_met { is_met }
      }
    }
  }
}

fn billing_has_just_the_confirmed_entries(before: State, after: State, edit tx: Tx) {
  reader = reader_of(tx)
  entries_match = after.entries.all_changes(before.entries, (id, earlier, new) => {
    match (earlier, new) {
      (none, some(entry)) => after.confirmed(reader, entry.date).any(task => task.entry_id == id)
      (some(entry), none) => after.confirmed(reader, entry.date).all(task => task.entry_id != id)
      else => true
    }
  })

  sheets_match = after.sheets.all_changes(before.sheets, ((_, date), _, _) => {
    now = after.confirmed(reader, date)
    now.all(task => after.entries.get(task.entry_id) is some(entry) and entry.is_for(date, task))
      and before.confirmed(reader, date)
        .all(task => now.has(task) or not after.entries.has(task.entry_id))
  })

  tx.guard_rule("billing has just the entries that were confirmed", entries_match and sheets_match)
}

fn State.confirmed(self, reader: Reader, date: Date) -> List<Confirmation> {
  stored = @sheets.get((reader.owner, date)) else return []
  stored.read(reader)?.confirmed else []
}

fn Entry.is_for(self, date: Date, confirmation: Confirmation) -> Bool {
  @date == date and @matter == confirmation.task.matter and @charge.worked == confirmation.worked
}
