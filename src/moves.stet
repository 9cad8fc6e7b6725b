// The route by which a lawyer sets her time zone, and changes it when she moves.
import error
import json { Json }
import time { Date }
import tzdata
import server/http { Request, Response, SignedIn }
import server/verbs { Verbs }
import ./access
import ./clock { first_date, WorkDate }
import ./state { database, State }

pub fn add_routes(edit router: http.Router<Text>) { router.write("PUT /time-zone", set_time_zone) }

// Without `from`, the zone is for all her days.
data TimeZone is Json { name: Text, from: WorkDate? }

fn set_time_zone(caller: SignedIn<Text>, request: Request, new: TimeZone) -> Response {
  database.write(request, caller, (state, tx) => {
    access.permit_lawyer(state, tx.user_id)
    if tzdata.load(new.name) is none {
      fail error.bad_request("use an IANA name, such as Europe/London", code: "unknown_time_zone")
    }

    if new.from is some(from) {
      move(edit state, tx.user_id, new.name, from)
    } else {
      set_for_all_days(edit state, tx.user_id, new.name)
    }

    http.json_of(200, new)
  })
}

fn move(edit state: State, lawyer_id: Str, name: Str, from: WorkDate) {
  // Only moves change, and just hers from that date on. So no trace, answer or entry does.
  claim identical(state, State { ..old state, moves: state.moves })
  claim every key: (Text, Date) {
    state.moves.row(key) == (old state).moves.row(key)
      or (succeeds
        and key.0 == lawyer_id
        and key.1 >= from
        and (old state).is_blank_from(lawyer_id, from))
  }

  if not state.time_zones.has(lawyer_id) {
    fail error.conflict("first set a zone without `from`", code: "no_time_zone")
  }

  if is_zone_from(state, lawyer_id, name, from) { return }
  if state.has_days_from(lawyer_id, from) { fail in_use() }
  for key in state.moves.keys_in(:under(lawyer_id)) {
    if key.1 >= from { state.moves.remove(key) }
  }

  state.moves.put((lawyer_id, from), name)
}

fn set_for_all_days(edit state: State, lawyer_id: Str, name: Str) {
  if is_zone_from(state, lawyer_id, name, first_date) { return }
  if state.has_days(lawyer_id) { fail in_use() }
  _ = state.moves.remove_range(:under(lawyer_id))
  state.time_zones.put(lawyer_id, name)
}

// Returns whether that day and all her later ones are in that zone already.
fn is_zone_from(state: State, lawyer_id: Str, name: Str, from: Date) -> Bool {
  first = state.time_zones.get(lawyer_id) else return false
  moves = state.moves_of(lawyer_id)
  then = moves.last_where(((date, _)) => date <= from)?.1 else first
  then == name and moves.all(((date, zone)) => date <= from or zone == name)
}

fn in_use() -> error.Error {
  error.conflict("your saved days are cut by your present zone", code: "time_zone_in_use")
}
