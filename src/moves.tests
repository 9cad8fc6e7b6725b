import server/private_rows { Private }
import ./clock { Day, Span }
import ./evidence { Trace }
import ./sheet { Sheet }
import ./zones { Zones }

// Few days and zones, so that steps often meet. Day 0 is before any move.
type Position = Int where 1 <= it <= 5
type Step = set(Bool) | travel(Bool, Position) | trace(Position) | answer(Position) | clear

const call = Trace {
  kind: :call,
  span: Span { start: 0, end: 1 },
  title: "",
  document: none,
  contacts: [],
}

fn date_of(position: Int) -> WorkDate { Date { year: 2026, month: 12, day: position + 1 } }

fn name_of(is_east: Bool) -> Text {
  if is_east { "Asia/Tokyo" } else { "America/Los_Angeles" }
}

// A zone for each day, and the days on which she has a trace or an answer.
data Model { names: List<Text>, used: List<Int> = [] }

// Returns whether the change is accepted.
fn Model.put_from(edit self, first: Int, name: Text) -> Bool {
  names = List.filled_by(@names.size, day => if day >= first { name } else { @names[day] })
  if names != @names and @used.any(day => day >= first) { return false }
  @names = names
  true
}

fn is_accepted(change: fn() fails error.Error) -> Bool {
  change() catch error.Error { status: 409, .. } { return false }
  true
}

test "her moves agree with a plain list of each day's zone" (steps: List<Step>) {
  var state = State {}, model = Model { names: List.filled(6, name_of(true)) }
  state.time_zones.put("ann", name_of(true))

  // Her neighbors in the tables have rows of their own, which don't count.
  for other in ["an", "anna"] {
    state.traces.put((other, date_of(5), "t"), Private(other, call))
    state.moves.put((other, date_of(3)), "UTC")
  }

  for step in steps {
    match step {
      :set(is_east) => expect model.put_from(0, name_of(is_east))
        == is_accepted(() => set_for_all_days(edit state, "ann", name_of(is_east)))
      :travel(is_east, day) => expect model.put_from(day, name_of(is_east))
        == is_accepted(() => move(edit state, "ann", name_of(is_east), date_of(day)))
      :trace(day) => {
        state.traces.put(("ann", date_of(day), "t"), Private("ann", call))
        model.used.push(day)
      }
      :answer(day) => {
        state.sheets.put(("ann", date_of(day)), Private("ann", Sheet()))
        model.used.push(day)
      }
      :clear => {
        _ = state.traces.remove_range(:under("ann"))
        _ = state.sheets.remove_range(:under("ann"))
        model.used.clear()
      }
    }

    zones = Zones(state.time_zones.get("ann") else panic("she has a zone"), state.moves_of("ann"))
    for day, name in model.names { expect Day(zones, date_of(day)).zone_name() == name }
    expect state.moves.size() == state.moves_of("ann").size + 2
  }
}
