// The time zone of each of a lawyer's days.
import time { Date }
import tzdata
import zone { Zone }

// Moves to one zone share it, since she may travel there again and again.
data Move { from: Date, zone: Frozen<Zone> }

pub type Zones { first: Frozen<Zone>, moves: List<Move> }

// `first` names the zone of the days before any move. Each move has its first date and its zone's
// name, and they're in order of date.
pub fn Zones.new(first: Str, moves: [(Date, Text)] = []) -> Zones {
  var loaded = Map<Text, Frozen<Zone>>()
  Zones {
    first: load(first),
    moves: moves.map(((from, name)) => {
      Move { from, zone: loaded.get_or_insert_by(name, () => load(name)) }
    }),
  }
}

fn load(name: Str) -> Frozen<Zone> {
  Frozen.of(tzdata.load(name) else panic("a zone's name is checked before it's saved"))
}

pub fn Zones.on(self, date: Date) -> read Zone {
  made = @moves.partition_point(move => move.from <= date)
  if made == 0 { @first.value } else { @moves[made - 1].zone.value }
}
