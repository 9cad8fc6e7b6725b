// The time zone of each of a lawyer's days.
import time { Date }
import tzdata
import zone { Zone }

// Moves to one zone share it, since she may travel there again and again.
data Move { from: Date, zone: Frozen<Zone> }

pub type Zones { first: Frozen<Zone>, moves: List<Move> }

// `first` names the zone of the days before any move. Each move has its first date and its zone's
// name, and they're in order of date.
pub fn Zones.new(first: Str, moves: [(Date, Text)] = []) -> Zones {
  var loaded = Map<Text, Frozen<Zone>>()
  Zones {
    first: load(first),
    moves: moves.map(((from, name)) => {
      Move { from, zone: loaded.get_or_insert_by(name, () => load(name)) }
    }),
  }
}

fn load(name: Str) -> Frozen<Zone> {
  Frozen.of(tzdata.load(name) else panic("a zone's name is checked before it's saved"))
}

pub fn Zones.on(self, date: Date) -> read Zone {
  // It's the zone of her last move on or before that date.
  claim if @is_in_order() {
    identical(
      result,
      if @moves.last_where(move => move.from <= date) is some(last) {
        last.zone.value
      } else {
        @first.value
      },
    )
  }

  made = @moves.partition_point(move => move.from <= date)
  if made == 0 { @first.value } else { @moves[made - 1].zone.value }
}

spec fn Zones.is_in_order(self) -> Bool {
  every j in 0..@moves.size {
    every i in 0..j { @moves[i].from < @moves[j].from }
  }
}

// These differ only in their moves from that date on.
pub spec fn Zones.agree_before(self, other: Zones, from: Date) -> Bool {
  @is_in_order()
    and other.is_in_order()
    and identical(@first, other.first)
    and identical(
      @moves.filter(move => move.from < from),
      other.moves.filter(move => move.from < from),
    )
}

pub proof fn earlier_days_keep_their_zone(before: Zones, after: Zones, from: Date, date: Date) {
  require before.agree_before(after, from) and date < from
  claim identical(after.on(date), before.on(date))
}
