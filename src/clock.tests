import tzdata

fn load(name: Str) -> Zone { tzdata.load(name) else panic("no such zone") }
fn instant(text: Str) -> Instant { time.parse(text) else panic("not a time") }

const utc = load("UTC")

// A day of any length, so that other modules' tests can use one with few minutes.
pub fn day_lasting(length: Minute, midnight: Minute = 0) -> Day {
  Day { date: first_date, length, midnight, starts: first_date.start_of_day(), zone: utc }
}

fn parts(zone_name: Str, start: Str, end: Str) -> List<Text> {
  split_by_day(Zones(zone_name), instant(start), instant(end))
    .map(((date, span)) => "{date} {span.start}..{span.end}")
}

test "seconds round to the nearest minute" {
  expect parts("UTC", "2027-02-23T00:10:29Z", "2027-02-23T00:12:30Z") == ["2027-02-23 10..13"]
  expect parts("UTC", "2027-02-23T00:10:05Z", "2027-02-23T00:10:25Z").is_empty()
}

test "time is split at the lawyer's own midnight" {
  expect parts("America/New_York", "2027-02-24T04:30:00Z", "2027-02-24T05:20:00Z")
    == ["2027-02-23 1410..1440", "2027-02-24 0..20"]
}

test "an hour that the clocks repeat has minutes of its own" {
  zones = Zones("America/New_York")
  day = day_of(zones, instant("2026-11-01T12:00:00Z"))
  expect day.length == 25 * 60
  expect day.format(90) == "2026-11-01T01:30:00-04:00"
  expect day.format(150) == "2026-11-01T01:30:00-05:00"
  expect day_of(zones, instant("2026-03-08T12:00:00Z")).length == 23 * 60
}

// Returns each date that accepts this time, with the minutes that it gets there.
fn placed(zone_name: Str, start: Str, end: Str) -> List<Text> {
  zones = Zones(zone_name)
  middle = time.date(instant(start))
  List.filled_by(5, i => middle.plus_days(i - 2) else panic("no such date")).filter_map(date => {
    span = try Day(zones, date).span(instant(start), instant(end))
    "{date} {span.start}..{span.end}"
  })
}

test "an answer's time has one date, even where the clocks repeat or skip it" {
  expect placed("America/New_York", "2026-11-01T01:00:00-04:00", "2026-11-01T01:30:00-05:00")
    == ["2026-11-01 60..150"]
  expect placed("America/New_York", "2026-11-01T23:00:00-05:00", "2026-11-02T00:00:00-05:00")
    == ["2026-11-01 1440..1500"]
  expect placed("America/New_York", "2026-03-09T00:00:00-04:00", "2026-03-09T01:00:00-04:00")
    == ["2026-03-09 0..60"]

  // These clocks went back across midnight, from 00:01 to 23:01.
  expect placed("America/St_Johns", "2010-11-06T23:30:00-03:30", "2010-11-06T23:40:00-03:30")
    == ["2010-11-07 30..40"]

  // Samoa had no 30 December.
  expect placed("Pacific/Apia", "2011-12-31T00:00:00+14:00", "2011-12-31T01:00:00+14:00")
    == ["2011-12-31 0..60"]
}

test "an answer's time has no date if it crosses midnight, or isn't whole minutes" {
  expect placed("UTC", "2027-02-23T23:59:00Z", "2027-02-24T00:01:00Z").is_empty()
  expect placed("UTC", "2027-02-23T10:00:00.001Z", "2027-02-23T11:00:00Z").is_empty()
  expect placed("UTC", "2027-02-23T10:00:00Z", "2027-02-23T10:59:59Z").is_empty()
}

test "around each change of the clocks in every zone, no minute is lost or counted twice" {
  set_time_limit(120s)
  for name in tzdata.names() {
    (zone, zones) = (load(name), Zones(name))
    var at: Moment = instant("2001-01-03T00:00:00Z")
    while zone.next_change(at) is some(change) and time.date(change).year < 2030 {
      at = change
      for start in [change - 30h, change + 10m] {
        var reached = start
        for (date, span) in split_by_day(zones, start, change + 30h) {
          day = Day(zones, date)
          expect day.moment(span.start) == reached
          expect day.span(reached, day.moment(span.end)) == span
          reached = day.moment(span.end)

          // An answer can't reach into the day before or after.
          if span.start == 0 { expect day.span(day.starts - 1m, reached) is none }
          if span.end == day.length { expect day.span(day.starts, reached + 1m) is none }
        }

        expect reached == change + 30h
      }
    }
  }
}

// ## Moves

fn december(day: Int) -> Date { Date { year: 2026, month: 12, day } }

// Returns the hours of each day from the 2nd to the 5th, for a move from the 3rd.
fn hours_around(earlier: Str, later: Text) -> List<Int> {
  zones = Zones(earlier, [(december(3), later)])
  [2, 3, 4, 5].map(day => Day(zones, december(day)).length / 60)
}

test "a move's first day gains or loses the hours between the two midnights" {
  expect hours_around("Europe/London", "America/Los_Angeles") == [24, 32, 24, 24]
  expect hours_around("America/Los_Angeles", "Europe/London") == [24, 16, 24, 24]

  // These two are the farthest apart.
  expect hours_around("Pacific/Kiritimati", "Etc/GMT+12") == [24, 50, 24, 24]
  expect hours_around("Etc/GMT+12", "Pacific/Kiritimati") == [24, 0, 22, 24]
}

test "each day shows its times by its own zone's clock" {
  zones = Zones("Europe/London", [(december(3), "America/Los_Angeles")])
  expect Day(zones, december(2)).format(1_440) == "2026-12-03T00:00:00+00:00"
  expect Day(zones, december(3)).format(0) == "2026-12-02T16:00:00-08:00"
}

test "until 2100, no move between any zones gives a day more minutes than it has room for" {
  set_time_limit(120s)
  for name in tzdata.names() {
    zone = load(name)
    var at: Moment = Date { year: 1999, month: 12, day: 29 }.start_of_day()
    while time.date(at).year < 2100 {
      seconds = zone.offset_at(at).seconds
      expect -12 * 3_600 <= seconds <= 14 * 3_600 and seconds % 60 == 0
      at = zone.next_change(at) else break
    }
  }
}

test "the first and last dates are days too" {
  (first, last) = (Date { year: 2000, month: 1, day: 1 }, Date { year: 2999, month: 12, day: 31 })
  zones = Zones("UTC", [(first, "Asia/Tokyo"), (last, "UTC")])
  expect Day(zones, first).length == 15 * 60 and Day(zones, last).length == 33 * 60
}

// The farthest apart, some with odd offsets, and some whose clocks change on 2026-03-08 or the
// 29th. Havana's skip midnight.
const places: List<Text> = [
  "Etc/GMT+12", "Pacific/Kiritimati", "Pacific/Pago_Pago", "Pacific/Chatham", "Asia/Kathmandu",
  "America/Havana", "America/Los_Angeles", "Europe/London",
]

type Place = Int where 0 <= it < 8
type Trips = List<Place?> where it.size <= 8

test "however she moves, earlier days stay as they were, and each minute is on one day" (
  home: Place,
  trips: Trips,
  is_late_march: Bool,
) {
  first = Date { year: 2026, month: 3, day: if is_late_march { 26 } else { 5 } }
  (start, end) = (first.start_of_day() - 48h, first.start_of_day() + 240h)
  var moves = List<(Date, Text)>()
  for offset, trip in trips {
    from = days_after(first, offset)
    earlier = split_by_day(Zones(places[home], moves), start, end).filter(part => part.0 < from)
    moves.push((from, places[trip else continue]))

    zones = Zones(places[home], moves)
    parts = split_by_day(zones, start, end)
    expect parts.filter(part => part.0 < from) == earlier

    var reached = start
    for (date, span) in parts {
      day = Day(zones, date)
      expect day.span(reached, day.moment(span.end)) == span
      reached = day.moment(span.end)

      place = moves.last_where(move => move.0 <= date)?.1 else places[home]
      expect reached == end or reached == load(place).start_of_day(days_after(date, 1))
    }

    expect reached == end
  }
}
