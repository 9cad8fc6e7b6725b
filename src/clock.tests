import tzdata

fn load(name: Str) -> Zone { tzdata.load(name) else panic("no such zone") }
fn instant(text: Str) -> Instant { time.parse(text) else panic("not a time") }

fn parts(zone_name: Str, start: Str, end: Str) -> List<Text> {
  split_by_day(load(zone_name), instant(start), instant(end))
    .map(((date, span)) => "{date} {span.start}..{span.end}")
}

test "seconds round to the nearest minute" {
  expect parts("UTC", "2027-02-23T00:10:29Z", "2027-02-23T00:12:30Z") == ["2027-02-23 10..13"]
  expect parts("UTC", "2027-02-23T00:10:05Z", "2027-02-23T00:10:25Z").is_empty()
}

test "time is split at the lawyer's own midnight" {
  expect parts("America/New_York", "2027-02-24T04:30:00Z", "2027-02-24T05:20:00Z")
    == ["2027-02-23 1410..1440", "2027-02-24 0..20"]
}

test "an hour that the clocks repeat has minutes of its own" {
  zone = load("America/New_York")
  day = day_of(zone, instant("2026-11-01T12:00:00Z"))
  expect day.length == 25 * 60
  expect day.format(90) == "2026-11-01T01:30:00-04:00"
  expect day.format(150) == "2026-11-01T01:30:00-05:00"
  expect day_of(zone, instant("2026-03-08T12:00:00Z")).length == 23 * 60
}

// Returns each date that accepts this time, with the minutes that it gets there.
fn placed(zone_name: Str, start: Str, end: Str) -> List<Text> {
  zone = load(zone_name)
  middle = time.date(instant(start))
  List.filled_by(5, i => middle.plus_days(i - 2) else panic("no such date")).filter_map(date => {
    span = try Day(zone, date).span(instant(start), instant(end))
    "{date} {span.start}..{span.end}"
  })
}

test "an answer's time has one date, even where the clocks repeat or skip it" {
  expect placed("America/New_York", "2026-11-01T01:00:00-04:00", "2026-11-01T01:30:00-05:00")
    == ["2026-11-01 60..150"]
  expect placed("America/New_York", "2026-11-01T23:00:00-05:00", "2026-11-02T00:00:00-05:00")
    == ["2026-11-01 1440..1500"]
  expect placed("America/New_York", "2026-03-09T00:00:00-04:00", "2026-03-09T01:00:00-04:00")
    == ["2026-03-09 0..60"]

  // These clocks went back across midnight, from 00:01 to 23:01.
  expect placed("America/St_Johns", "2010-11-06T23:30:00-03:30", "2010-11-06T23:40:00-03:30")
    == ["2010-11-07 30..40"]

  // Samoa had no 30 December.
  expect placed("Pacific/Apia", "2011-12-31T00:00:00+14:00", "2011-12-31T01:00:00+14:00")
    == ["2011-12-31 0..60"]
}

test "an answer's time has no date if it crosses midnight, or isn't whole minutes" {
  expect placed("UTC", "2027-02-23T23:59:00Z", "2027-02-24T00:01:00Z").is_empty()
  expect placed("UTC", "2027-02-23T10:00:00.001Z", "2027-02-23T11:00:00Z").is_empty()
  expect placed("UTC", "2027-02-23T10:00:00Z", "2027-02-23T10:59:59Z").is_empty()
}

test "around each change of the clocks in every zone, no minute is lost or counted twice" {
  set_time_limit(120s)
  for name in tzdata.names() {
    zone = load(name)
    var at: Moment = instant("2001-01-03T00:00:00Z")
    while zone.next_change(at) is some(change) and time.date(change).year < 2030 {
      at = change
      for start in [change - 30h, change + 10m] {
        var reached = start
        for (date, span) in split_by_day(zone, start, change + 30h) {
          day = Day(zone, date)
          expect day.moment(span.start) == reached
          expect day.span(reached, day.moment(span.end)) == span
          reached = day.moment(span.end)

          // An answer can't reach into the day before or after.
          if span.start == 0 { expect day.span(day.starts - 1m, reached) is none }
          if span.end == day.length { expect day.span(day.starts, reached + 1m) is none }
        }

        expect reached == change + 30h
      }
    }
  }
}
