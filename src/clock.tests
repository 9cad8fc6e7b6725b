import tzdata

fn load(name: Str) -> Zone { tzdata.load(name) else panic("no such zone") }
fn instant(text: Str) -> Instant { time.parse(text) else panic("not a time") }

fn parts(zone_name: Str, start: Str, end: Str) -> List<Text> {
  split_by_day(load(zone_name), instant(start), instant(end))
    .map(((date, span)) => "{date} {span.start}..{span.end}")
}

test "seconds round to the nearest minute" {
  expect parts("UTC", "2027-02-23T00:10:29Z", "2027-02-23T00:12:30Z") == ["2027-02-23 10..13"]
  expect parts("UTC", "2027-02-23T00:10:05Z", "2027-02-23T00:10:25Z").is_empty()
}

test "time is split at the lawyer's own midnight" {
  expect parts("America/New_York", "2027-02-24T04:30:00Z", "2027-02-24T05:20:00Z")
    == ["2027-02-23 1410..1440", "2027-02-24 0..20"]
}

test "an hour that the clocks repeat has minutes of its own" {
  zone = load("America/New_York")
  day = day_of(zone, instant("2026-11-01T12:00:00Z"))
  expect day.length == 25 * 60
  expect day.format(90) == "2026-11-01T01:30:00-04:00"
  expect day.format(150) == "2026-11-01T01:30:00-05:00"
  expect day_of(zone, instant("2026-03-08T12:00:00Z")).length == 23 * 60
}

test "around each change of the clocks in every zone, no minute is lost or counted twice" {
  set_time_limit(120s)
  for name in tzdata.names() {
    zone = load(name)
    var at: Moment = instant("2001-01-03T00:00:00Z")
    while zone.next_change(at) is some(change) and time.date(change).year < 2030 {
      at = change
      for start in [change - 30h, change + 10m] {
        var reached = start
        for (date, span) in split_by_day(zone, start, change + 30h) {
          day = Day(zone, date)
          expect day.moment(span.start) == reached
          reached = day.moment(span.end)
        }

        expect reached == change + 30h
      }
    }
  }
}
