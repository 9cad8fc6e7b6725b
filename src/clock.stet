// A lawyer's day, and the minutes in it. Minutes are counted from her local midnight as they really
// pass, so each has one number on one date, even when the clocks change.
import time { Date }
import zone { Zone }

// A day has 1,440 minutes unless the clocks change. None since 2000 has had more than this.
pub type Minute = Int where 0 <= it <= 27 * 60

// The minutes from `start` up to, but not including, `end`.
pub data Span { start: Minute, end: Minute } where start < end

pub fn Span.minutes(self) -> Int { @end - @start }

pub fn Span.overlaps(self, other: Span) -> Bool {
  // Two spans share a minute just if both have the later of their first minutes.
  spec minute = max(@start, other.start)
  claim result == (@start <= minute < @end and other.start <= minute < other.end)

  @start < other.end and other.start < @end
}

pub type WorkDate = Date where 2000 <= it.year <= 2999, "must be in the years 2000 to 2999"

pub type Instant = Moment
  where 2000 < time.date(it).year < 2999, "must be in the years 2001 to 2998"

pub type Day {
  pub readonly date: WorkDate,
  pub readonly length: Minute,
  starts: Moment,
  zone: read Zone,
}

pub fn Day.new(zone: Zone, date: WorkDate) -> Day {
  starts = zone.start_of_day(date)
  ends = zone.start_of_day(date.plus_days(1) else panic("a work date has a next day"))
  Day { date, length: (ends - starts).seconds() / 60, starts, zone }
}

pub fn day_of(zone: Zone, moment: Moment) -> Day {
  // Some zones have put their clocks back across midnight. The repeated time then shows the earlier
  // date, but it comes after the later one has begun.
  day = Day(zone, zone.to_local(moment).date)
  if moment < day.moment(day.length) { return day }
  Day(zone, day.date.plus_days(1) else panic("a work date has a next day"))
}

pub fn Day.moment(self, minute: Minute) -> Moment { @starts + 1m * minute }

// Returns none unless these are whole minutes of this day, in order.
pub fn Day.span(self, start: Moment, end: Moment) -> Span? {
  if not (@starts <= start < end <= @moment(@length)) { return none }
  if start != nearest_minute(start) or end != nearest_minute(end) { return none }
  Span { start: (start - @starts).seconds() / 60, end: (end - @starts).seconds() / 60 }
}

// Returns the minute as RFC 3339 text, in local time.
pub fn Day.format(self, minute: Minute) -> Text {
  @zone.format("%Y-%m-%dT%H:%M:%S%:z", @moment(minute))
}

// Rounds both ends to the nearest minute, so that many short traces don't gain time, and splits the
// result at each midnight. It's empty if the ends round to the same minute.
pub fn split_by_day(zone: Zone, start: Instant, end: Instant) -> List<(WorkDate, Span)> {
  var parts = List<(WorkDate, Span)>(), at = nearest_minute(start)
  last = nearest_minute(end)
  while at < last {
    day = day_of(zone, at)
    span = Span {
      start: (at - day.starts).seconds() / 60,
      end: min((last - day.starts).seconds() / 60, day.length),
    }

    parts.push((day.date, span))
    at = day.moment(span.end)
  }

  parts
}

fn nearest_minute(moment: Moment) -> Moment {
  Moment.from_seconds((moment + 30s).seconds().floor_div(60) * 60)
}
