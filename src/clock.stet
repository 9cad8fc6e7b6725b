// A lawyer's day, and the minutes in it. Minutes are counted from the day's start as they really
// pass, so each has one number on one date, even when the clocks change or she moves.
import time { Date }
import zone { Zone }
import ./zones { Zones }

// A day has 1,440 minutes unless the clocks change or she moves. Zones are up to 26 hours apart.
pub type Minute = Int where 0 <= it <= (24 + 26) * 60

const minute_micros = 60_000_000

// The minutes from `start` up to, but not including, `end`.
pub data Span { start: Minute, end: Minute } where start < end

pub fn Span.minutes(self) -> Int { @end - @start }

pub fn Span.overlaps(self, other: Span) -> Bool {
  // Two spans share a minute just if both have the later of their first minutes.
  spec minute = max(@start, other.start)
  claim result == (@start <= minute < @end and other.start <= minute < other.end)

  @start < other.end and other.start < @end
}

pub type WorkDate = Date where 2000 <= it.year <= 2999, "must be in the years 2000 to 2999"

pub const first_date: WorkDate = Date { year: 2000, month: 1, day: 1 }

pub type Instant = Moment
  where 2000 < time.date(it).year < 2999, "must be in the years 2001 to 2998"

pub type Day {
  pub readonly date: WorkDate,
  pub readonly length: Minute,
  pub readonly midnight: Minute,  // This is 0, unless a move to the west began the day early.
  pub readonly starts: Moment,
  zone: read Zone,
}

pub fn Day.new(zones: Zones, date: WorkDate) -> Day {
  // It begins just when the day before it ends, and lasts until its own end.
  claim result.date == date and result.starts == end_of(zones, days_after(date, -1))
  claim result.is_at(result.length, end_of(zones, date))
  claim result.starts.micros() % minute_micros == 0

  starts = end_of(zones, days_after(date, -1))
  length = (end_of(zones, date) - starts).seconds() / 60
  zone = zones.on(date)
  midnight = (max(zone.start_of_day(date), starts) - starts).seconds() / 60
  Day { date, length, midnight, starts, zone }
}

// A day ends at midnight in its own zone, whatever zone comes next. After a move far to the east,
// that may have passed before the day begins, which leaves it no minutes.
fn end_of(zones: Zones, date: Date) -> Moment {
  max(midnight_after(zones, date), midnight_after(zones, days_after(date, -1)))
}

pub fn midnight_after(zones: Zones, date: Date) -> Moment {
  next = days_after(date, 1)
  midnight = zones.on(date).start_of_day(next)
  offset = (midnight - next.start_of_day()).micros()
  if offset % minute_micros != 0 or offset.abs() >= 24 * 60 * minute_micros {
    panic("since 2000, every zone is whole minutes from UTC, and less than a day")
  }

  midnight
}

pub fn days_after(date: Date, days: Int) -> Date {
  claim time.days_between(date, result) == days

  date.plus_days(days) else panic("a work date is far from the first and last dates")
}

pub fn day_of(zones: Zones, moment: Moment) -> Day {
  claim identical(result, Day(zones, result.date))
  claim result.starts <= moment < result.moment(result.length)

  // The harm that a move could do: no whole minute is left without a day that accepts it.
  claim if moment.micros() % minute_micros == 0 { result.span(moment, moment + 1m) is not none }

  // A clock's date may not be her day's, since she may have moved, and some zones have put their
  // clocks back across midnight. But her day's is within one of UTC's.
  day = Day(zones, time.date(moment))
  if moment < day.starts { return Day(zones, days_after(day.date, -1)) }
  if moment < day.moment(day.length) { day } else { Day(zones, days_after(day.date, 1)) }
}

pub fn Day.moment(self, minute: Minute) -> Moment {
  // A Moment stops at the end of its range, which is long after any work date.
  claim result.micros() == min(@starts.micros() + minute * minute_micros, 1 << 59)

  @starts + 1m * minute
}

// Returns none unless these are whole minutes of this day, in order.
pub fn Day.span(self, start: Moment, end: Moment) -> Span? {
  // The span is exactly the time that was asked for, and lies within the day.
  claim if result is some(span) {
    span.end <= @length and @is_at(span.start, start) and @is_at(span.end, end)
  }

  // Any whole minutes of the day are accepted.
  claim every span: Span {
    if span.end <= @length and @is_at(span.start, start) and @is_at(span.end, end) {
      result == span
    }
  }

  if not (@starts <= start < end <= @moment(@length)) { return none }
  if not (@is_whole_minute(start) and @is_whole_minute(end)) { return none }
  Span { start: (start - @starts).seconds() / 60, end: (end - @starts).seconds() / 60 }
}

fn Day.is_whole_minute(self, moment: Moment) -> Bool {
  (moment - @starts).micros() % minute_micros == 0
}

// That minute of this day begins at that moment.
pub spec fn Day.is_at(self, minute: Int, moment: Moment) -> Bool {
  moment.micros() == @starts.micros() + minute * minute_micros
}

pub fn Day.zone_name(self) -> Str { @zone.name() else panic("her zones are loaded by name") }

// Returns the minute as RFC 3339 text, in local time.
pub fn Day.format(self, minute: Minute) -> Text {
  @zone.format("%Y-%m-%dT%H:%M:%S%:z", @moment(minute))
}

// Rounds both ends to the nearest minute, so that many short traces don't gain time, and splits the
// result where each day ends. It's empty if the ends round to the same minute.
pub fn split_by_day(zones: Zones, start: Instant, end: Instant) -> List<(WorkDate, Span)> {
  var parts = List<(WorkDate, Span)>(), at = nearest_minute(start)
  last = nearest_minute(end)
  while at < last {
    day = day_of(zones, at)
    span = Span {
      start: (at - day.starts).seconds() / 60,
      end: min((last - day.starts).seconds() / 60, day.length),
    }

    parts.push((day.date, span))
    at = day.moment(span.end)
  }

  parts
}

pub fn nearest_minute(moment: Moment) -> Moment {
  Moment.from_seconds((moment + 30s).seconds().floor_div(60) * 60)
}

// However she moves and the clocks change, time that's accepted under one date is over before any
// that's accepted under a later one.
pub proof fn no_time_has_two_dates(zones: Zones, earlier: Asked, later: Asked) {
  require earlier.date.is_before(later.date)
  claim if Day(zones, earlier.date).span(earlier.start, earlier.end) is not none
      and Day(zones, later.date).span(later.start, later.end) is not none {
    earlier.end <= later.start
  }
}

// Once she has been in a zone for two days, each day runs from its midnight to the next.
pub proof fn days_follow_her_zone(zones: Zones, date: WorkDate) {
  require every recent: Date {
    if 0 <= time.days_between(recent, date) <= 2 { identical(zones.on(recent), zones.on(date)) }
  }

  claim if Day(zones, date) returns day {
    day.starts == zones.on(date).start_of_day(date)
      and date.plus_days(1) is some(next)
      and day.is_at(day.length, zones.on(date).start_of_day(next))
  }
}

// A day before a move has the same zone, start and length as it had.
pub proof fn earlier_days_stay(before: Zones, after: Zones, from: Date, date: WorkDate) {
  require before.agree_before(after, from) and date < from
  claim if Day(before, date) returns was and Day(after, date) returns now { identical(now, was) }

  zones.earlier_days_keep_their_zone(before, after, from, date)
  zones.earlier_days_keep_their_zone(before, after, from, days_after(date, -1))
  zones.earlier_days_keep_their_zone(before, after, from, days_after(days_after(date, -1), -1))
}

pub spec data Asked { date: WorkDate, start: Moment, end: Moment }
