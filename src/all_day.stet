// An all-day entry says where she was, and not what she worked on. So it suggests and teaches
// nothing, and gives way to its day's other traces.
//
// Each day's part of a calendar entry is judged by itself, and is all-day in either of two cases:
// - It covers its day, which is seen whenever the day is read.
// - It leads into a whole date, because a move east has put that date's first hours on an earlier
//   day. Only the whole entry shows that, so the part is marked as it's submitted.
import time { Date }
import ./clock { Day, days_after, Instant, midnight_after, nearest_minute }
import ./evidence { Kind, Trace }
import ./zones { Zones }

pub fn is_all_day(day: Day, trace: Trace) -> Bool { leads(trace) or covers(day, trace) }

// Returns, for each of the day's traces, whether it gives way and so belongs to no stretch. An
// all-day entry does, unless the day has nothing else.
pub fn giving_way(day: Day, traces: [Trace]) -> List<Bool> {
  has_others = traces.any(trace => not is_all_day(day, trace))
  traces.map(trace => has_others and is_all_day(day, trace))
}

// ## Covering a day

// Her calendar knows nothing of the hours that a move west puts before the day's midnight.
fn covers(day: Day, trace: Trace) -> Bool {
  trace.kind == :calendar
    and trace.span.start <= day.midnight
    and reaches(day.moment(trace.span.end), day.moment(day.length))
}

// Some calendars end a day at 23:59.
fn reaches(end: Moment, midnight: Moment) -> Bool { end >= midnight - 1m }

// ## Leading into a date

// Returns the date that a calendar entry starts with and covers, by that date's own zone. Any parts
// on her earlier days lead into it.
pub fn opening_date(zones: Zones, kind: Kind, start: Instant, end: Instant) -> Date? {
  if kind != :calendar { return none }
  (first, last) = (nearest_minute(start), nearest_minute(end))
  for date in [days_after(time.date(first), 1), time.date(first)] {
    if first == zones.on(date).start_of_day(date) and reaches(last, midnight_after(zones, date)) {
      return date
    }
  }

  none
}

// Returns the `leads_all_day` to save with an entry's part on that date. It's never none, which is
// left to mean that an earlier release saved the part without looking.
pub fn mark_for(date: Date, opening_date: Date?) -> Bool {
  opening_date is some(whole) and date < whole
}

fn leads(trace: Trace) -> Bool { trace.leads_all_day == some(true) }

// Returns what the mark adds to a trace's id. Without it, a leading part would be taken for an
// ordinary entry that has just those hours.
pub fn mark_in_id(trace: Trace) -> Str {
  if leads(trace) { " leads" } else { "" }
}

// Returns whether an earlier release saved this leading part, under the id that it has unmarked. If
// this release saved that id, it's an ordinary entry for the same hours.
pub fn is_saved_unmarked(trace: Trace, saved: Map<Text, Trace>, id_of: fn(Trace) -> Text) -> Bool {
  leads(trace)
    and saved.get(id_of(Trace { ..trace, leads_all_day: none })) is some(twin)
    and twin.leads_all_day is none
}
