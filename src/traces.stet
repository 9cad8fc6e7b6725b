// The routes by which a lawyer submits, lists and deletes her traces.
import codec
import error
import json { Json }
import sha256
import time { Date }
import server/http { Request, Response, SignedIn }
import server/verbs { Verbs }
import ./access { Lawyer }
import ./all_day
import ./clock { Day, Instant, WorkDate }
import ./evidence {
  Contacts, Kind, max_traces_at_once, max_traces_per_day, Reference, Title, Trace,
}
import ./journal
import ./state { database, State }
import ./zones { Zones }

pub fn add_routes(edit router: http.Router<Text>) {
  router.read("GET /days/:date/traces", list)
  router.write("DELETE /days/:date/traces/:id", delete)
  router.with(http.Options { max_body: 1 << 20 }, group => group.write("POST /traces", submit))
}

data NewTrace is Json {
  kind: Kind,
  start: Instant,
  end: Instant,
  title: Title = "",
  document: Reference?,
  contacts: Contacts = [],
} where start <= end and end - start <= 31 * 24h, "must end within 31 days after it starts"

type NewTraces = List<NewTrace> where it.size <= 1_000
data Submission is Json { traces: NewTraces }

const max_days_per_submission = 100

// A trace that crosses midnight is counted once for each of its days.
data Receipt is Json { added: Int = 0, already_known: Int = 0, too_short: Int = 0 }

fn submit(caller: SignedIn<Text>, request: Request, submission: Submission) -> Response {
  database.write(request, caller, (state, tx) => {
    lawyer = access.writer_for(state, tx)
    http.json_of(200, add_submitted(edit state, lawyer, submission.traces))
  })
}

fn add_submitted(edit state: State, lawyer: Lawyer, submitted: NewTraces) -> Receipt {
  claim journal.differs_only_in_her_evidence(state, old state, lawyer.id())

  (by_day, too_short) = split_into_days(lawyer.zones, submitted)
  var receipt = Receipt { too_short }
  for date, traces in by_day {
    added = new_traces(state, lawyer, date, traces)
    journal.add_traces(edit state, lawyer, date, added)
    receipt.added += added.size
    receipt.already_known += traces.size - added.size
  }

  receipt
}

// Returns each day's traces, and how many were too short to have a minute.
fn split_into_days(zones: Zones, submitted: NewTraces) -> (Map<WorkDate, List<Trace>>, Int) {
  var by_day = Map<WorkDate, List<Trace>>(), too_short = 0
  for new in submitted {
    NewTrace { kind, start, end, title, document, contacts } = new
    parts = clock.split_by_day(zones, start, end)
    if parts.is_empty() { too_short += 1 }
    opening_date = all_day.opening_date(zones, kind, start, end)
    for (date, span) in parts {
      leads_all_day = all_day.mark_for(date, opening_date)
      trace = Trace { kind, span, title, document, contacts, leads_all_day }
      by_day.get_or_insert(date, []).push(trace)
    }
  }

  if by_day.size > max_days_per_submission {
    fail error.bad_request(
      "send at most {max_days_per_submission} days at a time",
      code: "too_many_days",
    )
  }

  (by_day, too_short)
}

// Returns the traces that she hasn't sent before, by id. It fails if the day has no room for them.
fn new_traces(state: State, lawyer: Lawyer, date: WorkDate, traces: [Trace]) -> Map<Text, Trace> {
  var known = lawyer.traces(state, date), added = Map<Text, Trace>()
  for trace in traces {
    id = id_of(lawyer, date, trace)
    if known.has(id) { continue }
    if all_day.is_saved_unmarked(trace, known, it => id_of(lawyer, date, it)) { continue }
    known[id] = trace
    contacts = trace.contacts.map(contact => evidence.with_plain_number(contact))
    added[id] = Trace { ..trace, contacts }
  }

  at_once = evidence.most_at_once(known.map((_, trace) => trace.span))
  if known.size > max_traces_per_day or at_once > max_traces_at_once {
    limits: error.Sentence = "{max_traces_per_day} traces, or {max_traces_at_once} at once"

    // A Sentence takes numbers, but no date or padded text.
    Date { year, month, day } = date
    named: error.Sentence = "{year}-{month / 10}{month % 10}-{day / 10}{day % 10}"
    fail error.conflict("{named} would have over {limits}", code: "day_full")
  }

  added
}

// The id comes from the contents as they were sent, so that sending the same export again adds
// nothing.
fn id_of(lawyer: Lawyer, date: WorkDate, trace: Trace) -> Text {
  Trace { kind, span, title, document, contacts, leads_all_day: _ } = trace
  parts: List<Text> = [
    "{lawyer.id()} {date} {span.start} {span.end} {kind.name}{all_day.mark_in_id(trace)}",
    title,
    document else "",
  ]
  codec.hex(sha256.sha256(json.encode(parts + contacts))[..16])
}

pub data TraceView is Json {
  id: Text,
  kind: Kind,
  start: Text,
  end: Text,
  title: Text,
  document: Text?,
  contacts: List<Text>,
}

pub fn view(day: Day, id: Str, trace: Trace) -> TraceView {
  TraceView {
    id,
    kind: trace.kind,
    start: day.format(trace.span.start),
    end: day.format(trace.span.end),
    title: trace.title,
    document: trace.document,
    contacts: trace.contacts,
  }
}

data TraceList is Json { traces: List<TraceView> }

fn list(caller: SignedIn<Text>, request: Request, date: WorkDate) -> TraceList {
  database.read(request, state => {
    lawyer = access.reader_for(state, caller)
    day = Day(lawyer.zones, date)
    in_order = lawyer.traces(state, date).entry_list().sorted_by(entry => entry.value.span.start)
    TraceList { traces: in_order.map(entry => view(day, entry.key, entry.value)) }
  })
}

fn delete(caller: SignedIn<Text>, request: Request, date: WorkDate, id: Str) -> Response {
  database.write(request, caller, (state, tx) => {
    lawyer = access.writer_for(state, tx)
    journal.remove_trace(edit state, lawyer, date, id)
    http.empty(204)
  })
}
