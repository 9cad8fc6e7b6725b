import time { Date }
import ./clock { Day }
import ./evidence { Reference, Trace }
import ./fixtures { ann_in, firm_with }
import ./sheet { Sheet }

// Few minutes, names and matters, so that they often meet and tie.
type Few = Int where 0 <= it <= 2
type Start = Int where 0 <= it < 16
data Place { start: Start, extra: Few }
data Logged { place: Place, document: Few?, contact: Few? }

fn Place.span(self) -> Span { Span { start: @start, end: @start + 1 + @extra } }

// A document and a contact may have the same name, and still differ.
fn Logged.to_trace(self) -> Trace {
  contacts: List<Reference> = if @contact is some(name) { ["name {name}"] } else { [] }
  document = @document.map(name => "name {name}")
  Trace { kind: :call, span: @place.span(), title: "", document, contacts }
}

// Each answer has a task of its own, whose name is saved as an earlier release might have.
fn day_of(log: [Logged], said: [(Place, Few)]) -> Rebuilt {
  date = Date { year: 2027, month: 2, day: 23 }
  var state = firm_with(), sheet = Sheet()
  lawyer = ann_in(state)
  for at, logged in log {
    lawyer.save_trace(edit state, date, "{at}", logged.to_trace())
  }

  for at, (place, matter) in said {
    task: Task? = if matter == 2 { none } else { Task { matter: "M{matter}", name: "{at}’s" } }
    sheet.settle(Answer { id: "{at}", span: place.span(), task }) catch :already_settled {}
  }

  lawyer.save_sheet(edit state, date, sheet)
  Rebuilt(state, lawyer, Day(lawyer.zones, date))
}

fn share_a_name(day: Rebuilt, one: Stretch, other: Stretch) -> Bool {
  one.traces.any(i => other.traces.any(j => {
    (a, b) = (day.traces[i], day.traces[j])
    (a.document is not none and a.document == b.document)
      or a.contacts.any(it => b.contacts.has(it))
  }))
}

// Looks outward from the stretch a minute at a time, first back and then forward.
fn name_by_search(day: Rebuilt, open: Stretch) -> Text {
  for distance in 0..20 {
    for minute in [open.span.start - 1 - distance, open.span.end + distance] {
      other = day.stretches.first_where(it => it.span.start <= minute < it.span.end) else continue
      if other.answer is some(answer)
          and answer.task?.matter == "M0"
          and share_a_name(day, open, other) {
        return "{answer.id}'s"
      }
    }
  }

  ""
}

test "a stretch is named as a search outward from it would name it" (
  log: List<Logged>,
  said: List<(Place, Few)>,
) {
  day = day_of(log, said)
  namer = Namer(day)
  for open in day.stretches.filter(stretch => stretch.answer is none) {
    expect namer.task_for(open, "M0") == Task { matter: "M0", name: name_by_search(day, open) }
  }
}
