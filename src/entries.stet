// The routes that combine a lawyer's fragments into entries.
import json { Json }
import server/http { Request, SignedIn }
import server/verbs { Verbs }
import ./access
import ./clock { Day, WorkDate }
import ./sheet { Sheet, Task }
import ./state { database, State }
import ./terms { Charge, Terms }

pub fn add_routes(edit router: http.Router<Text>) { router.read("GET /days/:date/entries", list) }

pub data ChargeView is Json {
  worked_minutes: Int,
  rounding_minutes: Int,
  billed_minutes: Int,
  increment_minutes: Int,
}

pub fn charge_view(charge: Charge) -> ChargeView {
  claim result.worked_minutes == charge.worked and result.rounding_minutes == charge.rounding
  claim result.billed_minutes == charge.worked + charge.rounding

  ChargeView {
    worked_minutes: charge.worked,
    rounding_minutes: charge.rounding,
    billed_minutes: charge.worked + charge.rounding,
    increment_minutes: charge.increment,
  }
}

data Fragment is Json { answer: Text, start: Text, end: Text }

// What the lawyer sees of one task.
data TaskView is Json {
  matter: Text,
  task: Text,
  fragments: List<Fragment>,
  time: ChargeView,
  terms: Terms,
}

data Timesheet is Json { entries: List<TaskView> }

fn list(caller: SignedIn<Text>, request: Request, date: WorkDate) -> Timesheet {
  database.read(request, state => {
    lawyer = access.reader_for(state, caller)
    day = Day(lawyer.zone, date)
    sheet = lawyer.sheet(state, date)
    Timesheet { entries: sheet.tasks().map(task => task_view(state, day, sheet, task)) }
  })
}

fn task_view(state: State, day: Day, sheet: Sheet, task: Task) -> TaskView {
  (_, client) = state.client_of(task.matter)
  answers = sheet.answers.filter(answer => answer.task == some(task))
  TaskView {
    matter: task.matter,
    task: task.name,
    fragments: answers.sorted_by(answer => answer.span.start).map(answer => {
      Fragment {
        answer: answer.id,
        start: day.format(answer.span.start),
        end: day.format(answer.span.end),
      }
    }),
    time: charge_view(sheet.charge(task, client.terms.increment_minutes)),
    terms: client.terms,
  }
}
