// The parts of the server's replies that the scripts read.
import json { Json, RawJson }
import web

pub data Guess is Json { matter: Text?, confidence: Int }

pub data Answer is Json { id: Text, matter: Text, task: Text }
pub data Stretch is Json { minutes: Int, traces: List<Text>, guesses: List<Guess>, answer: Answer? }

// `stretches` is kept as it was sent, so that it can be compared with an earlier release's.
pub data Day is Json { time_zone: Text, stretches: RawJson }

// The earlier releases' data is all in December 2026, and `day` is a day of that month.
pub fn day_path(day: Int) -> Url { "/days/2026-12-{day.zero_pad(2)}" }

pub fn day_of(lawyer: web.Client, day: Int) -> Day { lawyer.get_json<Day>(day_path(day)) }

pub fn stretches(lawyer: web.Client, day: Int) -> List<Stretch> {
  day_of(lawyer, day).stretches.decode<List<Stretch>>()
}

// Returns each stretch's minutes, with its answer's matter and task, or its guesses.
pub fn outline(lawyer: web.Client, day: Int) -> Text {
  lines = stretches(lawyer, day).map(stretch => {
    if stretch.answer is some(answer) { return "{stretch.minutes} {answer.matter} '{answer.task}'" }

    "{stretch.minutes} {stretch.guesses.map(guess => guess.confidence)}"
  })

  lines.join(", ")
}

pub data Receipt is Json { added: Int, already_known: Int }

pub data Question is Json { date: Text, start: Text, minutes: Int, guesses: List<Guess> }
pub data Questions is Json { open_stretches: Int, open_minutes: Int, questions: List<Question> }

pub data Time is Json { worked_minutes: Int, rounding_minutes: Int, billed_minutes: Int }
pub data Confirmed is Json { id: Text }
pub data Task is Json { matter: Text, task: Text, time: Time, confirmed: Confirmed? }
data Timesheet is Json { entries: List<Task> }

pub fn timesheet(lawyer: web.Client, day: Int) -> List<Task> {
  lawyer.get_json<Timesheet>("{day_path(day)}/entries").entries
}

pub data Entry is Json { id: Text, description: Text, time: Time }
data Entries is Json { items: List<Entry> }

pub fn waiting_entries(clerk: web.Client) -> List<Entry> {
  clerk.get_json<Entries>("/entries").items
}
