// The parts of the server's replies that the scripts read.
import json { Json }
import web

pub data Guess is Json { matter: Text?, confidence: Int }

pub data Question is Json { date: Text, start: Text, minutes: Int, guesses: List<Guess> }
pub data Questions is Json { open_stretches: Int, open_minutes: Int, questions: List<Question> }

pub data Time is Json { worked_minutes: Int, rounding_minutes: Int, billed_minutes: Int }
pub data Entry is Json { id: Text, description: Text, time: Time }
data Entries is Json { items: List<Entry> }

pub fn waiting_entries(clerk: web.Client) -> List<Entry> {
  clerk.get_json<Entries>("/entries").items
}
