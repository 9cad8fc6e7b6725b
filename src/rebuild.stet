// Puts together a lawyer's day from what's saved: its stretches, and guesses for the open ones.
import ./access { Lawyer }
import ./clock { Day }
import ./evidence { Clue, Trace }
import ./guessing { Findings, Guess, Opinion }
import ./mentions { Mentions }
import ./state { State }
import ./stretches { Stretch }

// A stretch's `traces` are positions in `trace_ids` and `traces`.
pub type Rebuilt {
  pub readonly trace_ids: List<Text>,
  pub readonly traces: List<Trace>,
  pub readonly stretches: List<Stretch>,
  opinions: List<Opinion>,
}

pub fn Rebuilt.new(state: State, lawyer: Lawyer, day: Day) -> Rebuilt {
  var by_id = lawyer.traces(state, day.date).entry_list()
  by_id.sort_by(entry => entry.value.span.start)
  traces = by_id.map(entry => entry.value)
  all = stretches.cut(day, traces, lawyer.sheet(state, day.date).answers)

  // A clue is often in many traces, and its history may be long.
  var known = Map<Clue, Opinion>(), opinions = List<Opinion>()
  for trace in traces {
    clues = trace.clues().map(clue => {
      known.get_or_insert_by(clue, () => guessing.opinion_of_clue(lawyer.history(state, clue)))
    })

    Mentions { codes, keywords } = mentions.found_in(state, trace)
    opinions.push(guessing.opinion_of_trace(Findings { clues, codes, keywords }))
  }

  Rebuilt {
    trace_ids: by_id.map(entry => entry.key),
    opinions,
    traces,
    stretches: stretches.working_hours(all),
  }
}

pub fn Rebuilt.guesses(self, stretch: Stretch) -> List<Guess> {
  if stretch.answer is not none { return [] }
  if stretch.traces.is_empty() and stretch.pause_minutes > 0 { return [guessing.pause_guess] }
  guessing.guesses(@opinions, stretch.subjects)
}
