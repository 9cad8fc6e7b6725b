// Guesses which of the day's tasks an open stretch belongs to, so that one isn't rounded twice.
import ./clock { Span }
import ./evidence { Clue }
import ./rebuild { Rebuilt }
import ./sheet { Answer, Task }
import ./stretches { Stretch }

pub type Namer {
  clues: List<Set<Clue>>,      // for each of the day's traces
  answers: List<Answer> = [],  // in order of time

  // For each matter and clue, the positions of the answers that have both.
  positions: Map<Text, Map<Clue, List<Size>>> = Map(),
}

pub fn Namer.new(rebuilt: Rebuilt) -> Namer {
  var namer = Namer { clues: rebuilt.traces.map(trace => trace.clues()) }
  for stretch in rebuilt.stretches {
    answer = stretch.answer else continue
    task = answer.task else continue
    edit by_clue = namer.positions.get_or_insert(task.matter, Map())
    for at in stretch.subjects {
      for clue in namer.clues[at] {
        edit found = by_clue.get_or_insert(clue, [])
        if found.last() != some(namer.answers.size) { found.push(namer.answers.size) }
      }
    }

    namer.answers.push(answer)
  }

  namer
}

// The task is that of her nearest answer that has this matter, and shares a document or a contact
// with the stretch. The earlier wins a tie, and without one the task is unnamed.
pub fn Namer.task_for(self, stretch: Stretch, matter: Str) -> Task {
  name = @nearest(stretch, matter)?.task?.name else ""
  Task { matter, name: sheet.tidied(name) }
}

fn Namer.nearest(self, stretch: Stretch, matter: Str) -> Answer? {
  by_clue = try @positions.get(matter)
  first_later = @answers.partition_point(answer => answer.span.start < stretch.span.start)
  var neighbors = List<Size>()
  for at in stretch.subjects {
    for clue in @clues[at] {
      found = by_clue.get(clue) else continue
      split = found.partition_point(position => position < first_later)
      neighbors.extend(found[..split].last_items(1))
      neighbors.extend(found[split..].first_items(1))
    }
  }

  @answers[try neighbors.min_by(at => (minutes_between(@answers[at].span, stretch.span), at))]
}

fn minutes_between(one: Span, other: Span) -> Int {
  max(one.start, other.start) - min(one.end, other.end)
}
