// Tells a contradiction from a clash that takes a preference, which hides no home.

import ./conflicts { conflicts_in, shows_together }
import ./readings { Problem, Wish }
import ./rules {
  reports_clashes, reports_contradictions, reports_no_false_contradiction, required_of,
}
import ./spans { Span }
import ./vocabulary { Vocabulary }

// Returns the conflicts among all of the wishes. One is only a contradiction if its required wishes
// clash by themselves.
pub fn clashes_in(vocabulary: Vocabulary, wishes: [Wish]) -> List<Problem> {
  claim reports_clashes(result, wishes)
  claim reports_contradictions(result, required_of(wishes))
  claim reports_no_false_contradiction(result, required_of(wishes))

  found = conflicts_in(vocabulary, wishes)
  if wishes.all(wish => wish.priority is :required) { return found }

  required = wishes.filter(wish => wish.priority is :required)
  contradictions = contradictions_in(vocabulary, required)
  problems = found.map(problem => match problem {
    :contradiction(spans)
      if contradictions.is_empty() or not clash_at(vocabulary, required, spans) =>
        Problem.impossible_part(spans)
    else => problem
  })

  // The search doesn't look past a thing that's contradictory, so a preference can hide these.
  hidden = contradictions.filter(
    problem => problem is :contradiction(spans) and not shows_together(problems, spans)
  )
  problems + hidden
}

fn contradictions_in(vocabulary: Vocabulary, wishes: [Wish]) -> List<Problem> {
  conflicts_in(vocabulary, wishes).filter(problem => problem is :contradiction(_))
}

fn clash_at(vocabulary: Vocabulary, wishes: [Wish], spans: [Span]) -> Bool {
  chosen = Set.of(spans)
  not contradictions_in(vocabulary, wishes.filter(wish => chosen.has(wish.span))).is_empty()
}
