// Tells a contradiction from a clash that takes a preference, which hides no home.

import ./conflicts { conflicts_in, shows_together }
import ./meanings { Home }
import ./readings { Problem, Wish }
import ./rules {
  reports_clashes, reports_contradictions, reports_no_false_contradiction, reports_subject,
  required_of, suits,
}
import ./spans { Span }
import ./subjects { Subject }
import ./vocabulary { Vocabulary }

// Returns the conflicts among all of the wishes. One is only a contradiction if its required wishes
// clash by themselves.
pub fn clashes_in(vocabulary: Vocabulary, wishes: [Wish]) -> List<Problem> {
  claim reports_clashes(result, wishes)
  claim reports_contradictions(result, required_of(wishes))
  claim reports_no_false_contradiction(result, required_of(wishes))

  found = conflicts_in(vocabulary, wishes)
  if wishes.all(wish => wish.priority is :required) { return found }

  required = wishes.filter(wish => wish.priority is :required)
  contradictions = contradictions_in(vocabulary, required)
  problems = found.map(problem => match problem {
    :contradiction(spans)
      if contradictions.is_empty() or not clash_at(vocabulary, required, spans) =>
        Problem.impossible_part(spans)
    else => problem
  })

  // The search doesn't look past a thing that's contradictory, so a preference can hide these.
  hidden = not_yet_shown(contradictions, problems, Set.of(required.map(wish => wish.span)))
  prove every subject: Subject {
    if reports_subject(contradictions, required, subject) {
      reports_subject(hidden, required, subject) or reports_subject(problems, required, subject)
    }
  }

  problems + hidden
}

fn not_yet_shown(
  contradictions: [Problem],
  shown: [Problem],
  required: Set<Span>,
) -> List<Problem> {
  claim every problem in result { contradictions.has(problem) }
  claim every problem in contradictions {
    if problem is :contradiction(spans) { result.has(problem) or shows_together(shown, spans) }
  }

  // Most are just the required part of one that's shown, which is much quicker to look up.
  var parts = Set<List<Span>>()
  for problem in shown {
    invariant every part in parts { shows_together(shown, part) }

    if problem is :contradiction(spans) { parts.add(spans.filter(span => required.has(span))) }
  }

  contradictions.filter(problem => {
    problem is :contradiction(spans) and not parts.has(spans) and not shows_together(shown, spans)
  })
}

fn contradictions_in(vocabulary: Vocabulary, wishes: [Wish]) -> List<Problem> {
  claim reports_contradictions(result, wishes)
  claim result.is_empty() or every home: Home { not suits(home, wishes) }

  conflicts_in(vocabulary, wishes).filter(problem => problem is :contradiction(_))
}

fn clash_at(vocabulary: Vocabulary, wishes: [Wish], spans: [Span]) -> Bool {
  chosen = Set.of(spans)
  not contradictions_in(vocabulary, wishes.filter(wish => chosen.has(wish.span))).is_empty()
}
