// Finds the ways to cut a phrase into pieces that leave the fewest tokens unexplained.

import ./choices { Choices }
import ./keywords { keywords }
import ./names
import ./pieces { Piece, Step }
import ./tokens { Token }
import ./vocabulary { Vocabulary }

// For each token, the best steps that begin there, with the likeliest first.
pub type Lattice { tokens: List<Token>, steps: List<List<Step>> }

pub fn Lattice.new(vocabulary: Vocabulary, take tokens: List<Token>) -> Lattice {
  var steps = List.filled(tokens.size, List<Step>())
  var unexplained_from = List.filled(tokens.size + 1, 0)
  for at in reverse 0..tokens.size {
    possible = steps_at(vocabulary, tokens, at)
    costs = possible.map(step => unexplained(step, at) + unexplained_from[step.end])
    least = costs.min() else panic("every token has a step")
    unexplained_from[at] = least
    for index, step in possible {
      if costs[index] == least { steps[at].push_unique(step) }
    }
  }

  Lattice { tokens, steps }
}

// Returns one way through the phrase, in which each token belongs to exactly one piece.
pub fn Lattice.walk(self, edit choices: Choices) -> List<Piece> {
  var pieces = List<Piece>(), at: Size = 0
  while at < @tokens.size {
    step = @steps[at][choices.pick(@steps[at].size)]
    span = @tokens[at].span.through(@tokens[step.end - 1].span)
    pieces.push(Piece { meaning: step.meaning, span })
    at = step.end
  }

  pieces
}

fn unexplained(step: Step, start: Size) -> Int {
  if step.meaning is :unknown { step.end - start } else { 0 }
}

// Grammar comes before names, so that the writer can rely on it whatever the lists hold. A name
// still wins if it explains more, as No Man's Land does.
fn steps_at(vocabulary: Vocabulary, tokens: [Token], at: Size) -> List<Step> {
  features = names.feature_steps(vocabulary, tokens, at)
  places = names.bare_place_steps(vocabulary, tokens, at)
  grammar = grammar_steps(vocabulary, tokens, at)
  if grammar.is_empty() {
    return longest_first(features + places) + [Step { meaning: :unknown, end: at + 1 }]
  }

  if grammar is [Step { meaning: :keyword(:filler), end }] {
    // A listed feature is never passed over as filler.
    is_feature = features.any(step => step.end == end)
    return longest_first(if is_feature { features + places } else { features + grammar + places })
  }

  grammar + longest_first(features + places)
}

fn grammar_steps(vocabulary: Vocabulary, tokens: [Token], at: Size) -> List<Step> {
  found = keywords.longest(tokens, at) else return []
  match found.meaning {
    :inside => names.steps_after_preposition(vocabulary, tokens, found.end, :inside)
    :near => names.steps_after_preposition(vocabulary, tokens, found.end, :near)
    else => [Step { meaning: :keyword(found.meaning), end: found.end }]
  }
}

fn longest_first(steps: [Step]) -> List<Step> { steps.sorted_by(step => -step.end) }
