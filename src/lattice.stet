// Finds the ways to cut a phrase into pieces that leave the fewest tokens unexplained.

import ./absences { denials_to_leave, is_absence }
import ./choices { Choices }
import ./exceptions { keyword_at, meanings_of_but }
import ./grammar { keywords_are_grammar }
import ./indifference { steps_after_indifference }
import ./keywords { Keyword, keywords }
import ./limits { is_idle_colon, labelling_at, read_radius }
import ./markers { possible_marker_starts, with_marker, working_markers }
import ./names
import ./pieces { Piece, Step }
import ./spans { are_apart }
import ./spellings { are_spelled, is_piece_spelled }
import ./tokens { Token, key_at, position_of }
import ./vocabulary { Vocabulary }

// For each token, the best steps that begin there, with the likeliest first.
pub type Lattice { pub readonly tokens: List<Token>, steps: List<List<Step>> }

// Only a reading can tell which markers have a wish to act on. If some have none, this starts again
// without them.
pub fn Lattice.new(vocabulary: Vocabulary, take tokens: List<Token>) -> Lattice {
  proved require are_apart(tokens.map(token => token.span))
  claim result.tokens == old tokens
  claim result.is_spelled_by(vocabulary)

  possible = possible_marker_starts(tokens)
  lattice = Lattice.with_markers(vocabulary, tokens, possible)
  if possible.is_empty() { return lattice }

  var choices = Choices.likeliest()
  working = working_markers(vocabulary, lattice.tokens, lattice.walk(edit choices))
  starts = Set.of(working.map(span => position_of(lattice.tokens, span)))
  if starts == possible {
    lattice
  } else {
    Lattice.with_markers(vocabulary, lattice.tokens, starts)
  }
}

// Reads a marker only at the tokens in `marker_starts`.
fn Lattice.with_markers(
  vocabulary: Vocabulary,
  take tokens: List<Token>,
  marker_starts: Set<Size>,
) -> Lattice {
  proved require are_apart(tokens.map(token => token.span))
  claim result.tokens == old tokens
  claim result.is_spelled_by(vocabulary)

  var steps = List.filled(tokens.size, List<Step>())
  var unexplained_from = List.filled(tokens.size + 1, 0)
  var starts_floors = List.filled(tokens.size + 1, false)
  for at in reverse 0..tokens.size {
    var possible = steps_at(vocabulary, tokens, at, steps, starts_floors, marker_starts)
    if marker_starts.has(at) { possible = with_marker(tokens, at, possible) }

    costs = possible.map(step => unexplained(step, at) + unexplained_from[step.end])
    least = costs.min() else panic("every token has a step")
    unexplained_from[at] = least
    for index, step in possible {
      // One more than can be tried is enough to tell the caller that there are more.
      has_room = steps[at].size <= vocabulary.settings.max_readings
      if costs[index] == least and has_room { steps[at].push(step) }
    }

    starts_floors[at] = is_start_of_floors(steps, at, starts_floors)
  }

  var lattice = Lattice { tokens, steps }
  lattice.leave_denials(vocabulary)
  lattice
}

// Has some of the wordings of "isn't" read a word at a time. Which they are depends on the reach of
// "no", so it takes a reading to find them.
fn Lattice.leave_denials(edit self, vocabulary: Vocabulary) {
  proved require are_apart(@tokens.map(token => token.span))
  claim @tokens == old @tokens
  claim if (old self).is_spelled_by(vocabulary) { @is_spelled_by(vocabulary) }

  if not @steps.any(steps => steps[0].meaning is :keyword(:absence)) { return }

  var choices = Choices.likeliest()
  for span in denials_to_leave(vocabulary, @tokens, @walk(edit choices)) {
    at = position_of(@tokens, span)
    @steps[at] = [word_alone(@tokens, at)]
  }
}

// Reads just the first word of such a wording, as in "have not got" or "don't have".
fn word_alone(tokens: [Token], at: Size) -> Step {
  claim every vocabulary: Vocabulary { are_spelled(vocabulary, tokens, at, [result]) }

  if keywords.longest(tokens[..at + 1], at) is some(found)
      and found.meaning is :having | :negation {
    return Step { meaning: :keyword(found.meaning), end: found.end }
  }

  Step { meaning: :unknown, end: at + 1 }
}

pub spec fn Lattice.is_spelled_by(self, vocabulary: Vocabulary) -> Bool {
  every at, steps in @steps { are_spelled(vocabulary, @tokens, at, steps) }
}

// Returns one way through the phrase, in which each token belongs to exactly one piece.
pub fn Lattice.walk(self, edit choices: Choices) -> List<Piece> {
  proved require are_apart(@tokens.map(token => token.span))
  claim are_apart(result.map(piece => piece.span))
  claim every token in @tokens {
    any piece in result { piece.span.covers(token.span) }
  }

  claim every vocabulary: Vocabulary {
    if @is_spelled_by(vocabulary) {
      every piece in result { is_piece_spelled(vocabulary, @tokens, piece) }
    }
  }

  var pieces = List<Piece>(), at: Size = 0
  while at < @tokens.size {
    invariant every piece in pieces { at > 0 and piece.span.end <= @tokens[at - 1].span.end }

    step = @steps[at][choices.pick(@steps[at].size)]
    if step.end <= at { panic("a step takes at least one token") }

    span = @tokens[at].span.through(@tokens[step.end - 1].span)
    pieces.push(Piece { meaning: step.meaning, span, ends_in_place: step.ends_in_place })
    at = step.end
  }

  pieces
}

fn unexplained(step: Step, start: Size) -> Int {
  match step.meaning {
    :unknown | :unlisted_place(_, _) | :bare_count(_, _) => step.end - start
    // It's the same however far it reaches, so that each reach has a reading.
    :unneeded => 1
    else => 0
  }
}

// Says whether a floor begins at `at`, or a choice or list that ends in one, as "ground or first
// floor" does. `starts_floors` has the answers for the later tokens.
fn is_start_of_floors(steps: [List<Step>], at: Size, starts_floors: [Bool]) -> Bool {
  first = steps[at][0]
  if first.meaning is not :bare_count(_, _) | :keyword(:either) {
    return first.meaning.as_condition()?.quality is some(:limit(:floor, _))
  }

  var next = first.end, is_joined = first.meaning is :keyword(:either)
  while next < steps.size {
    match steps[next][0].meaning {
      :keyword(:comma | :dash | :conjunction | :addition | :disjunction | :nor) => is_joined = true
      :keyword(keyword) if keyword.is_small => {}
      else => break
    }

    next = steps[next][0].end
  }

  is_joined and starts_floors[next]
}

// Grammar comes before names, so that the writer can rely on it whatever the lists hold. A name
// still wins if it explains more, as No Man's Land does.
fn steps_at(
  vocabulary: Vocabulary,
  tokens: [Token],
  at: Size,
  later: [List<Step>],
  starts_floors: [Bool],
  marker_starts: Set<Size>,
) -> List<Step> {
  claim are_spelled(vocabulary, tokens, at, result)

  features = names.feature_steps(vocabulary, tokens, at)
  places = names.bare_place_steps(vocabulary, tokens, at)
  named = longest_first(features + places)
  skip = Step { meaning: :unknown, end: at + 1 }

  limits = names.limit_steps_among_names(vocabulary, tokens, at)
  if read_radius(vocabulary.settings, tokens, at) is some(radius) {
    usable = limits.filter(step => step.meaning is :condition(_))
    return names.steps_after_radius(vocabulary, tokens, radius, marker_starts) + usable + named
  }

  if not limits.is_empty() {
    return match labelling_at(tokens, at) {
      :with_colon => limits + named
      // It may not be a label at all, as in "Bath 2 bed" and "top floor 2 bed".
      :without_colon => named + [skip] + limits
      :unlabelled => unless_listed(limits, features) + named
    }
  }

  grammar = grammar_steps(vocabulary, tokens, at, later, starts_floors, marker_starts)
  match grammar {
    [] => named + [skip]
    [only] if only.meaning.is_small_word() =>
      longest_first(features + unless_listed(grammar, features) + places)
    else => grammar + named
  }
}

// A portal that lists "ground floor" or "home" as a feature gets that feature.
fn unless_listed(steps: [Step], features: [Step]) -> List<Step> {
  steps.filter(step => features.all(feature => feature.end != step.end))
}

fn grammar_steps(
  vocabulary: Vocabulary,
  tokens: [Token],
  at: Size,
  later: [List<Step>],
  starts_floors: [Bool],
  marker_starts: Set<Size>,
) -> List<Step> {
  claim are_spelled(vocabulary, tokens, at, result)

  found = keyword_at(vocabulary, tokens, at) else return []

  // The build has checked the keywords against the list that the claims keep. A negation may be
  // there as an "anywhere but".
  proof keywords_are_grammar(tokens[at..found.end], found.meaning)
  proof keywords_are_grammar(tokens[at..found.end], :anywhere_but)
  if is_sign(tokens, at) { return [] }

  match found.meaning {
    :inside => names.steps_after_inside(vocabulary, tokens, found.end, starts_floors, marker_starts)
    :near => names.steps_after_preposition(vocabulary, tokens, found.end, :near, marker_starts)
    :outside => names.steps_away_from(vocabulary, tokens, found.end, :inside, marker_starts)
    :far => names.steps_away_from(vocabulary, tokens, found.end, :near, marker_starts)
    :indifference => steps_after_indifference(vocabulary, later, found.end)
    :dismissal => panic("it's only among the marker words")
    // The "not" in "are not overlooked" may begin a name.
    :denial if key_at(tokens, at) == "are" and later[at + 1][0].end > found.end => []
    :negation | :denial => {
      keyword: Keyword = if is_absence(tokens, at, found.meaning) { :absence } else { :negation }
      [Step { meaning: :keyword(keyword), end: found.end }]
    }
    :dash if is_idle_colon(tokens, at) => [Step { meaning: :keyword(:filler), end: found.end }]
    :stop if key_at(tokens, at) == "but" => meanings_of_but(vocabulary, tokens, at, later)
      .map(keyword => Step { meaning: :keyword(keyword), end: found.end })
    else => [Step { meaning: :keyword(found.meaning), end: found.end }]
  }
}

// The marks in "-garden", "!leasehold" and "+450k" mean something, so they aren't passed over as
// punctuation.
fn is_sign(tokens: [Token], at: Size) -> Bool {
  next = tokens.get(at + 1) else return false
  is_joined_on = at > 0 and tokens[at - 1].touches(tokens[at])
  tokens[at].touches(next) and match tokens[at].key {
    "-" => not is_joined_on
    "!" => key_at(tokens, at + 1) == "="
      or (not is_joined_on and key_at(tokens, at + 1) is not "!" | "?")
    // After a wish it means "and".
    "+" => next.kind is not :word
      and (at == 0 or key_at(tokens, at - 1) is "," | ";" | "." | ":" | "(")
    else => false
  }
}

fn longest_first(steps: [Step]) -> List<Step> { steps.sorted_by(step => -step.end) }
