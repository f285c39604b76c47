// Reads the names of features, and those of places along with the words that lead up to them.

import ./exceptions { keyword_at }
import ./figures { read_number }
import ./filters { Condition, Distance }
import ./limits { Radius, after_suffix, limit_steps, read_limit, read_radius }
import ./pieces { Step }
import ./spellings { are_spelled, follow_preposition }
import ./tokens { Token, key_at }
import ./vocabulary { Vocabulary }

pub fn feature_steps(vocabulary: Vocabulary, tokens: [Token], at: Size) -> List<Step> {
  claim are_spelled(vocabulary, tokens, at, result)

  if is_only_a_place(vocabulary, tokens, at) { return [] }

  vocabulary.features.matches(tokens, at).map(found => {
    Step { meaning: :condition(Condition { quality: :feature(found.meaning) }), end: found.end }
  })
}

// Reads a place that has no word such as "in" before it.
pub fn bare_place_steps(vocabulary: Vocabulary, tokens: [Token], at: Size) -> List<Step> {
  claim are_spelled(vocabulary, tokens, at, result)

  if vocabulary.features.quoted_by(tokens[at]) is not none { return [] }

  // "For sale" isn't about the town of Sale, though "for Sale Moor" is about that place.
  is_for_sale = key_at(tokens, at) == "sale" and key_at(tokens, at - 1) == "for"
  vocabulary.places.matches(tokens, at)
    .filter(found => not is_for_sale or found.end > at + 1)
    .map(found => Step { meaning: :bare_place(found.meaning), end: found.end, ends_in_place: true })
}

// Reads the limit at `at`, and reads it again as if the phrase ended before each name that's in or
// just after it. So "450k Mile End" and "450k or under Seven Sisters" can be a price and a place.
pub fn limit_steps_among_names(vocabulary: Vocabulary, tokens: [Token], at: Size) -> List<Step> {
  claim are_spelled(vocabulary, tokens, at, result)

  limit = read_limit(tokens, at) else return []
  var steps = limit.steps(vocabulary.settings, tokens, cut: tokens.size)
  end = steps.map(step => step.end).max() else at

  // Some words only make a limit once a name is cut off, as those of "area 500 Grand Avenue" do.
  if end < limit.end {
    longer =
      limit_steps_before_names(vocabulary, tokens, at, limit.end).filter(step => step.end > end)

    if not longer.is_empty() or steps.is_empty() { return longer }
  }

  for step in limit_steps_before_names(vocabulary, tokens, at, end) { steps.push_unique(step) }
  steps
}

// Reads the limit at `at` as if the phrase ended before each name that reaches `end`.
fn limit_steps_before_names(
  vocabulary: Vocabulary,
  tokens: [Token],
  at: Size,
  end: Size,
) -> List<Step> {
  claim are_spelled(vocabulary, tokens, at, result)

  var steps = List<Step>()
  for cut in reverse at + 1..min(after_suffix(tokens, end) + 1, tokens.size) {
    named = feature_steps(vocabulary, tokens, cut) + bare_place_steps(vocabulary, tokens, cut)
    if named.all(name => name.end < end) { continue }

    // The hyphen in "zone 3-Seven Sisters" makes no range, even with no unit before it.
    ends_range = tokens[cut].follows_hyphen and read_number(tokens, cut) is not none
    limit = read_limit(tokens[..cut], at) else continue
    for step in limit.steps(vocabulary.settings, tokens, cut) {
      if step.meaning is :condition(_) or ends_range { steps.push_unique(step) }
    }
  }

  steps
}

// Reads what follows a word such as "in" or "near", which ends at `at`. If it isn't a listed place,
// it's taken for an unlisted one, so that "near Garden Lane" doesn't ask for a garden. That ends
// before any token in `marker_starts`.
pub fn steps_after_preposition(
  vocabulary: Vocabulary,
  tokens: [Token],
  at: Size,
  distance: Distance,
  marker_starts: Set<Size>,
) -> List<Step> {
  claim follow_preposition(vocabulary, tokens, at, result)
  claim distance is :inside or every step in result { step.meaning is not :keyword(_) }

  start = after_article(tokens, at)
  name_start = if key_at(tokens, at) == "either" { after_article(tokens, at + 1) } else { start }
  var places = List<Step>()
  for from in at..=name_start {
    places.append(place_steps(vocabulary, tokens, from, distance))
  }

  if not places.is_empty() { return places }

  end = end_of_unlisted_place(vocabulary, tokens, name_start, marker_starts)
  leads_to_wish = starts_limit(vocabulary, tokens, name_start)
    or feature_steps(vocabulary, tokens, name_start).any(step => step.end >= end)

  // "In good condition" asks for a feature, but "near parking" doesn't ask for parking.
  if distance is :inside and leads_to_wish {
    [Step { meaning: :keyword(:filler), end: start }]
  } else {
    [
      Step {
        meaning: if end > name_start { :unlisted_place(distance, false) } else { :unknown },
        end,
      },
    ]
  }
}

// Reads what follows a word such as "in" or "on", which ends at `at`. A number with no unit isn't
// an unlisted place if it's one of a choice of floors. `starts_floors` says where those begin.
pub fn steps_after_inside(
  vocabulary: Vocabulary,
  tokens: [Token],
  at: Size,
  starts_floors: [Bool],
  marker_starts: Set<Size>,
) -> List<Step> {
  claim follow_preposition(vocabulary, tokens, at, result)

  steps = steps_after_preposition(vocabulary, tokens, at, :inside, marker_starts)
  start = after_article(tokens, at)
  follows_floor = key_at(tokens, at - 3) == "floor" and key_at(tokens, at - 2) == "or"
  is_floor = starts_floors[start]
    or (follows_floor and is_lone_ordinal(vocabulary, tokens, start, marker_starts))
  if is_floor and steps[0].meaning is :unlisted_place(_, _) | :unknown {
    [Step { meaning: :keyword(:filler), end: start }]
  } else {
    steps
  }
}

// Reads the place that follows words such as "outside" or "far from", which end at `at`.
pub fn steps_away_from(
  vocabulary: Vocabulary,
  tokens: [Token],
  at: Size,
  distance: Distance,
  marker_starts: Set<Size>,
) -> List<Step> {
  claim follow_preposition(vocabulary, tokens, at, result)
  claim every step in result { step.meaning is not :keyword(_) }

  steps_after_preposition(vocabulary, tokens, at, distance, marker_starts).map(step => Step {
    ..step,
    meaning: match step.meaning {
      :condition(condition) => :condition(Condition { ..condition, is_negated: true })
      :unlisted_place(_, _) => :unlisted_place(distance, true)
      else => :unknown
    },
  })
}

// Reads the place that follows a distance, as in "within 2 miles of Kew".
pub fn steps_after_radius(
  vocabulary: Vocabulary,
  tokens: [Token],
  radius: Radius,
  marker_starts: Set<Size>,
) -> List<Step> {
  claim follow_preposition(vocabulary, tokens, radius.end, result)
  claim every step in result { step.meaning is not :keyword(_) }

  metres = radius.metres else {
    steps = steps_after_preposition(vocabulary, tokens, radius.end, :near, marker_starts)
    return steps.map(step => Step { ..step, meaning: :unknown })
  }

  if radius.is_outside {
    steps_away_from(vocabulary, tokens, radius.end, :within_metres(metres), marker_starts)
  } else {
    steps_after_preposition(vocabulary, tokens, radius.end, :within_metres(metres), marker_starts)
  }
}

pub fn after_article(tokens: [Token], at: Size) -> Size {
  if key_at(tokens, at) is "the" | "a" | "an" { at + 1 } else { at }
}

fn place_steps(
  vocabulary: Vocabulary,
  tokens: [Token],
  at: Size,
  distance: Distance,
) -> List<Step> {
  vocabulary.places.matches(tokens, at).map(found => {
    quality = Condition { quality: :place(found.meaning, distance) }
    Step { meaning: :condition(quality), end: found.end, ends_in_place: true }
  })
}

fn end_of_unlisted_place(
  vocabulary: Vocabulary,
  tokens: [Token],
  start: Size,
  marker_starts: Set<Size>,
) -> Size {
  var end = start
  while tokens.get(end) is some(token)
      and token.kind is :word
      and keyword_at(vocabulary, tokens, end) is none
      and not marker_starts.has(end)
      and not starts_limit(vocabulary, tokens, end)
      and vocabulary.places.matches(tokens, end).is_empty() {
    end += 1
  }

  end
}

fn starts_limit(vocabulary: Vocabulary, tokens: [Token], at: Size) -> Bool {
  read_radius(vocabulary.settings, tokens, at) is not none
    or limit_steps(vocabulary.settings, tokens, at).any(step => step.meaning is :condition(_))
}

// It is in "1st floor or on the 2nd", but not in "1st floor or on Second Avenue".
fn is_lone_ordinal(
  vocabulary: Vocabulary,
  tokens: [Token],
  at: Size,
  marker_starts: Set<Size>,
) -> Bool {
  limit_steps(vocabulary.settings, tokens, at).any(step => {
    step.meaning is :bare_count(_, true)
      and end_of_unlisted_place(vocabulary, tokens, step.end, marker_starts) == step.end
  })
}

// Says whether the token quotes the exact name of a place, and not that of a feature.
fn is_only_a_place(vocabulary: Vocabulary, tokens: [Token], at: Size) -> Bool {
  tokens.get(at) is some(token)
    and vocabulary.places.quoted_by(token) is not none
    and vocabulary.features.quoted_by(token) is none
}
