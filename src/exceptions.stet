// Finds where "but" means "except", as it does in "any home but a flat" and "anywhere but Kew".

import ./keywords { Keyword, keywords, marker_words }
import ./lexicon { Match }
import ./names { after_article, limit_steps_among_names }
import ./pieces { Step }
import ./tokens { Token, key_at }
import ./vocabulary { Vocabulary }

// Returns the keyword that begins at `at`. "Anywhere but" is one that means "no", unless a wish of
// its own follows. Those words are then an unknown one and the end of a clause.
pub fn keyword_at(vocabulary: Vocabulary, tokens: [Token], at: Size) -> Match<Keyword>? {
  claim if result is some(found) {
    at < found.end <= tokens.size
      and (keywords.means(tokens[at..found.end], found.meaning)
        or (found.meaning is :negation and keywords.means(tokens[at..found.end], :anywhere_but)))
  }

  found = try keywords.longest(tokens, at)
  if found.meaning is not :anywhere_but { return found }
  if leads_to_own_wish(vocabulary, tokens, at) {
    none
  } else {
    Match { ..found, meaning: :negation }
  }
}

// Returns what the "but" at `at` may mean, with the likeliest first. `later` has the lattice's
// steps for the tokens that follow.
pub fn meanings_of_but(
  vocabulary: Vocabulary,
  tokens: [Token],
  at: Size,
  later: [List<Step>],
) -> List<Keyword> {
  if at > 0
      and keywords.longest(tokens, at - 1)?.meaning == :anywhere_but
      and leads_to_own_wish(vocabulary, tokens, at - 1) {
    return [:stop]
  }

  next = later.get(after_article(tokens, at + 1)) else return [:stop]
  can_be_refused = next[0].meaning is :bare_place(_)
    or next[0].meaning.as_condition()?.quality is some(:feature(_) | :limit(:floor, _))

  if not can_be_refused { return [:stop] }

  any_at = any_before(tokens, at) else return [:stop]

  // "Any garden but a lift" is about the garden, and not about homes.
  is_about_feature = vocabulary.features.matches(tokens, any_at + 1).first() is some(found)
    and not vocabulary.is_kind(:feature(found.meaning))

  if is_about_feature { [:stop, :negation] } else { [:negation, :stop] }
}

// Says whether the "anywhere but" or "anything but" at `at` is followed by a wish of its own, as in
// "anywhere but not in Camden".
fn leads_to_own_wish(vocabulary: Vocabulary, tokens: [Token], at: Size) -> Bool {
  next: Size = at + 2

  // The "no" in "no chain" means what it says, and the one in No Man's Land doesn't.
  if end_of_no(tokens, next) is some(end) {
    return vocabulary.places.matches(tokens, next).all(name => name.end <= end)
  }

  names = vocabulary.places.matches(tokens, next) + vocabulary.features.matches(tokens, next)
  if marker_words.longest(tokens, next) is some(marker) and marker.meaning is :leading {
    has_colon = key_at(tokens, marker.end) == ":"
    return names.all(name => name.end < marker.end or (has_colon and name.end == marker.end))
  }

  if end_of_lead(tokens, next) is some(end) { return names.all(name => name.end <= end) }

  key_at(tokens, at) == "anywhere" and starts_price(vocabulary, tokens, next)
}

// Returns where "no" or a word that means the same ends, if one is at `at`. A second "anywhere but"
// counts whatever follows it.
fn end_of_no(tokens: [Token], at: Size) -> Size? {
  if key_at(tokens, at) == "no" { return at + 1 }
  if key_at(tokens, at) == "is" and key_at(tokens, at + 1) == "not" { return at + 2 }

  found = try keywords.longest(tokens, at)
  if found.meaning.means_no or found.meaning is :anywhere_but { found.end } else { none }
}

// Does the same for the other words that begin a wish of its own.
fn end_of_lead(tokens: [Token], at: Size) -> Size? {
  found = try keywords.longest(tokens, at)
  is_lead = found.meaning is :outside | :far | :including
    or key_at(tokens, at) is "with" | "has" | "have" | "must" | "need" | "want"

  if is_lead { found.end } else { none }
}

fn starts_price(vocabulary: Vocabulary, tokens: [Token], at: Size) -> Bool {
  limit_steps_among_names(vocabulary, tokens, at)
    .any(step => step.meaning.as_condition()?.quality is some(:limit(:price, _)))
}

// Finds a word such as "any" in the clause that ends at `end`, unless the clause has a "no".
fn any_before(tokens: [Token], end: Size) -> Size? {
  var found: Size? = none
  for at in reverse 0..end {
    match keywords.longest(tokens[..end], at)?.meaning {
      some(:comma | :stop) => break
      some(keyword) if keyword.means_no => return none
      // "Don't need" is no "no", but "don't need any parking but a garden" asks for the garden.
      some(:indifference) => return none
      _
        if key_at(tokens, at) is "any" | "anything" | "anywhere" | "all" | "everything"
          | "everywhere" => found = at
      else => {}
    }
  }

  found
}
