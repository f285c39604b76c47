// Finds where "but" means "except", as it does in "any home but a flat".

import ./keywords { Keyword, keywords }
import ./names { after_article }
import ./pieces { Step }
import ./tokens { Token, key_at }
import ./vocabulary { Vocabulary }

// Returns what the "but" at `at` may mean, with the likeliest first. `later` has the lattice's
// steps for the tokens that follow.
pub fn meanings_of_but(
  vocabulary: Vocabulary,
  tokens: [Token],
  at: Size,
  later: [List<Step>],
) -> List<Keyword> {
  next = later.get(after_article(tokens, at + 1)) else return [:stop]
  can_be_refused = next[0].meaning is :bare_place(_)
    or next[0].meaning.as_condition()?.quality is some(:feature(_) | :limit(:floor, _))

  if not can_be_refused { return [:stop] }

  any_at = any_before(tokens, at) else return [:stop]

  // "Any garden but a lift" is about the garden, and not about homes.
  is_about_feature = vocabulary.features.matches(tokens, any_at + 1).first() is some(found)
    and not vocabulary.is_kind(:feature(found.meaning))

  if is_about_feature { [:stop, :negation] } else { [:negation, :stop] }
}

// Finds a word such as "any" in the clause that ends at `end`, unless the clause has a "no".
fn any_before(tokens: [Token], end: Size) -> Size? {
  var found: Size? = none
  for at in reverse 0..end {
    match keywords.longest(tokens[..end], at)?.meaning {
      some(:comma | :stop) => break
      some(:negation | :denial | :exclusion | :lacking | :nor | :indifference) => return none
      _
        if key_at(tokens, at) is "any" | "anything" | "anywhere" | "all" | "everything"
          | "everywhere" => found = at
      else => {}
    }
  }

  found
}
