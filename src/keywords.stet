// The small words and marks that hold a phrase together.

import ./grammar { OnlyGrammar }
import ./lexicon { Lexicon }

// A keyword that `needs_a_wish` is reported if there's none for it to act on. One that `means_no`
// refuses what follows it. One that `is_small`, such as "a" or "looking for", doesn't part the
// words on each side of it. `wanting` differs from `filler` in that it ends a list, and
// whatever "don't need" is about.
//
// The lattice makes a `denial` a `negation`, and either one an `absence` where it may mean
// "without". `keyword_at` in exceptions.stet makes `anywhere_but` a `negation` or no keyword at
// all.
pub table Keyword | needs_a_wish: Bool | means_no: Bool | is_small: Bool {
  filler          | false              | false          | true
  wanting         | false              | false          | true
  comma           | false              | false          | false
  dash            | false              | false          | false
  stop            | false              | false          | false
  conjunction     | false              | false          | false
  addition        | false              | false          | false
  having          | false              | false          | false
  including       | false              | false          | false
  inside          | true               | false          | false
  near            | true               | false          | false
  outside         | true               | false          | false
  far             | true               | false          | false
  negation        | true               | true           | false
  denial          | true               | true           | false
  absence         | true               | true           | false
  exclusion       | true               | true           | false
  lacking         | true               | true           | false
  nor             | true               | true           | false
  anywhere_but    | true               | false          | false
  disjunction     | true               | false          | false
  either          | false              | false          | false
  open            | true               | false          | false
  close           | true               | false          | false
  indifference    | true               | false          | false
  dismissal       | true               | false          | false
  insistence      | true               | false          | false
  leading         | true               | false          | false
  trailing        | true               | false          | false
}

const denials = "isn't|aren't|are not|doesn't have|does not have|don't have|do not have"
const denials_with_got = "hasn't got|has not got|haven't got|have not got"

// A word that may be passed over has to be in grammar.stet too.
pub const keywords: OnlyGrammar = Lexicon<Keyword>.of([
  (:filler, "a|an|the|any|i|i'm|i'd|we|we're|we'd|please"),
  (:filler, "for|home|homes|property|properties|somewhere|something|that|is"),
  (:wanting, "want|need|like|would like|looking for|show me|find|find me"),
  (:comma, ","),
  (:dash, "-|:"),
  (:stop, ".|;|!|?|but"),
  (:conjunction, "and"),
  (:addition, "plus|+"),
  (:having, "has|have|having|must have"),
  (:including, "with|w/"),
  (:inside, "in|inside|within|at|on"),
  (:near, "near|near to|close to|next to|around|by"),
  (:outside, "outside|outside of"),
  (:far, "far from|far away from"),
  (:negation, "no|not|non|nothing|nowhere|neither|other than"),
  (:negation, "don't want|do not want"),
  (:negation, "must not be|mustn't be|should not be|shouldn't be|cannot be|can't be"),
  (:negation, "must not have|mustn't have|should not have|shouldn't have|cannot have|can't have"),
  // "Is not" needs no row, since "is" is a small word.
  (:denial, denials),
  (:denial, denials_with_got),
  (:anywhere_but, "anywhere but|anything but"),
  (:exclusion, "except|excluding|avoid"),
  (:lacking, "without|w/o"),
  (:either, "either"),
  (:open, "("),
  (:close, ")"),
  (:nor, "nor"),
  (:disjunction, "or|/|and/or"),
  (:indifference, "with or without|don't need|do not need|no need for|don't mind"),
  (:indifference, "doesn't have to be|does not have to be|don't have to be|do not have to be"),
  (:indifference, "doesn't have to have|does not have to have"),
  (:indifference, "don't have to have|do not have to have"),
])

// A marker says how much a wish is wanted, and a leading or trailing one is a softener. These are
// apart from the other keywords, since one that has no wish to act on is read as if it were no
// keyword.
pub const marker_words: OnlyGrammar = Lexicon<Keyword>.of([
  (:leading, "ideally|preferably|prefer|would prefer"),
  (:trailing, "preferred|optional|if possible|would be nice|nice to have|bonus"),
  (:trailing, after_not("essential")),
  (:insistence, "essential|required"),
  (:dismissal, after_not("required")),
  (:dismissal, after_not("needed")),
])

// Returns the spellings of "not" and a word, such as "not needed" and "isn't needed".
fn after_not(word: Str) -> Text {
  "not|{denials}|{denials_with_got}".split('|').map(denial => "{denial} {word}").join("|")
}
