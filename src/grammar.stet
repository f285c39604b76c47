// The words that may be neither part of a condition nor reported, in terms that only claims use.

import ./keywords { Keyword, keywords, marker_words }
import ./lexicon { Lexicon, spelling_of }
import ./tokens { Token }

// They're written as they're looked up, with no apostrophes and a space after each token. This is
// apart from the parser's own list so that a word can't be added there by a slip.
const expressions: Set<Text> = softeners.union(spellings_in("""
  a|an|the|any|i|im|id|we|were|wed|please|for|home|homes|property|properties|somewhere|something
  that|is|want|need|like|would like|looking for|show me|find|find me|has|have|having|must have
  ,|-|:|.|;|!|?|(|)|but|and|plus|+|with|w /|in|inside|within|at|on|either|or|/|and / or
  no|not|non|nothing|nowhere|neither|nor|other than|dont want|do not want|anything but
  anywhere but|except|excluding|avoid|without|w / o
  must not be|mustnt be|should not be|shouldnt be|cannot be|cant be
  must not have|mustnt have|should not have|shouldnt have|cannot have|cant have
  isnt|arent|are not|doesnt have|does not have|dont have|do not have
  hasnt got|has not got|havent got|have not got
  essential|required
  """))

const softeners: Set<Text> = spellings_in("""
  ideally|preferably|prefer|would prefer|preferred|optional|if possible|would be nice
  nice to have|bonus|not essential|isnt essential|arent essential|are not essential
  doesnt have essential|does not have essential|dont have essential|do not have essential
  hasnt got essential|has not got essential|havent got essential|have not got essential
  """)

fn spellings_in(lines: Str) -> Set<Text> {
  Set.of(lines.replace("\n", "|").split('|').map(words => "{words} "))
}

// The build checks this of the parser's lists.
pub type OnlyGrammar = Lexicon<Keyword>
  where it.is_within(expressions, is_never_grammar) and it.is_within(softeners, is_no_softener)

pub fn is_no_softener(keyword: Keyword) -> Bool { keyword is not :leading | :trailing }

// These are always part of a place, or else reported.
pub fn is_never_grammar(keyword: Keyword) -> Bool {
  keyword is :near | :outside | :far | :indifference | :dismissal
}

// Says that the tokens from `start` up to `end` are one of the expressions. An article may follow
// it, as in "on the".
pub spec fn is_grammar(tokens: [Token], start: Int, end: Int) -> Bool {
  0 <= start < end <= tokens.size
    and (is_expression(tokens[start..end])
      or (is_article(tokens[end - 1]) and is_expression(tokens[start..end - 1])))
}

pub spec fn is_expression(words: [Token]) -> Bool {
  (every word in words { word.kind is not :quoted | :aside })
    and any expression in expressions { expression.bytes == spelling_of(words) }
}

pub spec fn is_article(token: Token) -> Bool {
  token.kind is not :quoted | :aside and token.key is "the" | "a" | "an"
}

pub spec fn is_softener(words: [Token]) -> Bool {
  (every word in words { word.kind is not :quoted | :aside })
    and any softener in softeners { softener.bytes == spelling_of(words) }
}

pub proof fn keywords_are_grammar(words: [Token], keyword: Keyword) {
  claim if keywords.means(words, keyword) and not is_never_grammar(keyword) { is_expression(words) }
  claim if keywords.means(words, keyword) and not is_no_softener(keyword) { is_softener(words) }
}

pub proof fn markers_are_grammar(words: [Token], keyword: Keyword) {
  claim if marker_words.means(words, keyword) and not is_never_grammar(keyword) {
    is_expression(words)
  }

  claim if marker_words.means(words, keyword) and not is_no_softener(keyword) { is_softener(words) }
}
