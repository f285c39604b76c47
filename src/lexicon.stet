// Looks up expressions of one or more tokens, such as "no more than" or "Garden Square".

import ./tokens { Token, tokenize }

// The key is the tokens' keys with spaces between. Each expression's beginnings are there too, with
// no meanings, so that a search knows when to stop.
pub type Lexicon<Meaning: Owned + Copy + Equal> { meanings: Map<Text, List<Meaning>> }

// A meaning of the tokens from where the search began up to `end`.
pub data Match<Meaning: Owned + Copy + Equal> { meaning: Meaning, end: Size }

pub fn Lexicon.new() -> Lexicon<Meaning> { Lexicon { meanings: Map() } }

// Each row has a meaning, and its spellings with | between them.
pub fn Lexicon.of(rows: [(Meaning, Str)]) -> Lexicon<Meaning> {
  var lexicon = Lexicon<Meaning>.new()
  for (meaning, spellings) in rows {
    for spelling in spellings.split('|') { lexicon.add(tokenize(spelling), meaning) }
  }

  lexicon
}

// Add all of a meaning's spellings together, so that a repeat is noticed.
pub fn Lexicon.add(edit self, tokens: [Token], meaning: Meaning) {
  var key = ""
  for at, token in tokens {
    key.add(token.key + " ")
    edit meanings = @meanings.get_or_insert(key, [])
    if at == tokens.size - 1 and meanings.last() != meaning { meanings.push(meaning) }
  }
}

pub spec fn spelling_of(words: [Token]) -> [u8] { words.flat_map(word => word.key.bytes + [' ']) }

// Says that these words, and no fewer or more, are an expression with this meaning.
pub spec fn Lexicon.means(self, words: [Token], meaning: Meaning) -> Bool {
  (every word in words { word.kind is not :quoted | :aside })
    and any key, meanings in @meanings { key.bytes == spelling_of(words) and meanings.has(meaning) }
}

// Says whether every expression is one of `keys`, apart from those whose meanings are exempt.
pub fn Lexicon.is_within(self, keys: Set<Text>, is_exempt: pure fn(Meaning) -> Bool) -> Bool {
  claim if result {
    every key, meanings in @meanings {
      keys.has(key) or every meaning in meanings { is_exempt(meaning) }
    }
  }

  @meanings.all((key, meanings) => keys.has(key) or meanings.all(is_exempt))
}

// Returns the meanings of every expression that begins at `start`, the longest first.
pub fn Lexicon.matches(self, tokens: [Token], start: Size) -> List<Match<Meaning>> {
  claim every each in result {
    start < each.end <= tokens.size and @means(tokens[start..each.end], each.meaning)
  }

  var found = List<Match<Meaning>>(), key = "", end = start
  while tokens.get(end) is some(token) and token.kind is not :quoted | :aside {
    invariant start <= end
      and (start > tokens.size
        or (end <= tokens.size and key.bytes == spelling_of(tokens[start..end])))

    key.add(token.key)
    key.push(' ')
    meanings = @meanings.get(key) else break
    end += 1
    for meaning in meanings { found.push(Match { meaning, end }) }
  }

  found.sort_by(each => -each.end)
  found
}

pub fn Lexicon.longest(self, tokens: [Token], start: Size) -> Match<Meaning>? {
  copy @matches(tokens, start).first()
}
