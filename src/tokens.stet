// Splits a phrase into words, numbers and marks.

import text_search
import unicode
import ./spans { Span, are_apart }

pub type Kind =
  | word
  | number
  | mark
  // Text in quotation marks, which can only be a name.
  | quoted
  // Text in square brackets, which is shown to the user and never read.
  | aside

// `key` is what the token is looked up by. A word's has no capitals, accents or apostrophes, a
// number's has no commas, and that of a quotation or an aside is exactly the text inside it.
pub data Token {
  kind: Kind,
  key: Text,
  span: Span,
  // Whether it's a word that begins with a capital.
  has_capital: Bool = false,
  // Whether a hyphen that isn't a token joins it to the word or number before.
  follows_hyphen: Bool = false,
}

// Returns tokens that cover all of the phrase but its spaces and the hyphens that join words.
pub fn tokenize(phrase: Str) -> List<Token> {
  claim are_apart(result.map(token => token.span))
  claim cover_up_to(result, phrase, phrase.size)

  // If one bracket is never closed then nor are the later ones, and looking would take quadratic
  // time.
  var unclosed = List<Char>()
  var tokens = List<Token>(), at: Size = 0
  while char_at(phrase, at) is some(first) {
    invariant every token in tokens { token.span.end <= at }
    invariant cover_up_to(tokens, phrase, at)

    if first.is_space() or is_joining_hyphen(phrase, at) {
      at += first.utf8_size()
      continue
    }

    token = if unclosed.has(first) { read_mark(at, first) } else { read_token(phrase, at, first) }
    if token.kind is :mark and first is '[' | '“' { unclosed.push_unique(first) }
    at = token.span.end
    tokens.push(token)
  }

  tokens
}

// Each byte before `end` is in a token, or else is part of a space or a dash.
spec fn cover_up_to(tokens: [Token], phrase: Str, end: Int) -> Bool {
  every at in 0..end {
    (any token in tokens { token.span.start <= at < token.span.end })
      or any start in 0..=at { is_in_gap(phrase, start, at) }
  }
}

spec fn is_in_gap(phrase: Str, start: Int, at: Int) -> Bool {
  phrase.bytes.decode_char(start) is some((c, size))
    and at < start + size
    and (c.is_space() or unicode.category(c) is :dash_punctuation)
}

// Returns the key of the token at `at`, or "" if there's none there that could be grammar.
pub fn key_at(tokens: [Token], at: Int) -> Str {
  if tokens.get(at) is some(token) and token.kind is not :quoted | :aside { token.key } else { "" }
}

// Returns the position of the token that `span` begins with.
pub fn position_of(tokens: [Token], span: Span) -> Size {
  tokens.partition_point(token => token.span.start < span.start)
}

pub fn Token.touches(self, next: Token) -> Bool { @span.end == next.span.start }

// Returns text that's read as one quoted token, whose key is `name`.
pub fn quote(name: Str) -> Text { `"` + name.replace(`"`, `""`) + `"` }

// Returns text that's read as one aside, whose key is `words`.
pub fn set_aside(words: Str) -> Text { "[" + words.replace("]", "]]") + "]" }

// Undoes `set_aside`, and leaves any other text as it is.
pub fn without_brackets(text: Str) -> Text {
  if tokenize(text) is [only] and only.kind is :aside { only.key } else { text }
}

fn read_token(phrase: Str, start: Size, first: Char) -> Token {
  proved require char_at(phrase, start) == first
  claim result.span.start == start and result.span.end > start

  if starts_number(phrase, start) { return read_number(phrase, start) }
  if is_word_char(first) { return read_word(phrase, start) }

  mark = read_mark(start, first)
  enclosed = match first {
    '"' => read_enclosed(phrase, mark.span, '"', :quoted)
    '“' => read_enclosed(phrase, mark.span, '”', :quoted)
    '[' => read_enclosed(phrase, mark.span, ']', :aside)
    else => none
  }

  enclosed else mark
}

fn read_mark(start: Size, mark: Char) -> Token {
  key = if is_dash(mark) { "-" } else if mark == '&' { "and" } else { "{mark}" }
  Token { kind: :mark, key, span: Span { start, end: start + mark.utf8_size() } }
}

// A point starts a number in ".5 miles", but not in "garden.5 beds".
fn starts_number(phrase: Str, at: Size) -> Bool {
  is_digit_at(phrase, at)
    or (phrase[at] == '.' and is_digit_at(phrase, at + 1) and not follows_word(phrase, at))
}

fn read_number(phrase: Str, start: Size) -> Token {
  var end = skip_digits(phrase, start)

  // A comma separates thousands in "450,000", and choices in "1,2 or 3".
  while phrase.get(end) == ',' and skip_digits(phrase, end + 1) == end + 4 { end += 4 }
  if phrase.get(end) == '.' and is_digit_at(phrase, end + 1) { end = skip_digits(phrase, end + 1) }

  Token { kind: :number, key: phrase[start..end].replace(",", ""), span: Span { start, end } }
}

fn read_word(phrase: Str, start: Size) -> Token {
  var letters = "", end = start
  while char_at(phrase, end) is some(next) and (is_word_char(next) or is_apostrophe(next)) {
    if not is_apostrophe(next) { letters.push_char(next) }
    end += next.utf8_size()
  }

  key = text_search.fold(letters)

  // The point in "St. Ives" doesn't end a sentence.
  if phrase.get(end) == '.' and key is "st" | "mt" | "sq" | "min" | "max" { end += 1 }

  var before = phrase[..start]
  Token {
    kind: :word,
    key,
    span: Span { start, end },
    has_capital: char_at(phrase, start) is some(first) and unicode.is_upper(first),
    follows_hyphen: before.next_back() is not none and is_joining_hyphen(phrase, before.size),
  }
}

// Reads up to the closing mark, which stands for itself if it's doubled. Returns none if there's no
// closing mark.
fn read_enclosed(phrase: Str, opening: Span, closing: Char, kind: Kind) -> Token? {
  var key = "", end = opening.end
  while char_at(phrase, end) is some(next) {
    end += next.utf8_size()
    if next == closing {
      if char_at(phrase, end) != closing {
        return Token { kind, key, span: Span { start: opening.start, end } }
      }

      end += closing.utf8_size()
    }

    key.push_char(next)
  }

  none
}

// The hyphens in "2-bed" and "Stoke-on-Trent" count as spaces. The one in "2-3" doesn't.
fn is_joining_hyphen(phrase: Str, at: Size) -> Bool {
  char_at(phrase, at) is some(dash)
    and is_dash(dash)
    and follows_word(phrase, at)
    and char_at(phrase, at + dash.utf8_size()) is some(next)
    and unicode.is_letter(next)
}

fn follows_word(phrase: Str, at: Size) -> Bool {
  var before = phrase[..at]
  before.next_back() is some(last) and is_word_char(last)
}

fn char_at(phrase: Str, at: Size) -> Char? {
  claim if result is some(c) { phrase.bytes.decode_char(at) == (c, c.utf8_size()) }
  claim if result is none { at == phrase.size }

  var rest = phrase[at..]
  rest.next_char()
}

fn is_digit_at(phrase: Str, at: Int) -> Bool { phrase.get(at) is some(byte) and byte.is_digit() }

fn skip_digits(phrase: Str, from: Size) -> Size {
  var end = from
  while is_digit_at(phrase, end) { end += 1 }
  end
}

fn is_word_char(c: Char) -> Bool {
  unicode.is_letter(c)
    or unicode.category(c) is :decimal_number | :other_number | :nonspacing_mark | :spacing_mark
}

// Some keyboards and lists have one of the later four in place of a true one.
fn is_apostrophe(c: Char) -> Bool { c is '\'' | '’' | '‘' | 'ʼ' | '´' | '`' }

fn is_dash(c: Char) -> Bool { unicode.category(c) is :dash_punctuation }
