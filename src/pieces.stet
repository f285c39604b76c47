// What a run of tokens can mean by itself, before the words around it have had their say.

import ./filters { Condition, Distance, Range }
import ./keywords { Keyword }
import ./spans { Span }

pub type Meaning =
  | condition(Condition)
  // The id of a place with no word such as "in" before it.
  | bare_place(Text)
  // A small number with no unit, as in "2 or 3 bed".
  | bare_count(range: Range, is_ordinal: Bool)
  | keyword(Keyword)
  // Words such as "near" or "outside", and after them some that aren't a listed place.
  | unlisted_place(Distance, is_away: Bool)
  // "Don't need", along with what it's about.
  | unneeded
  // "Not required", which is about the wish before it.
  | dismissal
  | unknown

pub fn Meaning.as_condition(self) -> Condition? {
  match self {
    :condition(condition) => condition
    :bare_place(id) => Condition { quality: :place(id, :inside) }
    :bare_count(_, _) | :keyword(_) | :unlisted_place(_, _) | :unneeded | :dismissal | :unknown =>
      none
  }
}

pub fn Meaning.means_no(self) -> Bool { self is :keyword(keyword) and keyword.means_no }

pub fn Meaning.is_small_word(self) -> Bool { self is :keyword(keyword) and keyword.is_small }

pub fn Meaning.is_softener(self) -> Bool { self is :keyword(:leading | :trailing) }

pub fn Meaning.ends_clause(self) -> Bool { self is :keyword(:comma | :stop) }

// One way to read the tokens from some position up to `end`. Its last words may be a listed place
// even if it makes no filter, as in "don't mind Kew".
pub data Step { meaning: Meaning, end: Size, ends_in_place: Bool = false }

pub data Piece { meaning: Meaning, span: Span, ends_in_place: Bool }
