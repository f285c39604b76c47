// A stretch of a phrase, in UTF-8 bytes from `start` up to but not including `end`.
pub data Span { start: Size, end: Size }

pub fn Span.text_in(self, phrase: Str) -> Str {
  require phrase.slice(@start, @end) is not none, "the span is from another phrase"

  phrase[@start..@end]
}

// Returns the span from the start of this one to the end of a later one.
pub fn Span.through(self, last: Span) -> Span { Span { start: @start, end: last.end } }

pub fn Span.covers(self, other: Span) -> Bool { @start <= other.start and other.end <= @end }
