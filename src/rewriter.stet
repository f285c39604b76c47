// Changes one filter of a phrase, and keeps as many of the user's own words as it can.

import ./clauses { Clause, join_clauses, semicolons_to_try }
import ./filters { Filter, Priority, Request }
import ./parser { Parsed, parse }
import ./readings { Reading, Wish }
import ./rules { requests_of, unrecognized_of }
import ./spans { Span }
import ./tokens { set_aside }
import ./vocabulary { Vocabulary }
import ./wording { UnknownId }
import ./writer { Style, clauses_for }

// A position is that of a wish in the reading.
pub type Change =
  // Adds a wish that's required.
  | add(Filter)
  // The wish stays required or preferred, as it was.
  | replace(Size, Filter)
  | remove(Size)
  // Changes no filter, but makes the reading the phrase's first, as when the user picks it.
  | confirm
  // Adds a wish that's required or preferred.
  | add_as(Filter, Priority)
  // Makes a wish required or preferred.
  | set_priority(Size, Priority)

// A position is past the end of its list.
pub type NotFound = reading(Size) | wish(Size)

NotFound is Shown {
  fn text(self) -> Text {
    match self {
      :reading(position) => "the phrase has no reading at position {position}"
      :wish(position) => "the reading has no wish at position {position}"
    }
  }
}

// The wishes from `first` up to `end` make way for `requests`.
data Edit { first: Size, end: Size, requests: List<Request> }

pub fn rewrite(vocabulary: Vocabulary, phrase: Str, position: Size, change: Change) -> Text
    fails NotFound | UnknownId {
  claim if succeeds {
    position < parse(vocabulary, phrase).readings.size
      and is_changed(
        parse(vocabulary, phrase).readings[position],
        change,
        parse(vocabulary, result).readings[0],
      )
  }

  claim (fails NotFound) == not is_there(parse(vocabulary, phrase), position, change)

  original = parse(vocabulary, phrase)
  reading = original.readings.get(position) else fail NotFound.reading(position)
  requests = reading.requests()
  smallest = edit_for(change, requests)
  wanted = requests[..smallest.first] + smallest.requests + requests[smallest.end..]

  for draft in drafts(vocabulary, phrase, reading, change, smallest) {
    parsed = parse(vocabulary, draft)
    adds_doubt = parsed.readings.size > original.readings.size
    if is_faithful(parsed, wanted, reading) and not adds_doubt { return draft }
  }

  asides = reading.unrecognized_words().map(words => Clause { words: set_aside(words) })
  for style in Style.all {
    whole =
      join_clauses(vocabulary, clauses_for(vocabulary, wanted, style, is_first: true) + copy asides)
    if is_faithful(parse(vocabulary, whole), wanted, reading) { return whole }
  }

  panic("a phrase in the exact style didn't read back")
}

// Says that `after` differs from `before` by just the change, and has the same unrecognized words.
pub spec fn is_changed(before: Reading, change: Change, after: Reading) -> Bool {
  was = requests_of(before)
  now = requests_of(after)
  unrecognized_of(after) == unrecognized_of(before) and match change {
    :add(filter) => now == was + [Request { filter, priority: :required }]
    :add_as(filter, priority) => now == was + [Request { filter, priority }]
    :replace(at, filter) =>
      at < was.size and now == was[..at] + [Request { ..was[at], filter }] + was[at + 1..]
    :set_priority(at, priority) =>
      at < was.size and now == was[..at] + [Request { ..was[at], priority }] + was[at + 1..]
    :remove(at) => at < was.size and now == was[..at] + was[at + 1..]
    :confirm => now == was
  }
}

// From the user's side: a change to a preference leaves alone what decides which homes I see.
pub proof fn a_preference_hides_no_home(before: Reading, change: Change, after: Reading) {
  require is_changed(before, change, after)
  require match change {
    :add_as(_, priority) => priority is :preferred
    :replace(at, _) | :remove(at) => before.wishes.get(at)?.priority == :preferred
    :add(_) | :set_priority(_, _) | :confirm => false
  }

  claim required_in(requests_of(after)) == required_in(requests_of(before))
}

spec fn required_in(requests: [Request]) -> [Request] {
  requests.filter(request => request.priority is :required)
}

// Says that there's a reading at `position`, and that it has the wish that's to be changed.
pub spec fn is_there(parsed: Parsed, position: Size, change: Change) -> Bool {
  reading = parsed.readings.get(position) else return false
  match change {
    :replace(at, _) | :remove(at) | :set_priority(at, _) => at < reading.wishes.size
    :add(_) | :add_as(_, _) | :confirm => true
  }
}

fn edit_for(change: Change, requests: [Request]) -> Edit fails NotFound {
  count = requests.size
  match change {
    :replace(at, _) | :remove(at) | :set_priority(at, _) if at >= count => fail :wish(at)
    :replace(at, filter) => Edit {
      first: at,
      end: at + 1,
      requests: [Request { ..requests[at], filter }],
    }
    :set_priority(at, priority) => Edit {
      first: at,
      end: at + 1,
      requests: [Request { ..requests[at], priority }],
    }
    :remove(at) => Edit { first: at, end: at + 1, requests: [] }
    :add(filter) => Edit { first: count, end: count, requests: [Request { filter }] }
    :add_as(filter, priority) => Edit {
      first: count,
      end: count,
      requests: [Request { filter, priority }],
    }
    :confirm => Edit { first: count, end: count, requests: [] }
  }
}

fn is_faithful(parsed: Parsed, wanted: [Request], original: Reading) -> Bool {
  parsed.readings[0].requests() == wanted
    and parsed.readings[0].unrecognized_words() == original.unrecognized_words()
}

// Returns phrases that may make the edit, with those that disturb the least first.
fn drafts(
  vocabulary: Vocabulary,
  phrase: Str,
  reading: Reading,
  change: Change,
  smallest: Edit,
) -> List<Text> fails UnknownId {
  closest = if change is :set_priority(at, priority) {
    with_priority(phrase, reading, reading.wishes[at], priority)
  } else {
    in_place(vocabulary, phrase, reading, smallest)
  }

  var found: List<Text> = [closest]
  requests = reading.requests()
  ways = semicolons_to_try(vocabulary, requests, smallest.requests)

  // Neighbours may need rewording too, as "lift" does when "no garden or lift" loses its garden.
  for neighbours in [0, 1, 2, requests.size] {
    first: Size = max(smallest.first - neighbours, 0)
    end = min(smallest.end + neighbours, requests.size)
    wider = Edit {
      first,
      end,
      requests: requests[first..smallest.first]
        + copy smallest.requests
        + requests[smallest.end..end],
    }

    clauses = clauses_around(vocabulary, phrase, reading, wider)
    for semicolons in ways {
      found.push_unique(join_clauses(vocabulary, clauses, semicolons))
    }
  }

  found
}

// Adds or takes away a softener, and keeps the wish's own words.
fn with_priority(phrase: Str, reading: Reading, wish: Wish, priority: Priority) -> Text {
  if wish.priority == priority { return phrase }

  rest = phrase[wish.full_span.end..]
  if priority is :preferred { return "{phrase[..wish.span.end]} if possible{rest}" }

  // The softener may have passed over unknown words, as in "ideally a big garden".
  passed = unrecognized_spans(reading).first_where(span => wish.full_span.covers(span))
  "{phrase[..wish.full_span.start]}{wish.span.joined_with(copy passed).text_in(phrase)}{rest}"
}

// Swaps just the wish's own words. A wish that's removed takes along its softeners, and the word or
// comma before it.
fn in_place(vocabulary: Vocabulary, phrase: Str, reading: Reading, change: Edit) -> Text
    fails UnknownId {
  // Any softener stays where it is, so it needs no new one.
  plain = change.requests.map(request => Request { filter: request.filter })
  written = join_clauses(vocabulary, clauses_for(vocabulary, plain, :natural, is_first: true))
  if change.first == change.end {
    return if written.is_empty() {
      phrase
    } else {
      join_clauses(vocabulary, clauses_around(vocabulary, phrase, reading, change))
    }
  }

  own = reading.wishes[change.first].span
  if not written.is_empty() { return "{phrase[..own.start]}{written}{phrase[own.end..]}" }

  gap = span_of(reading, change, phrase)
  kept = with_small_words(reading, gap, phrase)
  if kept.start == 0 { phrase[kept.end..] } else { "{phrase[..kept.start]}{phrase[gap.end..]}" }
}

// Replaces the wishes, and the small words on each side of them, with clauses of their own. Returns
// those, along with what's left of the user's words.
fn clauses_around(
  vocabulary: Vocabulary,
  phrase: Str,
  reading: Reading,
  change: Edit,
) -> List<Clause> fails UnknownId {
  gap = with_small_words(reading, span_of(reading, change, phrase), phrase)
  stranded = unrecognized_spans(reading).filter(span => gap.covers(span))

  var clauses: List<Clause> = [Clause { words: phrase[..gap.start] }]
  clauses.append(clauses_for(vocabulary, change.requests, :natural, is_first: gap.start == 0))
  for span in stranded { clauses.push(Clause { words: span.text_in(phrase) }) }
  clauses.push(Clause { words: phrase[gap.end..] })
  clauses.retain(clause => not clause.words.is_empty())
  clauses
}

// Something that's added goes at the end.
fn span_of(reading: Reading, change: Edit, phrase: Str) -> Span {
  if change.first == change.end { return Span { start: phrase.size, end: phrase.size } }
  reading.wishes[change.first].full_span.through(reading.wishes[change.end - 1].full_span)
}

// Widens a span up to the wishes or unrecognized words on each side of it. It stops short of their
// softeners.
fn with_small_words(reading: Reading, span: Span, phrase: Str) -> Span {
  var wider = Span { start: 0, end: phrase.size }
  for other in reading.wishes.map(wish => wish.full_span) + unrecognized_spans(reading) {
    if other.end <= span.start { wider.start = max(wider.start, other.end) }
    if other.start >= span.end { wider.end = min(wider.end, other.start) }
  }

  wider
}

fn unrecognized_spans(reading: Reading) -> List<Span> {
  reading.problems.filter_map(problem => if problem is :unrecognized(_, span) {
    span
  } else {
    none
  })
}
