// Lines up the things that a phrase mentions, each with the small words that lead up to it. The
// reach of "no" and "or" is worked out on these.

import ./filters { Condition }
import ./keywords { Keyword }
import ./pieces { Piece }
import ./readings { Join }
import ./spans { Span }
import ./spellings { name_in, name_meant }
import ./vocabulary { Vocabulary }

// What stands between an item and the one before it. Where there are several, the later case
// counts.
pub type Link = adjacent | conjunction | comma | barrier | disjunction

pub data Item {
  // Its position among the pieces.
  piece: Size,
  // Unrecognized words have none. They're still an item, which takes the "no" in "no pets, garden".
  condition: Condition?,
  link: Link,
  join: Join = :new_filter,
  // Whether a "no" reaches it.
  has_no: Bool,
  // Whether the latest "no" before it was "excluding", "except" or "avoid".
  follows_exclusion: Bool,
  // Whether it has the "no" of the item before.
  shares_no: Bool = false,
  // The last softener since the item before. No "no" reaches across one.
  softener: Keyword?,
  // Whether it's an entry of a list that's refused, or shares the "no" of one.
  is_in_list: Bool = false,
  // Whether it has its "no" from the first entry of a list.
  is_later_entry: Bool = false,
  // Whether it's a kind of home that has its "or" from being joined to the one before.
  is_joined_kind: Bool = false,
  // Whether it leaves words to a neighbour, as Kew does in "near Bow or Kew".
  is_elliptic: Bool,
  // Whether it's in parentheses or in a refusal, so that no "no" reaches in or out.
  is_enclosed: Bool = false,
  // The first item in parentheses keeps their pieces.
  bracket_pieces: List<Size> = [],
  // The pieces before it that negate it, and those that say "or".
  no_pieces: List<Size>,
  or_pieces: List<Size>,
  // Its own words, along with its "no" or "either".
  extent: Span,
}

// Each item names what its piece does, and the only other pieces that it takes are keywords. Every
// pass has to keep this true.
pub spec fn are_true_to(items: [Item], pieces: [Piece]) -> Bool {
  every item in items { item.is_true_to(pieces) }
}

pub spec fn Item.is_true_to(self, pieces: [Piece]) -> Bool {
  @piece < pieces.size
    and name_in(@condition) == name_meant(pieces[@piece].meaning)
    and are_keywords(pieces, @no_pieces)
    and are_keywords(pieces, @or_pieces)
    and are_keywords(pieces, @bracket_pieces)
}

pub spec fn are_keywords(pieces: [Piece], positions: [Size]) -> Bool {
  every at in positions { is_keyword(pieces, at) }
}

pub spec fn is_keyword(pieces: [Piece], at: Int) -> Bool {
  0 <= at < pieces.size and pieces[at].meaning is :keyword(_)
}

// There's nothing but keywords between one item and the next, until bystanders are removed.
pub spec fn leave_no_gaps(items: [Item], pieces: [Piece]) -> Bool {
  every next in 1..items.size {
    every at in items[next - 1].piece + 1..items[next].piece { is_keyword(pieces, at) }
  }
}

// An item that follows a barrier is read just as it was. A refusal relies on that.
pub spec fn respects_barriers(before: [Item], after: [Item]) -> Bool {
  after.size == before.size and every at, item in before {
    if item.link is :barrier { after[at] == item }
  }
}

// The small words since the last item.
data Lead {
  link: Link = :adjacent,
  no_pieces: List<Size> = [],
  or_pieces: List<Size> = [],
  start: Size? = none,
  softener: Keyword? = none,
}

pub fn items_in(pieces: [Piece]) -> List<Item> {
  claim are_true_to(result, pieces) and leave_no_gaps(result, pieces)

  var items = List<Item>(), lead = Lead {}, follows_exclusion = false
  for at, piece in pieces {
    invariant are_keywords(pieces, lead.no_pieces) and are_keywords(pieces, lead.or_pieces)
    invariant items.is_empty()
      or every since in items[items.size - 1].piece + 1..at { is_keyword(pieces, since) }

    if piece.meaning is :keyword(keyword) {
      lead.add(keyword, at, piece.span)
      continue
    }

    if lead.no_pieces.last() is some(no) {
      follows_exclusion = pieces[no].meaning is :keyword(:exclusion)
    }

    var item = Item {
      piece: at,
      condition: piece.meaning.as_condition(),
      link: lead.link,
      has_no: lead.no_pieces.size % 2 == 1,
      follows_exclusion,
      softener: lead.softener,
      is_elliptic: piece.meaning is :bare_place(_),
      no_pieces: lead.no_pieces,
      or_pieces: lead.or_pieces,
      extent: Span { start: lead.start else piece.span.start, end: piece.span.end },
    }

    // "Not far from" means near, and leaves no "no" to reach anything else.
    if item.has_no and edit item.condition is some(condition) and condition.is_negated {
      condition.is_negated = false
      item.has_no = false
    }

    items.push(item)

    lead = Lead { link: if piece.meaning is :dismissal { :barrier } else { :adjacent } }
  }

  items
}

pub fn Item.follows_nor(self, pieces: [Piece]) -> Bool {
  @no_pieces is [only] and pieces[only].meaning is :keyword(:nor)
}

pub fn Item.is_ruled_out(self) -> Bool { @has_no or @condition?.is_negated == true }

pub fn is_kind(vocabulary: Vocabulary, item: Item) -> Bool {
  item.condition is some(condition) and vocabulary.is_kind(condition.quality)
}

pub fn Item.is_floor(self) -> Bool { @condition?.quality is some(:limit(:floor, _)) }

// Makes it hold along with the item before, because they share a "no". An "or" between them then
// belongs to that "no".
pub fn Item.tie_to_previous(edit self) {
  @link = :conjunction
  @join = :same_option
  @shares_no = true
  @no_pieces.append(replace(edit @or_pieces, []))
}

// Gives it the "no" of a list. The pieces since the entry before, from `start` on, stand for that.
pub fn Item.join_list(edit self, start: Size) {
  @is_later_entry = true
  @has_no = true
  @shares_no = true
  @no_pieces = List.filled_by(@piece - start, n => start + n)
  if @link is :disjunction { @link = :comma }
}

// Undoes `join_list`.
pub fn Item.leave_list(edit self) {
  @is_in_list = false
  @is_later_entry = false
  @has_no = false
  @shares_no = false
  @no_pieces.clear()
  if not @or_pieces.is_empty() { @link = :disjunction }
}

// Makes it begin a filter, which no "or" on either side can join to the item before.
pub fn Item.start_filter(edit self) {
  @link = :barrier
  @join = :new_filter
}

pub fn stronger(link: Link, other: Link) -> Link {
  if Int(other) > Int(link) { other } else { link }
}

fn Lead.add(edit self, keyword: Keyword, at: Size, span: Span) {
  match keyword {
    :close => @separate(:adjacent)
    :leading | :trailing => {
      @separate(:adjacent)
      @softener = keyword
    }
    :insistence => @separate(:barrier)
    :having | :including => @link = stronger(@link, :conjunction)
    // "Nor" is an "and" as well as a "no".
    :conjunction | :addition | :nor => @separate(:conjunction)
    :comma | :dash => @separate(:comma)
    :stop => self = Lead { link: :barrier, softener: @softener }
    :disjunction => {
      @separate(:disjunction)
      @or_pieces.push(at)
    }
    :either => {
      @link = stronger(@link, :barrier)
      if @start is none { @start = span.start }
    }
    else => {}
  }

  if keyword.means_no { @negate(at, span) }
}

// A "no" that's cut off from what follows, as in "garden: no, lift", is left without an item.
fn Lead.separate(edit self, link: Link) {
  @link = stronger(@link, link)
  @no_pieces.clear()
  @start = none
}

fn Lead.negate(edit self, at: Size, span: Span) {
  @no_pieces.push(at)
  if @start is none { @start = span.start }
}
