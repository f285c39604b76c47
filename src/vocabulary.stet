// The places and features that the portal supplies, and how their names are found in a phrase.

import ./filters { Condition, Quality }
import ./lexicon { Lexicon, Match }
import ./settings { Settings }
import ./tokens { Token, tokenize }

// A place that people can search in or near.
pub data Place {
  // What filters call it.
  id: Text,
  // What written phrases call it. No other place may have the same name.
  name: Text,
  // What else people type for it. Places may share an alias, which then has a reading for each.
  aliases: List<Text> = [],
}

// Something that a home has or lacks, such as a garden, or that it is, such as a flat.
pub data Feature {
  // What filters call it.
  id: Text,
  // What written phrases call it. No other feature may have the same name.
  name: Text,
  // What else people type for it, including its plural.
  aliases: List<Text> = [],
  // Features that people choose between, such as flat and house, should share a group. That helps
  // to find the reach of "or" and "no", and lets "no lift, garden or balcony" ask for outside
  // space.
  group: Text? = none,
  // Whether it's a kind of home, as flat and house are. People can then refuse just some of them,
  // as in "no ground floor flats", and list those that they'd take, as in "flats and houses".
  is_kind: Bool = false,
}

// Why a list of places or features was refused.
pub type BadList = duplicate_id(Text) | duplicate_name(Text) | blank_name(Text)

BadList is Shown {
  fn text(self) -> Text {
    match self {
      :duplicate_id(id) => "the id {id} is listed twice"
      :duplicate_name(name) =>
        "the name {name} is listed twice, so no phrase could tell which is meant"
      :blank_name(id) => "{id} has a name or an alias with no words in it"
    }
  }
}

// One list of names, of either places or features.
pub type Names {
  name_by_id: Map<Text, Text> = Map(),
  id_by_name: Map<Text, Text> = Map(),
  spellings: Lexicon<Text> = Lexicon.new(),
}

pub type Vocabulary {
  pub readonly places: Names,
  pub readonly features: Names,
  pub readonly settings: Settings,
  group_by_feature: Map<Text, Text>,
  kinds: Set<Text>,
}

pub fn Vocabulary.new(
  places: [Place],
  features: [Feature],
  settings: Settings = Settings {},
) -> Vocabulary fails BadList {
  var vocabulary = Vocabulary {
    places: Names {},
    features: Names {},
    settings,
    group_by_feature: Map(),
    kinds: Set(),
  }

  for place in places { vocabulary.places.add(place.id, place.name, place.aliases) }
  for feature in features {
    vocabulary.features.add(feature.id, feature.name, feature.aliases)
    if feature.group is some(group) { vocabulary.group_by_feature[feature.id] = group }
    if feature.is_kind { vocabulary.kinds.add(feature.id) }
  }

  vocabulary
}

pub fn Vocabulary.are_in_one_group(self, feature: Str, other: Str) -> Bool {
  @group_by_feature.get(feature) is some(group) and @group_by_feature.get(other) == group
}

pub fn Vocabulary.is_kind(self, quality: Quality) -> Bool {
  quality is :feature(id) and @kinds.has(id)
}

pub fn Vocabulary.asks_for_kind(self, condition: Condition) -> Bool {
  not condition.is_negated and @is_kind(condition.quality)
}

pub fn Names.name_of(self, id: Str) -> Text? { copy @name_by_id.get(id) }

// Returns the id whose name is exactly what `token` quotes.
pub fn Names.quoted_by(self, token: Token) -> Text? {
  if token.kind is :quoted { copy @id_by_name.get(token.key) } else { none }
}

// Says that the words are the whole of a name or an alias of `id`, or else one quotation.
pub spec fn Names.spells(self, words: [Token], id: Text) -> Bool {
  (words is [only] and only.kind is :quoted) or @spellings.means(words, id)
}

// Returns the id of each name or alias that begins at `start`, the longest first.
pub fn Names.matches(self, tokens: [Token], start: Size) -> List<Match<Text>> {
  claim every found in result {
    start < found.end <= tokens.size and @spells(tokens[start..found.end], found.meaning)
  }

  token = tokens.get(start) else return []
  if token.kind is not :quoted { return @spellings.matches(tokens, start) }
  if @quoted_by(token) is some(id) { return [Match { meaning: id, end: start + 1 }] }

  inside = tokenize(token.key)
  whole = @spellings.matches(inside, 0).filter(found => found.end == inside.size)
  whole.map(found => Match { meaning: found.meaning, end: start + 1 })
}

fn Names.add(edit self, id: Str, name: Str, aliases: [Text]) fails BadList {
  if @name_by_id.has(id) { fail :duplicate_id(id) }
  if @id_by_name.has(name) { fail :duplicate_name(name) }

  @name_by_id[id] = name
  @id_by_name[name] = id
  @add_spelling(id, name)
  for alias in aliases { @add_spelling(id, alias) }
}

// A name is found with its punctuation or with none, but not with any other. So "garden, square"
// isn't Garden Square.
fn Names.add_spelling(edit self, id: Text, spelling: Str) fails BadList {
  tokens = tokenize(without_enclosing_marks(spelling))
  if tokens.all(token => token.kind is :mark) { fail :blank_name(id) }

  @spellings.add(tokens, id)
  @spellings.add(
    tokens.filter(token => token.key is not "," | "." | "-" | "/" | "(" | ")" | "!"),
    id,
  )
}

fn without_enclosing_marks(spelling: Str) -> Text {
  var plain = ""
  for c in spelling.chars {
    plain.push_char(if c is '"' | '“' | '”' | '[' | ']' { ' ' } else { c })
  }

  plain
}
