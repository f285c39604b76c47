// The wordings that the tests of several subjects try. They're written out apart from the
// library's own lists, so that a slip in one shows up against the other.

// Each is also spelled out, and typed with each apostrophe or with none.
pub const denials: List<Text> = [
  "isn't", "aren't", "doesn't have", "don't have", "hasn't got", "haven't got",
].flat_map(
  words => Set.of(["n't", "n’t", "nt", " not"].map(not_word => words.replace("n't", not_word)))
    .keys()
)

// The softeners.
pub const leading: List<Text> = ["ideally", "preferably", "prefer", "would prefer"]

pub const trailing: List<Text> = [
  "preferred", "optional", "not essential", "if possible", "would be nice", "nice to have", "bonus",
]
