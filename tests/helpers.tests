// What the tests share.
import random
import spellout { Glossary, Label, Piece, Reading }

// Labels some names together. They're separated by spaces.
pub fn labels(
  names: Str,
  prose: Str = "",
  entries: [(Text, Text)] = [],
  cut_apart: Bool = false,
  number_shared: Bool = false,
) -> List<Label> {
  spellout.expand(
    names.split(' ').map(name => copy name),
    Glossary.of(entries),
    prose,
    cut_apart: cut_apart,
    number_shared: number_shared,
  )
}

pub fn headings(
  names: Str,
  prose: Str = "",
  entries: [(Text, Text)] = [],
  cut_apart: Bool = false,
  number_shared: Bool = false,
) -> List<Text> {
  labels(names, prose, entries, cut_apart, number_shared).map(label => label.heading())
}

pub fn first_label(
  names: Str,
  prose: Str = "",
  entries: [(Text, Text)] = [],
  cut_apart: Bool = false,
) -> Label {
  labels(names, prose, entries, cut_apart)[0]
}

pub fn spelled(names: Str, prose: Str = "", entries: [(Text, Text)] = []) -> Text {
  first_label(names, prose, entries).text
}

// The chosen reading, if there is one, and then the alternatives.
pub fn readings(piece: Piece) -> List<Reading> {
  var all = copy piece.alternatives
  if piece.outcome is :chosen(winner) { all.insert(0, winner) }
  all
}

// The ranks as README.md numbers them.
pub fn rank(one: Reading) -> Int {
  if one.form is :glossary { return 1 }
  if one.evidence.has(:defined_in_prose) { return 2 }
  if one.form is :whole_word { 3 } else { 4 }
}

// The points that README.md gives for being in the prose, up to 63 times.
pub fn prose_points(times: Int) -> Int { [1, 2, 4, 8, 16, 32].count(step => times >= step) }

pub fn pick(edit rng: random.Rng, pool: [Text]) -> Text { pool[rng.below(pool.size)] }
