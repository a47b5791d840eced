import spellout { Glossary, Label, Piece, Reading }

// Labels the first of some names, which are separated by spaces.
pub fn first_label(names: Str, prose: Str = "", entries: [(Text, Text)] = []) -> Label {
  spellout.expand(names.split(' ').map(name => copy name), Glossary.of(entries), prose)[0]
}

pub fn spelled(names: Str, prose: Str = "", entries: [(Text, Text)] = []) -> Text {
  first_label(names, prose, entries).text
}

// The chosen reading, if there is one, and then the alternatives.
pub fn readings(piece: Piece) -> List<Reading> {
  var all = copy piece.alternatives
  if piece.outcome is :chosen(winner) { all.insert(0, winner) }
  all
}

// The ranks as README.md numbers them.
pub fn rank(one: Reading) -> Int {
  if one.form is :glossary { return 1 }
  if one.evidence.has(:defined_in_prose) { return 2 }
  if one.form is :whole_word { 3 } else { 4 }
}

// The heading of each name, when they're labeled together.
pub fn headings(names: Str, prose: Str = "", entries: [(Text, Text)] = []) -> List<Text> {
  spellout.expand(names.split(' ').map(name => copy name), Glossary.of(entries), prose)
    .map(label => label.heading())
}
