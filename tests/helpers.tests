import spellout { Glossary, Label }

// Labels the first of some names, which are separated by spaces.
pub fn first_label(names: Str, prose: Str = "", entries: [(Text, Text)] = []) -> Label {
  spellout.expand(names.split(' ').map(name => copy name), Glossary.of(entries), prose)[0]
}

pub fn spelled(names: Str, prose: Str = "", entries: [(Text, Text)] = []) -> Text {
  first_label(names, prose, entries).text
}
