// Decides where to cut the letters that run together, as in SHIPDATE.
import unicode
import ./backing { Backing }
import ./context { Context }
import ./cuts { Cuts }
import ./glossary { Glossary }
import ./vocabulary { Vocabulary }
import ./ways { Ways }

pub fn find_if(is_wanted: Bool, names: [Text], glossary: Glossary, prose: Str) -> Cuts {
  if is_wanted { find(names, glossary, prose) } else { Cuts.empty() }
}

fn find(names: [Text], glossary: Glossary, prose: Str) -> Cuts {
  context = Context.before_cutting(names, glossary, prose)
  var found = Cuts.empty(), vocabulary = Vocabulary(context), backing = Backing(context)

  // A piece that isn't cut may be part of a longer one, so the shorter ones are decided first.
  for written in pieces_of(names, glossary).sorted_by(piece => unicode.grapheme_count(piece)) {
    if vocabulary.may_cut(written) {
      found.ways[written] = Ways.best(written, vocabulary).left(edit backing, 2)
    }

    if not found.is_cut(written) { vocabulary.add_uncut(written) }
  }

  found
}

// Each piece of the names once, apart from their numbers and symbols.
fn pieces_of(names: [Text], glossary: Glossary) -> List<Text> {
  pieces = names.flat_map(name => glossary.split(name)).filter(piece => piece.kind is :letters)
  Set.of(pieces.map(piece => piece.written)).keys()
}
