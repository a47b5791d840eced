// Decides where to cut the letters that run together, as in SHIPDATE.
import ./backing { Backing }
import ./context { Context }
import ./cuts { Cuts }
import ./glossary { Glossary }
import ./vocabulary { Vocabulary }
import ./ways { Ways }

pub fn find_if(is_wanted: Bool, names: [Text], glossary: Glossary, prose: Str) -> Cuts {
  if is_wanted { find(names, glossary, prose) } else { Cuts.empty() }
}

fn find(names: [Text], glossary: Glossary, prose: Str) -> Cuts {
  context = Context.before_cutting(names, glossary, prose)
  vocabulary = Vocabulary(context)
  var found = Cuts.empty(), backing = Backing(context)
  for written in pieces_of(names, glossary) {
    if vocabulary.may_cut(written) {
      found.ways[written] = Ways.best(written, vocabulary).left(edit backing, 2)
    }
  }

  found
}

// Each piece of the names once, apart from their numbers and symbols.
fn pieces_of(names: [Text], glossary: Glossary) -> List<Text> {
  pieces = names.flat_map(name => glossary.split(name)).filter(piece => piece.kind is :letters)
  Set.of(pieces.map(piece => piece.written)).keys()
}
