// Decides where to cut the letters that run together, as in SHIPDATE.
import unicode
import ./backing { Backing }
import ./context { Context }
import ./cuts { Cuts }
import ./glossary { Glossary }
import ./vocabulary { Vocabulary }
import ./ways { Ways }

pub fn find_if(
  is_wanted: Bool,
  names: [Text],
  glossary: Glossary,
  prose: Str,
  max_alternatives: Size,
) -> Cuts {
  // It takes a second way to tell that a piece has more than one.
  if is_wanted { find(names, glossary, prose, max(max_alternatives, 2)) } else { Cuts.empty() }
}

fn find(names: [Text], glossary: Glossary, prose: Str, most_ways: Size) -> Cuts {
  context = Context.before_cutting(names, glossary, prose)
  var cutter = Cutter { vocabulary: Vocabulary(context), backing: Backing(context), most_ways }

  // A piece that isn't cut may be part of a longer one, so the shorter ones are decided first.
  for written in pieces_of(names, glossary).sorted_by(piece => unicode.grapheme_count(piece)) {
    cutter.decide(written)
    if cutter.cuts.parts_of(written) is [parts] {
      // One may be a piece with several ways, which another name has in another case.
      for part in parts { cutter.decide(part) }
    } else {
      cutter.vocabulary.add_uncut(written)
    }
  }

  cutter.cuts
}

type Cutter { vocabulary: Vocabulary, backing: Backing, most_ways: Size, cuts: Cuts = Cuts.empty() }

fn Cutter.decide(edit self, written: Str) {
  if @cuts.ways.has(written) or not @vocabulary.may_cut(written) { return }
  @cuts.ways[written] = Ways.best(written, edit @vocabulary).left(edit @backing, @most_ways)
}

// Each piece of the names once, apart from their numbers and symbols.
fn pieces_of(names: [Text], glossary: Glossary) -> List<Text> {
  pieces = names.flat_map(name => glossary.split(name)).filter(piece => piece.kind is :letters)
  Set.of(pieces.map(piece => piece.written)).keys()
}
