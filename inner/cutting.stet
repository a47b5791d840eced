// Decides where to cut the letters that run together, as in SHIPDATE.
import unicode
import ./way_backing { WayBacking }
import ./context { Context }
import ./cuts { Cuts }
import ./glossary { Glossary }
import ./label { Label }
import ./labeling
import ./vocabulary { Vocabulary }
import ./ways { Ways }

pub fn find_if(
  is_wanted: Bool,
  names: [Text],
  glossary: Glossary,
  prose: Str,
  max_alternatives: Size,
) -> Cuts {
  claim every written, _ in result.ways {
    is_wanted and vocabulary.is_open(written, Context.before_cutting(names, glossary, prose))
  }

  // It takes a second way to tell that a piece has more than one.
  if is_wanted { find(names, glossary, prose, max(max_alternatives, 2)) } else { Cuts.empty() }
}

fn find(names: [Text], glossary: Glossary, prose: Str, most_ways: Size) -> Cuts {
  claim every written, _ in result.ways {
    vocabulary.is_open(written, Context.before_cutting(names, glossary, prose))
  }

  context = Context.before_cutting(names, glossary, prose)
  var cutter = Cutter { vocabulary: Vocabulary(context), backing: WayBacking(context), most_ways }

  // A piece that isn't cut may be part of a longer one, so the shorter ones are decided first.
  for written in distinct_pieces(names, glossary)
      .sorted_by(piece => unicode.grapheme_count(piece)) {
    invariant cutter.spares(context)

    cutter.decide(written)
    if cutter.cuts.parts_of(written) is [parts] {
      // One may be a piece with several ways, which another name has in another case.
      for part in parts { cutter.decide(part) }
    } else {
      cutter.vocabulary.add_uncut(written)
    }
  }

  cutter.cuts
}

type Cutter {
  vocabulary: Vocabulary,
  backing: WayBacking,
  most_ways: Size,
  cuts: Cuts = Cuts.empty(),
}

fn Cutter.decide(edit self, written: Str) {
  claim if (old self).spares(old @vocabulary.context) { @spares(old @vocabulary.context) }

  if @cuts.ways.has(written) or not @vocabulary.may_cut(written) { return }
  @cuts.ways[written] = Ways.best(written, edit @vocabulary).left(edit @backing, @most_ways)
}

// Each piece of the names once, apart from their numbers and symbols.
fn distinct_pieces(names: [Text], glossary: Glossary) -> List<Text> {
  pieces = names.flat_map(name => glossary.split(name)).filter(piece => piece.kind is :letters)
  Set.of(pieces.map(piece => piece.written)).keys()
}

// Whether it goes by this context, and has found no way to cut a whole word or a covered piece.
spec fn Cutter.spares(self, context: Context) -> Bool {
  identical(@vocabulary.context, context)
    and every written, _ in @cuts.ways { vocabulary.is_open(written, context) }
}

// Whether a label's pieces were only cut from open ones, at the caller's wish. If it has none of
// those, it has to have just the pieces that its name has before any cutting.
pub spec fn only_cuts_open_pieces(found: Label, context: Context, is_wanted: Bool) -> Bool {
  (every piece in found.pieces {
    every source in piece.cut_from { is_wanted and vocabulary.is_open(source, context) }
  })
    and if context.glossary.split(found.name) returns whole {
      labeling.are_those_of(found.pieces, whole)
        or (is_wanted and any piece in whole { vocabulary.is_open(piece.written, context) })
    }
}
