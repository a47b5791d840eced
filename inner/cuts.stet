// Where letters that run together are cut, and the pieces that a name has as a result.
import ./glossary { Glossary }
import ./split { Token }

// A way to cut a piece: the offsets in its bytes at which the parts after the first begin.
pub type Way = List<Size>

// The ways that were left for each piece, by how it's written. It's cut if there's just one.
pub data Cuts { ways: Map<Text, List<Way>> }

pub fn Cuts.empty() -> Cuts { Cuts { ways: Map() } }

fn Cuts.is_cut(self, written: Str) -> Bool { not @breaks(written).is_empty() }

fn Cuts.breaks(self, written: Str) -> Way {
  if @ways.get(written) is some([only]) { only } else { [] }
}

// The parts of each way that was left for a piece.
pub fn Cuts.parts_of(self, written: Str) -> List<List<Text>> {
  ways = @ways.get(written) else return []
  ways.map(way => {
    ends = [0] + way + [written.size]
    List.filled_by(way.size + 1, at => copy written[ends[at]..ends[at + 1]])
  })
}

// Splits a name into its pieces. What an entry covers is joined before any cut, so that no other
// entry can take some of it for the sake of a part.
pub fn Cuts.split(self, name: Str, glossary: Glossary) -> List<Token> {
  claim split.is_split_into(name, result)
  claim every piece in result {
    every source in piece.cut_from { @ways.has(source) }
  }

  claim if every piece in glossary.split(name) { not @ways.has(piece.written) } {
    identical(result, glossary.split(name))
  }

  whole = glossary.split(name)
  if not whole.any(piece => @is_cut(piece.written)) { return whole }
  parts = split.divide(whole, whole.map(piece => @breaks(piece.written)))
  glossary.rejoin(split.join_ordinals(parts))
}
