// Finds the ways to cut a piece that have the fewest parts.
import ./cuts { Way }
import ./vocabulary { Part, Vocabulary }

// The best ways to cut a piece from some offset on: how many parts they have, and their first ones.
data Rest { cost: Int, firsts: List<Part> }

// A piece can have millions of ways, so they're kept by where they branch. An offset from which
// there's no way has none.
pub type Ways { written: Str, rests: Map<Size, Rest?> }

pub fn Ways.best(written: Str, vocabulary: Vocabulary) -> Ways {
  var ways = Ways { written, rests: Map.of_pairs([(written.size, Rest { cost: 0, firsts: [] })]) }
  _ = ways.search(0, vocabulary)
  ways
}

// Returns the cost of the best ways from an offset on, if there are any.
fn Ways.search(edit self, start: Size, vocabulary: Vocabulary) -> Int? {
  if @rests.get(start) is some(known) { return known?.cost }

  var found = List<(Int, Part)>()
  for part in vocabulary.first_parts(@written[start..]) {
    if part.size == @written.size { continue }
    later = @search(start + part.size, vocabulary) else continue
    found.push((later + 1, part))
  }

  least = found.map(((cost, _)) => cost).min()
  firsts = found.filter(((cost, _)) => cost == least).map(((_, part)) => part)
  @rests[start] = least.map(cost => Rest { cost, firsts })
  least
}

// Up to `most` of the ways, in alphabetical order.
pub fn Ways.first(self, most: Size) -> List<Way> {
  var found = List<Way>()
  @collect(0, [], most, edit found)
  found
}

// Adds the ways that have these breaks before an offset.
fn Ways.collect(self, start: Size, breaks: Way, most: Size, edit found: List<Way>) {
  rest = @rests[start] else return
  for part in rest.firsts {
    if found.size == most { return }
    end = start + part.size
    if end == @written.size {
      found.push(breaks)
    } else {
      @collect(end, breaks + [end], most, edit found)
    }
  }
}
