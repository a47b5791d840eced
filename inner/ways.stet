// Finds the ways to cut a piece that have the fewest parts, and chooses among them.
import ./way_backing { WayBacking }
import ./cuts { Way }
import ./english
import ./letters
import ./vocabulary { Part, Vocabulary }

// Fewer parts are better, and then fewer likely ones.
data Cost { parts: Int = 0, likely_parts: Int = 0 }

Cost is Ordered

fn Cost.plus(self, part: Part) -> Cost {
  Cost { parts: @parts + 1, likely_parts: @likely_parts + if part.is_likely { 1 } else { 0 } }
}

// The best ways to cut a piece from some offset on: what they cost, and their first parts.
data Rest { cost: Cost, firsts: List<Part> }

// A piece can have millions of ways, so they're kept by where they branch. An offset from which
// there's no way has none.
pub type Ways { written: Text, rests: Map<Size, Rest?> }

pub fn Ways.best(written: Str, edit vocabulary: Vocabulary) -> Ways {
  var ways = Ways {
    written,
    rests: Map.of_pairs([(written.size, Rest { cost: Cost {}, firsts: [] })]),
  }

  _ = ways.search(0, edit vocabulary)
  ways
}

// Returns the cost of the best ways from an offset on, if there are any.
fn Ways.search(edit self, start: Size, edit vocabulary: Vocabulary) -> Cost? {
  if @rests.get(start) is some(known) { return known?.cost }

  var found = List<(Cost, Part)>()
  for part in vocabulary.first_parts(@written[start..]) {
    if part.size == @written.size { continue }

    // allow(may-not-terminate): each call is a part further into a piece of 64 letters at most.
    later = @search(start + part.size, edit vocabulary) else continue
    found.push((later.plus(part), part))
  }

  least = found.map(((cost, _)) => cost).min()
  firsts = found.filter(((cost, _)) => cost == least).map(((_, part)) => part)
  @rests[start] = least.map(cost => Rest { cost, firsts })
  least
}

// Up to `most` of the ways that are left, in alphabetical order. If any is backed, the rest are
// dropped. If none is, so are those with a likely part.
pub fn Ways.left(self, edit backing: WayBacking, most: Size) -> List<Way> {
  require most >= 2

  best = @rests[0] else return []
  sure = if best.cost.likely_parts == 0 {
    @first(edit backing, most, needs_backing: false)
  } else {
    []
  }

  if sure.size == 1 { return sure }
  backed = @first(edit backing, most, needs_backing: true)
  if backed.is_empty() { sure } else { backed }
}

// How far a way has come. The neighbor is its latest part that isn't a word such as "of".
data Progress { start: Size = 0, neighbor: Text? = none, needs_backing: Bool }

// The dead ends are remembered so that the time doesn't grow with the ways that aren't backed.
data Listing { most: Size, found: List<Way> = [], dead_ends: Set<Progress> = Set() }

fn Ways.first(self, edit backing: WayBacking, most: Size, needs_backing: Bool) -> List<Way> {
  var listing = Listing { most }
  @list([], Progress { needs_backing }, edit backing, edit listing)
  listing.found
}

// Lists the ways that go on from these breaks.
fn Ways.list(self, breaks: Way, so_far: Progress, edit backing: WayBacking, edit listing: Listing) {
  if listing.dead_ends.has(so_far) { return }
  rest = @rests[so_far.start] else panic("a way only leads where there's a way on")
  count = listing.found.size
  for first in rest.firsts {
    if listing.found.size == listing.most { return }
    part = @written[so_far.start..][..first.size]
    next = so_far.after(part, edit backing)
    if next.start < @written.size {
      // allow(may-not-terminate): each call is a part further into a piece of 64 letters at most.
      @list(copy breaks + [next.start], next, edit backing, edit listing)
    } else if not next.needs_backing or backing.is_for_last(part) {
      listing.found.push(breaks)
    }
  }

  if listing.found.size == count { listing.dead_ends.add(so_far) }
}

fn Progress.after(self, part: Str, edit backing: WayBacking) -> Progress {
  start = @start + part.size
  if not @needs_backing or english.is_linking(letters.fold(part)) {
    return Progress { ..self, start }
  }

  is_backed = @neighbor is some(neighbor) and backing.is_for_neighbors(neighbor, part)
  Progress { start, neighbor: part, needs_backing: not is_backed }
}
