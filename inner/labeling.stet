// Labels a list of names, weighing each piece's readings against the pieces beside it.
import ./choice
import ./context { Context }
import ./cuts { Cuts }
import ./glossary { Glossary }
import ./label { Label, Piece }
import ./letters
import ./offers { Candidate, HeldBack, Neighbor, Offers, Slot, are_drawn_from }
import ./precedents { Precedents }
import ./qualifiers
import ./reading { Evidence, Reading }
import ./split { Token }

type Labeler { offers: Offers, cuts: Cuts, max_alternatives: Size }

// Labels are worked out from this list, so that neither order nor repeats can matter.
pub fn in_order(names: [Text]) -> List<Text> {
  claim result.strictly_sorted((a, b) => a < b)
  claim (every name in names { result.has(name) }) and every name in result { names.has(name) }

  var sorted = names.sorted()
  sorted.dedup()
  sorted
}

// Returns the labels by name.
pub fn label_all(
  names: [Text],
  glossary: Glossary,
  prose: Str,
  cuts: Cuts,
  max_alternatives: Size,
) -> Map<Text, Label> {
  claim every name, found in result {
    found.name == name and label.has_whole_name(found) and label.shows_every_piece(found)
  }

  claim every _, found in result {
    every piece in found.pieces { label.is_faithful(piece, glossary) }
  }

  claim every _, found in result {
    every piece in found.pieces {
      is_fairly_chosen(piece, Context(names, glossary, prose, cuts), max_alternatives)
    }
  }

  claim every name, found in result { are_those_of(found.pieces, cuts.split(name, glossary)) }

  labeler = Labeler {
    offers: Offers.of(Context(names, glossary, prose, cuts), names, cuts),
    cuts,
    max_alternatives,
  }

  drafts = names.map(name => labeler.label(name, Precedents.empty()))

  // Only the drafts set precedents, so no name's label depends on when its turn comes.
  precedents = Precedents.of(drafts)
  var labels = Map<Text, Label>()
  for draft in take drafts {
    has_doubts = draft.pieces.any(piece => piece.outcome is :unclear)
    name = draft.name
    labels[name] = if has_doubts { labeler.label(name, precedents) } else { draft }
  }

  labels
}

fn Labeler.label(self, name: Str, precedents: Precedents) -> Label {
  claim result.name == name and label.has_whole_name(result) and label.shows_every_piece(result)
  claim every piece in result.pieces { label.is_faithful(piece, @offers.context.glossary) }
  claim every piece in result.pieces { is_fairly_chosen(piece, @offers.context, @max_alternatives) }
  claim are_those_of(result.pieces, @cuts.split(name, @offers.context.glossary))

  tokens = @cuts.split(name, @offers.context.glossary)
  var pieces = List<Piece>()
  for at in 0..tokens.size {
    pieces.push(@piece(Slot { offers: @offers, tokens, at }, precedents))
  }

  proof split.splitting_loses_nothing(name, tokens)
  prove pieces.map(piece => piece.written) == tokens.map(token => token.written)
  Label.of(name, pieces)
}

fn Labeler.piece(self, slot: Slot, precedents: Precedents) -> Piece {
  spec context = slot.offers.context

  claim result.written == slot.token().written and label.is_faithful(result, context.glossary)
  claim is_fairly_chosen(result, context, @max_alternatives)
  claim result.cut_from == slot.token().cut_from

  token = slot.token()
  var readings = weigh(slot.offered(), slot.neighbors(), slot.offers.context)
  spec found = readings
  if choice.winner(readings) is none { follow(precedents, edit readings) }
  spec weighed = readings
  proof building_on(
    weighed,
    found,
    offers.anywhere(context, token.written),
    offers.held_back(context, token.written),
  )
  decided = Piece.decide(token, readings, @cuts.parts_of(token.written), @max_alternatives)
  proof label.deciding_is_faithful(
    decided,
    weighed,
    @max_alternatives,
    letters.fold(token.written),
    context.glossary.meanings(token.written),
  )
  decided
}

fn weigh(candidates: [read Candidate], beside: [Neighbor], context: Context) -> List<Reading> {
  claim reading.all_build_on(result, candidates.map(one => one.reading))

  ends = candidates.map(one => one.ends[..])
  by_neighbor = beside.map(neighbor => context.pairs.evidence(ends, neighbor.senses))
  var readings = List<Reading>()
  for at, candidate in candidates {
    invariant readings.size == at
      and every i in 0..at { reading.builds_on(readings[i], candidates[i].reading) }

    var weighed = candidate.reading
    for position, neighbor in beside {
      ordered = evidence_in_order(candidate.reading, neighbor, context)
      if stronger(by_neighbor[position][at], ordered) is some(evidence) {
        weighed.support(evidence)
      }
    }

    readings.push(weighed)
  }

  readings
}

// The evidence that a reading goes with a neighbor, where one of the two is a qualifier.
fn evidence_in_order(one: Reading, neighbor: Neighbor, context: Context) -> Evidence? {
  if qualifiers.is_guess_of_one(one) {
    return context.qualifiers.evidence(one.words, neighbor.side, neighbor.edges())
  }

  if neighbor.qualifiers.is_empty() { return none }
  edge = try context.edge(one, neighbor.side)

  // As with any neighbor, there's no evidence for the piece itself.
  if edge == context.lexicon.singular(one.abbreviation) { return none }
  context.qualifiers.evidence(edge, neighbor.side, neighbor.qualifiers)
}

fn stronger(a: Evidence?, b: Evidence?) -> Evidence? {
  if a is some(first) and b is some(second) and second.points() > first.points() {
    b
  } else {
    a else b
  }
}

fn follow(precedents: Precedents, edit readings: List<Reading>) {
  claim reading.all_build_on(readings, old readings)

  for edit one in readings {
    if precedents.evidence(one) is some(evidence) { one.support(evidence) }
  }
}

// Whether there's a piece for each token, with the same letters and cut from the same ones.
pub spec fn are_those_of(pieces: [Piece], tokens: [Token]) -> Bool {
  pieces.size == tokens.size and every at, piece in pieces {
    piece.written == tokens[at].written and piece.cut_from == tokens[at].cut_from
  }
}

// Whether a piece was decided among all the readings that fit it anywhere and some that were held
// back, each with the evidence that it was found with, and any that other pieces add.
pub spec fn is_fairly_chosen(piece: Piece, context: Context, max_alternatives: Size) -> Bool {
  opaque
  if offers.anywhere(context, piece.written) returns found
      and offers.held_back(context, piece.written) returns held_back {
    any weighed: List<Reading> {
      are_drawn_from(weighed, found, held_back)
        and label.is_decided_from(piece, weighed, max_alternatives)
    }
  }
}

proof fn building_on(later: [Reading], earlier: [Reading], found: [Reading], held_back: HeldBack) {
  require reading.all_build_on(later, earlier), are_drawn_from(earlier, found, held_back)
  claim are_drawn_from(later, found, held_back)
}
