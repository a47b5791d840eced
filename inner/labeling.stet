// Labels a list of names, weighing each piece's readings against the pieces beside it.
import ./capitals
import ./choice
import ./context { Context }
import ./cuts { Cuts }
import ./english
import ./glossary { Glossary }
import ./label { Label, Piece }
import ./letters
import ./offers { Candidate, Options }
import ./pairs { Senses }
import ./precedents { Precedents }
import ./qualifiers { Side }
import ./reading { Evidence, Reading }
import ./split { Token }

type Labeler {
  context: Context,
  cuts: Cuts,
  // The options of every piece of every name, by how the piece is written.
  options: Map<Text, Options>,
  max_alternatives: Size,
}
  claim every written, found in @options {
    identical(found.candidates.map(one => one.reading), offers.anywhere(@context, written))
  }
  claim every written, found in @options {
    reading.are_for(
      found.candidates.map(one => one.reading),
      letters.fold(written),
      @context.glossary.meanings(written),
    )
  }
  claim every written, found in @options {
    identical(found.held_back.map(one => one.reading), offers.held_back(@context, written))
      and reading.are_for(found.held_back.map(one => one.reading), letters.fold(written), [])
  }

// What a piece sees of one that's beside it.
data Neighbor {
  side: Side,
  senses: Senses,
  // The words with which it could touch the piece. Only a piece that has a qualifier needs them.
  edges: List<Text>,
  // The qualifiers that it could stand for here.
  qualifiers: List<Text>,
}

// Labels are worked out from this list, so that neither order nor repeats can matter.
pub fn in_order(names: [Text]) -> List<Text> {
  claim result.strictly_sorted((a, b) => a < b)
  claim (every name in names { result.has(name) }) and every name in result { names.has(name) }

  var sorted = names.sorted()
  sorted.dedup()
  sorted
}

// Returns the labels by name.
pub fn label_all(
  names: [Text],
  glossary: Glossary,
  prose: Str,
  cuts: Cuts,
  max_alternatives: Size,
) -> Map<Text, Label> {
  claim every name, found in result {
    found.name == name and label.has_whole_name(found) and label.shows_every_piece(found)
  }

  claim every _, found in result {
    every piece in found.pieces { label.is_faithful(piece, glossary) }
  }

  claim every _, found in result {
    every piece in found.pieces {
      is_fairly_chosen(piece, Context(names, glossary, prose, cuts), max_alternatives)
    }
  }

  claim every name, found in result { are_those_of(found.pieces, cuts.split(name, glossary)) }

  context = Context(names, glossary, prose, cuts)
  var options = Map<Text, Options>()
  for name in names {
    for token in cuts.split(name, glossary) {
      if not options.has(token.written) {
        options[token.written] = Options.of(context, token.written)
      }
    }
  }

  labeler = Labeler { context, cuts, options, max_alternatives }
  drafts = names.map(name => labeler.label(name, Precedents.empty()))

  // Only the drafts set precedents, so no name's label depends on when its turn comes.
  precedents = Precedents.of(drafts)
  var labels = Map<Text, Label>()
  for draft in take drafts {
    has_doubts = draft.pieces.any(piece => piece.outcome is :unclear)
    name = draft.name
    labels[name] = if has_doubts { labeler.label(name, precedents) } else { draft }
  }

  labels
}

fn Labeler.label(self, name: Str, precedents: Precedents) -> Label {
  claim result.name == name and label.has_whole_name(result) and label.shows_every_piece(result)
  claim every piece in result.pieces { label.is_faithful(piece, @context.glossary) }
  claim every piece in result.pieces { is_fairly_chosen(piece, @context, @max_alternatives) }
  claim are_those_of(result.pieces, @cuts.split(name, @context.glossary))

  tokens = @cuts.split(name, @context.glossary)
  has_small_letter = capitals.has_small_letter(name)
  var pieces = List<Piece>()
  for at, token in tokens {
    backed = @options[token.written].backed_by(@options_beside(tokens, at))
      + @backed_qualifiers(tokens, at)
    beside = neighbors(tokens, at).map(other => @neighbor(tokens, at, other))
    pieces.push(@piece(token, backed, beside, precedents, has_small_letter))
  }

  proof split.splitting_loses_nothing(name, tokens)
  prove pieces.map(piece => piece.written) == tokens.map(token => token.written)
  Label.of(name, pieces)
}

fn Labeler.options_beside(self, tokens: [Token], at: Size) -> List<read Options> {
  neighbors(tokens, at).map(other => @options[tokens[other].written])
}

fn Labeler.neighbor(self, tokens: [Token], at: Size, other: Size) -> Neighbor {
  options = @options[tokens[other].written]
  contenders = if options.has_qualifier {
    options.contenders_with(@backed_qualifiers(tokens, other))
  } else {
    []
  }

  Neighbor {
    side: side_of(at, other),
    senses: Senses {
      anywhere: options.senses,
      here: options.senses_among(@options_beside(tokens, other)),
    },
    edges: if @options[tokens[at].written].has_qualifier { @edges(tokens, at, other) } else { [] },
    qualifiers: contenders.filter(qualifiers.is_guess_of_one).map(one => one.words),
  }
}

// The qualifiers that were held back, and that have been seen beside what a neighbor could be.
fn Labeler.backed_qualifiers(self, tokens: [Token], at: Size) -> List<Candidate> {
  claim every one in result { @options[tokens[at].written].held_back.has(one) }

  @options[tokens[at].written].held_qualifiers().filter(one => {
    neighbors(tokens, at).any(other => {
      @context.qualifiers.is_backed(
        one.reading.words,
        side_of(at, other),
        @edges(tokens, at, other),
      )
    })
  })
}

// The words with which a neighbor could touch a piece. Its own qualifiers are among them, so that
// "from other" backs both pieces of frm_oth.
fn Labeler.edges(self, tokens: [Token], at: Size, other: Size) -> List<Text> {
  written = tokens[other].written
  options = @options[written]
  offered = options.backed_by(@options_beside(tokens, other)) + options.held_qualifiers()
  edges = options.contenders_with(offered).filter_map(one => @context.edge(one, side_of(other, at)))
  edges + [@context.lexicon.singular(letters.fold(written))]
}

fn side_of(at: Size, other: Size) -> Side {
  if other < at { :left } else { :right }
}

fn Labeler.piece(
  self,
  token: Token,
  backed: [Candidate],
  beside: [Neighbor],
  precedents: Precedents,
  name_has_small_letter: Bool,
) -> Piece {
  proved require @options.has(token.written)
  proved require every one in backed { @options[token.written].held_back.has(one) }
  claim result.written == token.written and label.is_faithful(result, @context.glossary)
  claim is_fairly_chosen(result, @context, @max_alternatives)
  claim result.cut_from == token.cut_from

  var readings = @readings(token, backed, beside)
  spec found = readings
  if choice.winner(readings) is none { follow(precedents, edit readings) }
  spec weighed = readings
  proof building_on(
    weighed,
    found,
    offers.anywhere(@context, token.written),
    offers.held_back(@context, token.written),
  )
  decided = Piece.decide(
    token,
    readings,
    @cuts.parts_of(token.written),
    @max_alternatives,
    name_has_small_letter,
  )
  proof label.deciding_is_faithful(
    decided,
    weighed,
    @max_alternatives,
    letters.fold(token.written),
    @context.glossary.meanings(token.written),
  )
  decided
}

fn Labeler.readings(self, token: Token, backed: [Candidate], beside: [Neighbor]) -> List<Reading> {
  proved require @options.has(token.written)
  proved require every one in backed { @options[token.written].held_back.has(one) }
  claim are_drawn_from(
    result,
    offers.anywhere(@context, token.written),
    offers.held_back(@context, token.written),
  )
  claim reading.are_for(
    result,
    letters.fold(token.written),
    @context.glossary.meanings(token.written),
  )

  @weigh(@options[token.written].candidates, beside) + @weigh(backed, beside)
}

// The nearest piece on each side that says something about the subject.
fn neighbors(tokens: [Token], at: Size) -> List<Size> {
  var found = List<Size>()
  if not is_telling(tokens[at]) { return found }
  if tokens[..at].find_last_where(is_telling) is some(before) { found.push(before) }
  if tokens[at + 1..].find_where(is_telling) is some(after) { found.push(at + 1 + after) }
  found
}

fn is_telling(token: Token) -> Bool {
  token.kind is :letters and not english.is_linking(letters.fold(token.written))
}

fn Labeler.weigh(self, candidates: [Candidate], beside: [Neighbor]) -> List<Reading> {
  claim reading.all_build_on(result, candidates.map(one => one.reading))

  ends = candidates.map(one => one.ends[..])
  by_neighbor = beside.map(neighbor => @context.pairs.evidence(ends, neighbor.senses))
  var readings = List<Reading>()
  for at, candidate in candidates {
    invariant readings.size == at
      and every i in 0..at { reading.builds_on(readings[i], candidates[i].reading) }

    var weighed = candidate.reading
    for position, neighbor in beside {
      found = stronger(by_neighbor[position][at], @evidence_in_order(candidate.reading, neighbor))
      if found is some(evidence) { weighed.support(evidence) }
    }

    readings.push(weighed)
  }

  readings
}

// The evidence that a reading goes with a neighbor, where one of the two is a qualifier.
fn Labeler.evidence_in_order(self, one: Reading, neighbor: Neighbor) -> Evidence? {
  if not neighbor.edges.is_empty() and qualifiers.is_guess_of_one(one) {
    return @context.qualifiers.evidence(one.words, neighbor.side, neighbor.edges)
  }

  if neighbor.qualifiers.is_empty() { return none }
  edge = try @context.edge(one, neighbor.side)

  // As with any neighbor, there's no evidence for the piece itself.
  if edge == @context.lexicon.singular(one.abbreviation) { return none }
  @context.qualifiers.evidence(edge, neighbor.side, neighbor.qualifiers)
}

fn stronger(a: Evidence?, b: Evidence?) -> Evidence? {
  if a is some(first) and b is some(second) and second.points() > first.points() {
    b
  } else {
    a else b
  }
}

fn follow(precedents: Precedents, edit readings: List<Reading>) {
  claim reading.all_build_on(readings, old readings)

  for edit one in readings {
    if precedents.evidence(one) is some(evidence) { one.support(evidence) }
  }
}

// Whether there's a piece for each token, with the same letters and cut from the same ones.
pub spec fn are_those_of(pieces: [Piece], tokens: [Token]) -> Bool {
  pieces.size == tokens.size and every at, piece in pieces {
    piece.written == tokens[at].written and piece.cut_from == tokens[at].cut_from
  }
}

// Whether a piece was decided among all the readings that fit it anywhere and some that were held
// back, each with the evidence that it was found with, and any that other pieces add.
pub spec fn is_fairly_chosen(piece: Piece, context: Context, max_alternatives: Size) -> Bool {
  opaque
  if offers.anywhere(context, piece.written) returns found
      and offers.held_back(context, piece.written) returns held_back {
    any weighed: List<Reading> {
      are_drawn_from(weighed, found, held_back)
        and label.is_decided_from(piece, weighed, max_alternatives)
    }
  }
}

spec fn are_drawn_from(weighed: [Reading], found: [Reading], held_back: [Reading]) -> Bool {
  weighed.size >= found.size and every at, one in weighed {
    if at < found.size {
      reading.builds_on(one, found[at])
    } else {
      any held in held_back { reading.builds_on(one, held) }
    }
  }
}

proof fn building_on(later: [Reading], earlier: [Reading], found: [Reading], held_back: [Reading]) {
  require reading.all_build_on(later, earlier), are_drawn_from(earlier, found, held_back)
  claim are_drawn_from(later, found, held_back)
}
