// When a reading is offered for a piece, and what the piece then shows its neighbors.
//
// Most readings are offered wherever their piece is. Two kinds are held back until a neighbor backs
// them: two initials that only the names spell out, and qualifiers such as "from". Neighbors back
// each other, so each of these steps only looks at what the neighbors show in the ones before it:
// 1. A piece shows its senses, which are the same in every name.
// 2. Initials are offered if a name has them right beside one of a neighbor's senses.
// 3. A piece shows its edges, which include those of such initials.
// 4. A qualifier is offered if the prose or a name has it right beside one of a neighbor's edges.
//
// A piece only ever shows itself and its readings of the highest rank, since no other could win.
import ./choice
import ./context { Context }
import ./cuts { Cuts }
import ./english
import ./letters
import ./lexicon { Fit }
import ./pairs { Senses, shared_keys }
import ./qualifiers { Side }
import ./reading { Reading }
import ./split { Token }

// Every reading that fits a piece wherever it is, before its neighbors are weighed.
pub fn anywhere(context: Context, written: Str) -> List<Reading> {
  spec folded = letters.fold(written)

  claim reading.are_for(result, folded, context.glossary.meanings(written))

  // No rival that the lexicon has is left out.
  claim if context.lexicon.is_whole_word(folded) { result.any(one => one.form is :whole_word) }
  claim every fit in context.lexicon.longer_words(folded) + context.lexicon.phrases(folded) {
    is_offered(context, fit, folded, context.glossary.meanings(written), result)
  }

  key = letters.fold(written)
  meanings = context.glossary.meanings(written)
  var readings = meanings.map(meaning => context.glossary_reading(key, meaning))
  if context.lexicon.is_whole_word(key) { readings.push(Reading(key, key, :whole_word)) }
  fits = context.with_definitions(
    key,
    context.lexicon.longer_words(key) + context.lexicon.phrases(key) + context.qualifiers.fits(key),
  )
  for at, fit in fits {
    invariant every done in fits[..at] { is_offered(context, done, key, meanings, readings) }

    made = guess(context, key, fit) else continue
    if not meanings.any(meaning => letters.fold(meaning) == made.words) { readings.push(made) }
  }

  readings
}

pub data HeldBack { initials: List<Reading>, qualifiers: List<Reading> }

// The readings that only fit a piece where a neighbor backs them.
pub fn held_back(context: Context, written: Str) -> HeldBack {
  claim reading.are_for(result.initials, letters.fold(written), [])
  claim reading.are_for(result.qualifiers, letters.fold(written), [])

  key = letters.fold(written)
  initials = if key.char_count() == 2 { context.lexicon.phrases(key) } else { [] }
  HeldBack {
    initials: held_among(context, written, key, initials),
    qualifiers: held_among(context, written, key, context.qualifiers.fits(key)),
  }
}

fn held_among(context: Context, written: Str, key: Str, fits: [Fit]) -> List<Reading> {
  claim reading.are_for(result, key, [])

  if fits.is_empty() { return [] }
  meanings = context.glossary.meanings(written).map(meaning => letters.fold(meaning))
  fits
    .filter(fit => needs_backing(context, key, fit) and not meanings.has(fit.words.join(" ")))
    .map(fit => sighted(Reading(key, fit.words.join(" "), fit.form), fit))
}

// Some name in a schema has almost any two initials, as created_date has those of cd, and almost
// any prose has "from".
fn needs_backing(context: Context, key: Str, fit: Fit) -> Bool {
  is_everywhere = (is_two_initials(key, fit) and fit.sightings.is_only_in_names())
    or (fit.words is [word] and english.is_qualifier(word))
  is_everywhere and not context.is_defined_as(key, fit.words)
}

fn is_two_initials(key: Str, fit: Fit) -> Bool { fit.form is :initials and key.char_count() == 2 }

fn guess(context: Context, key: Str, fit: Fit) -> Reading? {
  claim if result is some(found) { found.abbreviation == key and found.form == fit.form }

  if needs_backing(context, key, fit) { return none }
  is_defined = context.is_defined_as(key, fit.words)

  // Some pair of words in the prose has almost any two initials, so one sighting means nothing.
  is_chance = is_two_initials(key, fit) and fit.sightings.is_once_in_prose()
  if is_chance and not is_defined { return none }

  var made = Reading(key, fit.words.join(" "), fit.form)
  if is_defined { made.support(:defined_in_prose) }
  sighted(made, fit)
}

fn sighted(take one: Reading, fit: Fit) -> Reading {
  claim reading.builds_on(result, old one)

  for source in fit.sightings.sources() { one.support(:used(source)) }
  one
}

// A reading, and those of its ends that a neighbor can be evidence for.
pub data Candidate { reading: Reading, ends: List<Text> }

// What a piece could mean, in whichever name it is.
pub type Options {
  // The singular of the piece itself.
  own: Text,
  anywhere: List<Candidate>,
  held_initials: List<Candidate>,
  held_qualifiers: List<Candidate>,
  // For each sense that a neighbor could have, the positions of the held initials that it backs.
  backers: Map<Text, List<Size>>,
  // Whether a reading that's held back would be of the highest rank, and so could be shown.
  shows_held: Bool,
  // The piece itself, and the ends of the best readings that it has anywhere. Held initials only
  // give their two words as one sense, so all that they back is others that a name spells out right
  // beside them.
  pub readonly senses: Set<Text>,
  // The qualifiers among those best readings, which need no neighbor since the prose defines them.
  defined_qualifiers: List<Text>,
}

pub fn Options.of(context: Context, written: Str) -> Options {
  spec key = letters.fold(written)

  claim identical(result.anywhere.map(one => one.reading), anywhere(context, written))
  claim result.holds_back(held_back(context, written))
  claim result.are_for(key, context.glossary.meanings(written))

  own = context.lexicon.singular(letters.fold(written))
  readings = anywhere(context, written)
  held = held_back(context, written)
  contenders = choice.contenders(readings)
  shows_held = choice.are_open_to_a_guess(readings)
  phrases =
    held.initials.map(one => one.words.split(' ').map(word => context.lexicon.singular(word)))

  var senses = Set.of(contenders.flat_map(one => context.ends(one)))
  senses.add(own)
  if context.lexicon.truncations.restored(own) is some(word) { senses.add(word) }
  if shows_held {
    senses.extend(phrases.map(phrase => "{phrase[0]} {phrase[phrase.size - 1]}"))
  }

  Options {
    anywhere: readings.map(one => candidate(context, one, own)),
    held_initials: held.initials.map(one => candidate(context, one, own)),
    held_qualifiers: held.qualifiers.map(one => candidate(context, one, own)),
    backers: backers(context, phrases),
    defined_qualifiers: contenders.filter(qualifiers.is_guess_of_one).map(one => one.words),
    own,
    shows_held,
    senses,
  }
}

// The piece is always beside its neighbor in its own name, which is evidence of nothing.
fn candidate(context: Context, one: Reading, own: Str) -> Candidate {
  claim identical(result.reading, one)

  Candidate { reading: one, ends: context.ends(one).filter(end => end != own) }
}

// As in Pairs, a phrase's own words don't vouch for it.
fn backers(context: Context, phrases: [List<Text>]) -> Map<Text, List<Size>> {
  var found = Map<Text, List<Size>>()
  for at, beside in context.mentions.beside_in_names(phrases) {
    for sense in beside {
      if not phrases[at].has(sense) { found.get_or_insert(sense, []).push(at) }
    }
  }

  found
}

// The options of every piece of some names, by how the piece is written.
pub type Offers { pub readonly context: Context, options: Map<Text, Options> }
  claim every written, found in @options {
    identical(found.anywhere.map(one => one.reading), anywhere(@context, written))
  }
  claim every written, found in @options { found.holds_back(held_back(@context, written)) }
  claim every written, found in @options {
    found.are_for(letters.fold(written), @context.glossary.meanings(written))
  }

pub fn Offers.of(take context: Context, names: [Text], cuts: Cuts) -> Offers {
  claim identical(result.context, old context)

  var options = Map<Text, Options>()
  for name in names {
    for token in cuts.split(name, context.glossary) {
      if not options.has(token.written) {
        options[token.written] = Options.of(context, token.written)
      }
    }
  }

  Offers { context, options }
}

// One piece, where it stands among the tokens of its name.
pub data Slot { offers: read Offers, tokens: [Token], at: Size }

pub fn Slot.token(self) -> read Token { @tokens[@at] }

fn Slot.options(self) -> read Options { @offers.options[@token().written] }

// All that's offered for the piece here.
pub fn Slot.offered(self) -> List<read Candidate> {
  spec context = @offers.context
  spec written = @token().written
  spec readings = result.map(one => one.reading)

  claim are_drawn_from(readings, anywhere(context, written), held_back(context, written))
  claim reading.are_for(readings, letters.fold(written), context.glossary.meanings(written))

  var found = List<read Candidate>()
  for one in @options().anywhere { found.push(one) }
  found + @backed_initials() + @backed_qualifiers()
}

fn Slot.backed_initials(self) -> List<read Candidate> {
  claim every one in result { @options().held_initials.has(one) }

  options = @options()
  var found = @beside()
    .flat_map(((_, other)) => shared_keys(options.backers, other.options().senses))
    .flat_map(sense => options.backers[sense])
  found.sort()
  found.dedup()
  found.map(at => options.held_initials[at])
}

// The words with which the piece could touch a neighbor on one side. All its held qualifiers count,
// backed or not, so that "from other" backs both pieces of frm_oth.
fn Slot.edges(self, side: Side) -> List<Text> {
  options = @options()
  readings = options.anywhere.map(one => one.reading)
    + @backed_initials().map(one => one.reading)
    + options.held_qualifiers.map(one => one.reading)
  choice.contenders(readings).filter_map(one => @offers.context.edge(one, side)) + [options.own]
}

fn Slot.backed_qualifiers(self) -> List<read Candidate> {
  claim every one in result { @options().held_qualifiers.has(one) }

  var found = List<read Candidate>()
  for one in @options().held_qualifiers {
    is_backed = @beside().any(((side, other)) => {
      @offers.context.qualifiers.is_backed(one.reading.words, side, other.edges(side.opposite()))
    })

    if is_backed { found.push(one) }
  }

  found
}

// The nearest piece on each side that says something about the subject.
fn Slot.beside(self) -> List<(Side, Slot)> {
  var found = List<(Side, Slot)>()
  if not can_be_neighbor(@token()) { return found }
  if @tokens[..@at].find_last_where(can_be_neighbor) is some(before) {
    found.push((:left, Slot { ..self, at: before }))
  }

  if @tokens[@at + 1..].find_where(can_be_neighbor) is some(after) {
    found.push((:right, Slot { ..self, at: @at + 1 + after }))
  }

  found
}

fn can_be_neighbor(token: Token) -> Bool {
  token.kind is :letters and not english.is_linking(letters.fold(token.written))
}

// What a piece sees of one that's beside it, for weighing its own readings.
pub type Neighbor {
  slot: Slot,
  pub readonly side: Side,
  // The senses that it has anywhere, and the ends of its initials that are offered here.
  pub readonly senses: Senses,
  // The qualifiers that it could stand for here.
  pub readonly qualifiers: List<Text>,
}

pub fn Slot.neighbors(self) -> List<Neighbor> {
  @beside().map(((side, other)) => Neighbor.of(other, side))
}

fn Neighbor.of(slot: Slot, side: Side) -> Neighbor {
  options = slot.options()
  var here = Set<Text>(), words = copy options.defined_qualifiers
  if options.shows_held {
    for one in slot.backed_initials() { here.extend(one.ends) }
    for one in slot.backed_qualifiers() { words.push(one.reading.words) }
  }

  Neighbor { slot, side, senses: Senses { anywhere: options.senses, here }, qualifiers: words }
}

// The words with which it could touch the piece.
pub fn Neighbor.edges(self) -> List<Text> { @slot.edges(@side.opposite()) }

// Whether the guess that a fit makes, if any, is among the readings. It needn't be if the glossary
// has the same words.
spec fn is_offered(
  context: Context,
  fit: Fit,
  key: Str,
  meanings: [Text],
  readings: [Reading],
) -> Bool {
  made = guess(context, key, fit) else return true
  readings.has(made) or any meaning in meanings { letters.fold(meaning) == made.words }
}

spec fn Options.holds_back(self, held: HeldBack) -> Bool {
  identical(@held_initials.map(one => one.reading), held.initials)
    and identical(@held_qualifiers.map(one => one.reading), held.qualifiers)
}

spec fn Options.are_for(self, key: Str, meanings: [Text]) -> Bool {
  reading.are_for(@anywhere.map(one => one.reading), key, meanings)
    and reading.are_for(@held_initials.map(one => one.reading), key, [])
    and reading.are_for(@held_qualifiers.map(one => one.reading), key, [])
}

// Whether some readings are all those that were found anywhere, and then some that were held back,
// each with its evidence and perhaps more.
pub spec fn are_drawn_from(weighed: [Reading], found: [Reading], held: HeldBack) -> Bool {
  weighed.size >= found.size and every at, one in weighed {
    if at < found.size {
      reading.builds_on(one, found[at])
    } else {
      (any other in held.initials { reading.builds_on(one, other) })
        or any other in held.qualifiers { reading.builds_on(one, other) }
    }
  }
}
