// When a reading is offered for a piece, and what the piece then shows its neighbors.
import ./choice
import ./context { Context }
import ./english
import ./letters
import ./lexicon { Fit }
import ./pairs { shared_keys }
import ./qualifiers
import ./reading { Reading }

// Every reading that fits a piece wherever it is, before its neighbors are weighed.
pub fn anywhere(context: Context, written: Str) -> List<Reading> {
  spec folded = letters.fold(written)

  claim reading.are_for(result, folded, context.glossary.meanings(written))

  // No rival that the lexicon has is left out.
  claim if context.lexicon.is_whole_word(folded) { result.any(one => one.form is :whole_word) }
  claim every fit in context.lexicon.longer_words(folded) + context.lexicon.phrases(folded) {
    is_offered(context, fit, folded, context.glossary.meanings(written), result)
  }

  key = letters.fold(written)
  meanings = context.glossary.meanings(written)
  var readings = meanings.map(meaning => context.glossary_reading(key, meaning))
  if context.lexicon.is_whole_word(key) { readings.push(Reading(key, key, :whole_word)) }
  fits = context.with_definitions(
    key,
    context.lexicon.longer_words(key) + context.lexicon.phrases(key) + context.qualifiers.fits(key),
  )
  for at, fit in fits {
    invariant every done in fits[..at] { is_offered(context, done, key, meanings, readings) }

    made = guess(context, key, fit) else continue
    if not meanings.any(meaning => letters.fold(meaning) == made.words) { readings.push(made) }
  }

  readings
}

// The readings that only fit a piece where a neighbor backs them.
pub fn held_back(context: Context, written: Str) -> List<Reading> {
  claim reading.are_for(result, letters.fold(written), [])

  key = letters.fold(written)
  initials = if key.char_count() == 2 { context.lexicon.phrases(key) } else { [] }
  fits = initials + context.qualifiers.fits(key)
  if fits.is_empty() { return [] }
  meanings = context.glossary.meanings(written).map(meaning => letters.fold(meaning))
  fits
    .filter(fit => needs_backing(context, key, fit) and not meanings.has(fit.words.join(" ")))
    .map(fit => sighted(Reading(key, fit.words.join(" "), fit.form), fit))
}

// Some name in a schema has almost any two initials, as created_date has those of cd, and almost
// any prose has "from".
fn needs_backing(context: Context, key: Str, fit: Fit) -> Bool {
  is_everywhere = (is_two_initials(key, fit) and fit.sightings.is_only_in_names())
    or (fit.words is [word] and english.is_qualifier(word))
  is_everywhere and not context.is_defined_as(key, fit.words)
}

fn is_two_initials(key: Str, fit: Fit) -> Bool { fit.form is :initials and key.char_count() == 2 }

fn guess(context: Context, key: Str, fit: Fit) -> Reading? {
  claim if result is some(found) { found.abbreviation == key and found.form == fit.form }

  if needs_backing(context, key, fit) { return none }
  is_defined = context.is_defined_as(key, fit.words)

  // Some pair of words in the prose has almost any two initials, so one sighting means nothing.
  is_chance = is_two_initials(key, fit) and fit.sightings.is_once_in_prose()
  if is_chance and not is_defined { return none }

  var made = Reading(key, fit.words.join(" "), fit.form)
  if is_defined { made.support(:defined_in_prose) }
  sighted(made, fit)
}

fn sighted(take one: Reading, fit: Fit) -> Reading {
  claim reading.builds_on(result, old one)

  for source in fit.sightings.sources() { one.support(:used(source)) }
  one
}

// The ends are the singulars of the reading's first and last words.
pub data Candidate { reading: Reading, ends: List<Text> }

// What a piece could mean.
pub data Options {
  // These are offered wherever the piece is.
  candidates: List<Candidate>,
  // These are only offered where a neighbor backs them.
  held_back: List<Candidate>,
  // For each sense that a neighbor could have, which initials among those it backs.
  backers: Map<Text, List<Size>>,
  // Whether those that are held back would be of the highest rank.
  is_open: Bool,
  // The words that the piece shows to its neighbors. Initials that are held back only show their
  // two words as one sense, so all that they back is others that a name spells out right beside
  // them.
  senses: Set<Text>,
  // Whether any of the guesses, held back or not, is a word such as "from".
  has_qualifier: Bool,
}

pub fn Options.of(context: Context, written: Str) -> Options {
  claim identical(result.candidates.map(one => one.reading), anywhere(context, written))
  claim identical(result.held_back.map(one => one.reading), held_back(context, written))
  claim reading.are_for(
    result.candidates.map(one => one.reading),
    letters.fold(written),
    context.glossary.meanings(written),
  )

  claim reading.are_for(result.held_back.map(one => one.reading), letters.fold(written), [])

  own = context.lexicon.singular(letters.fold(written))
  readings = anywhere(context, written)
  held = held_back(context, written)
  var senses = Set.of(choice.contenders(readings).flat_map(one => context.ends(one)))
  senses.add(own)
  if context.lexicon.full_word(own) is some(word) { senses.add(word) }

  // The initials come first, so these have the same positions.
  phrases = held
    .filter(one => one.form is :initials)
    .map(one => one.words.split(' ').map(word => context.lexicon.singular(word)))
  is_open = choice.are_open_to_a_guess(readings)
  if is_open {
    senses.extend(phrases.map(phrase => "{phrase[0]} {phrase[phrase.size - 1]}"))
  }

  Options {
    candidates: readings.map(one => candidate(context, one, own)),
    held_back: held.map(one => candidate(context, one, own)),
    backers: backers(context, phrases),
    is_open,
    senses,
    has_qualifier: readings.any(qualifiers.is_guess_of_one) or held.any(qualifiers.is_guess_of_one),
  }
}

// The piece is always beside its neighbor in its own name, which is evidence of nothing.
fn candidate(context: Context, one: Reading, own: Str) -> Candidate {
  claim identical(result.reading, one)

  Candidate { reading: one, ends: context.ends(one).filter(end => end != own) }
}

// As in Pairs, a phrase's own words don't vouch for it.
fn backers(context: Context, phrases: [List<Text>]) -> Map<Text, List<Size>> {
  var found = Map<Text, List<Size>>()
  for at, beside in context.mentions.beside_in_names(phrases) {
    for sense in beside {
      if not phrases[at].has(sense) { found.get_or_insert(sense, []).push(at) }
    }
  }

  found
}

// The initials that were held back, and that one of these neighbors backs.
pub fn Options.backed_by(self, neighbors: [read Options]) -> List<Candidate> {
  claim every one in result { @held_back.has(one) }

  var found = neighbors
    .flat_map(neighbor => shared_keys(@backers, neighbor.senses))
    .flat_map(sense => @backers[sense])
  found.sort()
  found.dedup()
  found.map(at => @held_back[at])
}

// The words that a piece also shows where those candidates are offered.
pub fn Options.senses_among(self, neighbors: [read Options]) -> Set<Text> {
  if @is_open { Set.of(@backed_by(neighbors).flat_map(one => one.ends)) } else { Set() }
}

// The qualifiers that were held back.
pub fn Options.held_qualifiers(self) -> List<Candidate> {
  claim every one in result { @held_back.has(one) }

  if @has_qualifier {
    @held_back.filter(one => qualifiers.is_guess_of_one(one.reading))
  } else {
    []
  }
}

// The readings of the highest rank, where some that were held back are offered too.
pub fn Options.contenders_with(self, offered: [Candidate]) -> List<Reading> {
  choice.contenders(@candidates.map(one => one.reading) + offered.map(one => one.reading))
}

// Whether the guess that a fit makes, if any, is among the readings. It needn't be if the glossary
// has the same words.
spec fn is_offered(
  context: Context,
  fit: Fit,
  key: Str,
  meanings: [Text],
  readings: [Reading],
) -> Bool {
  made = guess(context, key, fit) else return true
  readings.has(made) or any meaning in meanings { letters.fold(meaning) == made.words }
}
