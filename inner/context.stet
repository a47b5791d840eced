// All that's known about the names of one call, and what it says a piece could mean.
import ./choice
import ./cuts { Cuts }
import ./definitions { Definition }
import ./english
import ./glossary { Glossary }
import ./letters
import ./lexicon { Fit, Lexicon }
import ./mentions { Mentions }
import ./pairs { Pairs, shared_keys }
import ./passages { Passage }
import ./prose
import ./qualifiers { Qualifiers, Side }
import ./reading { Reading }
import ./siblings { Trust }

pub type Context {
  pub readonly glossary: Glossary,
  pub readonly pairs: Pairs,
  pub readonly qualifiers: Qualifiers,
  // Each abbreviation's definitions, by their singulars. Of those that share them, it has the
  // first.
  pub readonly defined: Map<List<Char>, Map<List<Text>, Definition>>,
  pub readonly lexicon: Lexicon,
  mentions: Mentions,
}

pub fn Context.new(names: [Text], glossary: Glossary, text: Str, cuts: Cuts) -> Context {
  claim identical(result.glossary, glossary)

  Context.of(siblings.pieces_of(names, glossary, cuts), glossary, text, :new_words)
}

// What cuts are decided by. It only has whole words, since any other piece may yet be cut.
pub fn Context.before_cutting(names: [Text], glossary: Glossary, text: Str) -> Context {
  claim identical(result.glossary, glossary)

  Context.of(siblings.pieces_of(names, glossary, Cuts.empty()), glossary, text, :known_words)
}

fn Context.of(pieces: [Passage], glossary: Glossary, text: Str, trust: Trust) -> Context {
  claim identical(result.glossary, glossary)

  var wording = prose.cased_wording(text)
  runs = prose.runs(text)
  defined = definitions.find(wording, runs)
  written = passages.from_glossary(glossary) + passages.from_prose(runs, glossary, defined)
  lexicon = Lexicon.of(written + siblings.words_in(pieces, glossary, defined, written, trust))
  seen = Qualifiers.of(wording, glossary, pieces, lexicon)
  for edit one in wording { one = letters.fold(one) }
  mentions = Mentions.of([Passage { origin: :prose, words: wording }] + pieces, lexicon)
  Context {
    glossary,
    pairs: Pairs.of(written + pieces, lexicon),
    qualifiers: seen,
    defined: Map.of_pairs(defined.map((key, all) => (key, by_singulars(all, lexicon)))),
    lexicon,
    mentions,
  }
}

fn by_singulars(all: [Definition], lexicon: Lexicon) -> Map<List<Text>, Definition> {
  var filed = Map<List<Text>, Definition>()
  for one in all {
    _ = filed.get_or_insert(lexicon.singulars_of(one.words), one)
  }

  filed
}

// The ends are the singulars of the reading's first and last words.
pub data Candidate { reading: Reading, ends: List<Text> }

// What a piece could mean.
pub data Options {
  // These are offered wherever the piece is.
  candidates: List<Candidate>,
  // These are only offered where a neighbor backs them.
  held_back: List<Candidate>,
  // For each sense that a neighbor could have, which initials among those it backs.
  backers: Map<Text, List<Size>>,
  // Whether those that are held back would be of the highest rank.
  is_open: Bool,
  // The words that the piece shows to its neighbors. Initials that are held back only show their
  // two words as one sense, so all that they back is others that a name spells out right beside
  // them.
  senses: Set<Text>,
  // Whether any of the guesses, held back or not, is a word such as "from".
  has_qualifier: Bool,
}

pub fn Context.options(self, written: Str) -> Options {
  claim identical(result.candidates.map(one => one.reading), @readings(written))
  claim identical(result.held_back.map(one => one.reading), @held_back(written))
  claim reading.are_for(
    result.candidates.map(one => one.reading),
    letters.fold(written),
    @glossary.meanings(written),
  )

  claim reading.are_for(result.held_back.map(one => one.reading), letters.fold(written), [])

  own = @lexicon.singular(letters.fold(written))
  readings = @readings(written)
  held_back = @held_back(written)
  var senses = Set.of(choice.contenders(readings).flat_map(one => @ends(one)))
  senses.add(own)
  if @lexicon.full_word(own) is some(word) { senses.add(word) }

  // The initials come first, so these have the same positions.
  phrases = held_back
    .filter(one => one.form is :initials)
    .map(one => one.words.split(' ').map(word => @lexicon.singular(word)))
  is_open = choice.are_open_to_a_guess(readings)
  if is_open {
    senses.extend(phrases.map(phrase => "{phrase[0]} {phrase[phrase.size - 1]}"))
  }

  Options {
    candidates: readings.map(one => @candidate(one, own)),
    held_back: held_back.map(one => @candidate(one, own)),
    backers: @backers(phrases),
    is_open,
    senses,
    has_qualifier: readings.any(qualifiers.is_guess_of_one)
      or held_back.any(qualifiers.is_guess_of_one),
  }
}

// The piece is always beside its neighbor in its own name, which is evidence of nothing.
fn Context.candidate(self, one: Reading, own: Str) -> Candidate {
  claim identical(result.reading, one)

  Candidate { reading: one, ends: @ends(one).filter(end => end != own) }
}

// As in Pairs, a phrase's own words don't vouch for it.
fn Context.backers(self, phrases: [List<Text>]) -> Map<Text, List<Size>> {
  var backers = Map<Text, List<Size>>()
  for at, beside in @mentions.beside_in_names(phrases) {
    for sense in beside {
      if not phrases[at].has(sense) { backers.get_or_insert(sense, []).push(at) }
    }
  }

  backers
}

// The initials that were held back, and that one of these neighbors backs.
pub fn Options.backed_by(self, neighbors: [read Options]) -> List<Candidate> {
  claim every one in result { @held_back.has(one) }

  var found = neighbors
    .flat_map(neighbor => shared_keys(@backers, neighbor.senses))
    .flat_map(sense => @backers[sense])
  found.sort()
  found.dedup()
  found.map(at => @held_back[at])
}

// The words that a piece also shows where those candidates are offered.
pub fn Options.senses_among(self, neighbors: [read Options]) -> Set<Text> {
  if @is_open { Set.of(@backed_by(neighbors).flat_map(one => one.ends)) } else { Set() }
}

// The qualifiers that were held back.
pub fn Options.held_qualifiers(self) -> List<Candidate> {
  claim every one in result { @held_back.has(one) }

  if @has_qualifier {
    @held_back.filter(one => qualifiers.is_guess_of_one(one.reading))
  } else {
    []
  }
}

// The readings of the highest rank, where some that were held back are offered too.
pub fn Options.contenders_with(self, offered: [Candidate]) -> List<Reading> {
  choice.contenders(@candidates.map(one => one.reading) + offered.map(one => one.reading))
}

// The singular of the word that a reading has on one side.
pub fn Context.edge(self, one: Reading, side: Side) -> Text? {
  // A piece may have thousands of guesses, and those are folded words already.
  phrase = if one.form is :glossary {
    prose.phrase_of(one.words)
  } else {
    one.words.split(' ').map(word => copy word)
  }

  @lexicon.singular(try if side is :left { phrase.first() } else { phrase.last() })
}

fn Context.ends(self, one: Reading) -> List<Text> {
  words = prose.runs(one.words).flat_map(run => run.words)
  var ends = @lexicon.singulars_of(words.first_items(1) + words.last_items(1))
  ends.dedup()
  ends
}

// Every reading that fits a piece wherever it is, before its neighbors are weighed.
pub fn Context.readings(self, written: Str) -> List<Reading> {
  spec folded = letters.fold(written)

  claim reading.are_for(result, folded, @glossary.meanings(written))

  // No rival that the lexicon has is left out.
  claim if @lexicon.is_whole_word(folded) { result.any(one => one.form is :whole_word) }
  claim every fit in @lexicon.longer_words(folded) + @lexicon.phrases(folded) {
    @is_offered(fit, folded, @glossary.meanings(written), result)
  }

  key = letters.fold(written)
  meanings = @glossary.meanings(written)
  var readings = meanings.map(meaning => @glossary_reading(key, meaning))
  if @lexicon.is_whole_word(key) { readings.push(Reading(key, key, :whole_word)) }
  fits = @with_definitions(
    key,
    @lexicon.longer_words(key) + @lexicon.phrases(key) + @qualifiers.fits(key),
  )
  for at, fit in fits {
    invariant every done in fits[..at] { @is_offered(done, key, meanings, readings) }

    guess = @guess(key, fit) else continue
    if not meanings.any(meaning => letters.fold(meaning) == guess.words) { readings.push(guess) }
  }

  readings
}

// The readings that only fit a piece where a neighbor backs them.
pub fn Context.held_back(self, written: Str) -> List<Reading> {
  claim reading.are_for(result, letters.fold(written), [])

  key = letters.fold(written)
  initials = if key.char_count() == 2 { @lexicon.phrases(key) } else { [] }
  fits = initials + @qualifiers.fits(key)
  if fits.is_empty() { return [] }
  meanings = @glossary.meanings(written).map(meaning => letters.fold(meaning))
  fits
    .filter(fit => @needs_backing(key, fit) and not meanings.has(fit.words.join(" ")))
    .map(fit => sighted(Reading(key, fit.words.join(" "), fit.form), fit))
}

// Some name in a schema has almost any two initials, as created_date has those of cd, and almost
// any prose has "from".
fn Context.needs_backing(self, key: Str, fit: Fit) -> Bool {
  is_everywhere = (is_two_initials(key, fit) and fit.sightings.is_only_in_names())
    or (fit.words is [word] and english.is_qualifier(word))
  is_everywhere and not @is_defined_as(key, fit.words)
}

fn is_two_initials(key: Str, fit: Fit) -> Bool { fit.form is :initials and key.char_count() == 2 }

// The lexicon lacks a definition that has a word which no guess may use, such as "not".
fn Context.with_definitions(self, key: Str, take fits: List<Fit>) -> List<Fit> {
  claim every fit in old fits { result.has(fit) }

  defined = @defined.get(letters.to_match(key)) else return fits
  seen = Set.of(fits.map(fit => @lexicon.singulars_of(fit.words)))
  missing = defined.keys().filter(singulars => not seen.has(singulars))
  for at, sightings in @mentions.sightings(missing) {
    one = defined[missing[at]]
    fits.push(Fit { words: one.words, form: one.form, sightings })
  }

  fits
}

// The evidence only matters if the glossary has another meaning for the same piece.
fn Context.glossary_reading(self, key: Str, meaning: Str) -> Reading {
  claim result.abbreviation == key and result.words == meaning and result.form is :glossary

  var entry = Reading(key, meaning, :glossary)
  phrase = prose.phrase_of(meaning)
  if @is_defined_as(key, phrase) { entry.support(:defined_in_prose) }
  for source in @mentions.sightings([@lexicon.singulars_of(phrase)])[0].sources() {
    // A name that has the piece doesn't spell it out.
    if source is not :name(_) or phrase != [key] { entry.support(:used(source)) }
  }

  entry
}

fn Context.guess(self, key: Str, fit: Fit) -> Reading? {
  claim if result is some(found) { found.abbreviation == key and found.form == fit.form }

  if @needs_backing(key, fit) { return none }
  is_defined = @is_defined_as(key, fit.words)

  // Some pair of words in the prose has almost any two initials, so one sighting means nothing.
  is_chance = is_two_initials(key, fit) and fit.sightings.is_once_in_prose()
  if is_chance and not is_defined { return none }

  var guess = Reading(key, fit.words.join(" "), fit.form)
  if is_defined { guess.support(:defined_in_prose) }
  sighted(guess, fit)
}

fn sighted(take guess: Reading, fit: Fit) -> Reading {
  claim reading.builds_on(result, old guess)

  for source in fit.sightings.sources() { guess.support(:used(source)) }
  guess
}

fn Context.is_defined_as(self, key: Str, words: [Text]) -> Bool {
  @defined.get(letters.to_match(key)) is some(defined) and defined.has(@lexicon.singulars_of(words))
}

// Whether the guess that a fit makes, if any, is among the readings. It needn't be if the glossary
// has the same words.
spec fn Context.is_offered(
  self,
  fit: Fit,
  key: Str,
  meanings: [Text],
  readings: [Reading],
) -> Bool {
  guess = @guess(key, fit) else return true
  readings.has(guess) or any meaning in meanings { letters.fold(meaning) == guess.words }
}
