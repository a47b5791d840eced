// All that's known about the names of one call, and how a name is labeled from it.
import ./definitions { Definitions }
import ./glossary { Glossary }
import ./label { Label, Piece }
import ./letters
import ./lexicon { Fit, Lexicon }
import ./passages
import ./prose
import ./reading { Reading }
import ./siblings

pub type Context { glossary: Glossary, defined: Definitions, lexicon: Lexicon }

pub fn Context.new(names: [Text], glossary: Glossary, text: Str) -> Context {
  runs = prose.runs(text)
  defined = definitions.find(runs)
  written = passages.from_glossary(glossary) + passages.from_prose(runs, glossary, defined)
  named = siblings.passages_in(names, glossary, defined, written)
  Context { glossary, defined, lexicon: Lexicon.of(written + named) }
}

pub fn Context.label(self, name: Str, max_alternatives: Size) -> Label {
  pieces = @glossary.split(name)
    .map(token => Piece.decide(token, @readings(token.written), max_alternatives))
  Label.of(name, pieces)
}

fn Context.readings(self, written: Str) -> List<Reading> {
  key = letters.fold(written)
  meanings = @glossary.meanings(written)
  var readings = meanings.map(meaning => @glossary_reading(key, meaning))
  if @lexicon.is_whole_word(key) { readings.push(Reading(key, key, :whole_word)) }
  for fit in @lexicon.longer_words(key) + @lexicon.phrases(key) {
    guess = @guess(key, fit) else continue
    if not meanings.any(meaning => letters.fold(meaning) == guess.words) { readings.push(guess) }
  }

  readings
}

// The evidence only matters if the glossary has another meaning for the same piece.
fn Context.glossary_reading(self, key: Str, meaning: Str) -> Reading {
  var entry = Reading(key, meaning, :glossary)
  [run] = prose.runs(meaning) else return entry
  for source in @lexicon.sightings(run.words).sources() {
    if source is not :glossary { entry.support(:used(source)) }
  }

  entry
}

fn Context.guess(self, key: Str, fit: Fit) -> Reading? {
  is_defined = @defined.get(key) is some(phrases)
    and phrases.any(phrase => @lexicon.singulars_of(phrase) == @lexicon.singulars_of(fit.words))

  // Some pair of words in the prose has almost any two initials, so one sighting means nothing.
  is_chance = fit.form is :initials and key.char_count() == 2 and fit.sightings.is_once_in_prose()
  if is_chance and not is_defined { return none }

  var guess = Reading(key, fit.words.join(" "), fit.form)
  if is_defined { guess.support(:defined_in_prose) }
  for source in fit.sightings.sources() { guess.support(:used(source)) }
  guess
}
