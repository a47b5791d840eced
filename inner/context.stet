// All that's known about the names of one call, and how a name is labeled from it.
import ./glossary { Glossary }
import ./label { Label, Piece }
import ./letters
import ./lexicon { Lexicon }
import ./passages
import ./prose
import ./reading { Reading }

pub type Context { glossary: Glossary, lexicon: Lexicon }

pub fn Context.new(glossary: Glossary, text: Str) -> Context {
  lexicon =
    Lexicon.of(passages.from_glossary(glossary) + passages.from_prose(prose.runs(text), glossary))
  Context { glossary, lexicon }
}

pub fn Context.label(self, name: Str, max_alternatives: Size) -> Label {
  pieces = @glossary.split(name)
    .map(token => Piece.decide(token, @readings(token.written), max_alternatives))
  Label.of(name, pieces)
}

fn Context.readings(self, written: Str) -> List<Reading> {
  key = letters.fold(written)
  meanings = @glossary.meanings(written)
  var readings = meanings.map(meaning => @glossary_reading(key, meaning))
  if @lexicon.is_whole_word(key) { readings.push(Reading(key, key, :whole_word)) }
  for fit in @lexicon.longer_words(key) + @lexicon.phrases(key) {
    if meanings.any(meaning => letters.fold(meaning) == fit.words) { continue }
    var guess = Reading(key, fit.words, fit.form)
    for source in fit.sightings.sources() { guess.support(:used(source)) }
    readings.push(guess)
  }

  readings
}

// The evidence only matters if the glossary has another meaning for the same piece.
fn Context.glossary_reading(self, key: Str, meaning: Str) -> Reading {
  var entry = Reading(key, meaning, :glossary)
  [run] = prose.runs(meaning) else return entry
  for source in @lexicon.sightings(run.words).sources() {
    if source is not :glossary { entry.support(:used(source)) }
  }

  entry
}
