// All that's known about the names of one call, and how a name is labeled from it.
import ./english
import ./glossary { Glossary }
import ./label { Label, Piece }
import ./letters
import ./reading { Reading }

pub type Context { glossary: Glossary }

pub fn Context.new(glossary: Glossary) -> Context { Context { glossary } }

pub fn Context.label(self, name: Str, max_alternatives: Size) -> Label {
  pieces = @glossary.split(name)
    .map(token => Piece.decide(token, @readings(token.written), max_alternatives))
  Label.of(name, pieces)
}

fn Context.readings(self, written: Str) -> List<Reading> {
  key = letters.fold(written)
  var readings = @glossary.meanings(written).map(meaning => Reading(key, meaning, :glossary))
  if english.is_common(key) { readings.push(Reading(key, key, :whole_word)) }
  readings
}
