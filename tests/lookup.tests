// Sets the glossary's part in a label against a plain search of the caller's pairs.
import random
import spellout { Glossary }
import ./helpers

// Names and abbreviations are lists of these syllables. No two lists spell the same letters.
const syllables: List<Text> = ["ka", "zi", "quv", "σεσ"]
const capitalized: List<Text> = ["Ka", "Zi", "Quv", "Σες"]

// A syllable follows an underscore, or else it's marked by its capital.
data Step { syllable: Int, is_separated: Bool }
data Pair { abbreviation: List<Step>, meaning: Text }

fn steps(edit rng: random.Rng, most: Int) -> List<Step> {
  var found = List<Step>()
  for _ in 0..1 + rng.below(most) {
    found.push(Step { syllable: rng.below(syllables.size), is_separated: rng.below(2) == 0 })
  }

  found
}

fn written(path: [Step]) -> Text {
  path
    .map(step => if step.is_separated {
      "_" + syllables[step.syllable]
    } else {
      capitalized[step.syllable]
    })
    .join("")
    .trim_prefix("_")
}

fn meanings(pairs: [Pair], path: [Step]) -> List<Text> {
  var found = pairs
    .filter(pair => pair.abbreviation.map(step => step.syllable) == path.map(step => step.syllable))
    .map(pair => pair.meaning)
  found.sort()
  found.dedup()
  found
}

// Each piece as it's written, with its meanings. The first entry is taken, and then the longest.
fn expected_pieces(pairs: [Pair], name: [Step]) -> List<(Text, List<Text>)> {
  if name.is_empty() { return [] }
  var count = name.size
  while count > 1 and meanings(pairs, name[..count]).is_empty() { count -= 1 }
  first: List<(Text, List<Text>)> = [(written(name[..count]), meanings(pairs, name[..count]))]
  first + expected_pieces(pairs, name[count..])
}

test "each piece is offered just the meanings that the caller gave for it" (seed: u32) {
  var rng = random.new(seed), pairs = List<Pair>()
  for _ in 0..rng.below(each(8, 200)) {
    pairs.push(Pair { abbreviation: steps(edit rng, 4), meaning: "m".repeat(1 + rng.below(30)) })
  }

  glossary = Glossary.of(pairs.map(pair => (written(pair.abbreviation), pair.meaning)))
  name = steps(edit rng, 10)
  label = spellout.expand([written(name)], glossary, max_alternatives: 200)[0]
  expect label.pieces.map(piece => (piece.written, offered(piece))) == expected_pieces(pairs, name)
}

fn offered(piece: spellout.Piece) -> List<Text> {
  helpers.readings(piece).filter(one => one.form is :glossary).map(one => one.words).sorted()
}
