// Sets the glossary's part in a label against a plain search of the caller's pairs.
import random
import spellout { Glossary }
import ./helpers

// Names and abbreviations are lists of these syllables. No two lists spell the same letters.
const syllables: List<Text> = ["val", "id", "quv", "σεσ"]
const capitalized: List<Text> = ["Val", "Id", "Quv", "Σες"]

// The only common words that they can spell.
const common_words: List<Text> = ["id", "valid"]

// How a syllable is set off from the one before it.
type Joint = underscore | capital | nothing

data Step { syllable: Int, joint: Joint }
data Pair { abbreviation: List<Step>, meaning: Text }

fn steps(edit rng: random.Rng, most: Int) -> List<Step> {
  List.filled_by(1 + rng.below(most), _ => {
    Step { syllable: rng.below(syllables.size), joint: Joint.all[rng.below(Joint.all.size)] }
  })
}

fn written(path: [Step]) -> Text {
  path
    .map(step => match step.joint {
      :underscore => "_" + syllables[step.syllable]
      :capital => capitalized[step.syllable]
      :nothing => syllables[step.syllable]
    })
    .join("")
    .trim_prefix("_")
}

// The positions at which a path is divided, and then its end.
fn breaks(path: [Step]) -> List<Int> {
  List
    .filled_by(path.size + 1, at => at)
    .filter(at => at == 0 or at == path.size or path[at].joint is not :nothing)
}

fn covers(entry: [Step], piece: [Step]) -> Bool {
  if entry.map(step => step.syllable) != piece.map(step => step.syllable) { return false }
  for at in 1..piece.size {
    if piece[at].joint is :underscore and entry[at].joint is :nothing { return false }
  }

  ends = breaks(piece)
  for at in 1..ends.size {
    run = entry[ends[at - 1]..ends[at]]
    is_word = common_words.has(run.map(step => syllables[step.syllable]).join(""))
    if is_word and run[1..].any(step => step.joint is :underscore) { return false }
  }

  true
}

fn meanings(pairs: [Pair], path: [Step]) -> List<Text> {
  covering = pairs.filter(pair => covers(pair.abbreviation, path))
  closest = covering.filter(pair => breaks(pair.abbreviation) == breaks(path))
  counted = if closest.is_empty() { covering } else { closest }
  Set.of(counted.map(pair => pair.meaning)).keys().sorted()
}

// Each piece as it's written, with its meanings. The first entry is taken, and then the longest.
fn expected_pieces(pairs: [Pair], name: [Step]) -> List<(Text, List<Text>)> {
  if name.is_empty() { return [] }
  ends = breaks(name)[1..]
  count = ends.last_where(end => not meanings(pairs, name[..end]).is_empty()) else ends[0]
  first: List<(Text, List<Text>)> = [(written(name[..count]), meanings(pairs, name[..count]))]
  first + expected_pieces(pairs, name[count..])
}

test "each piece is offered just the meanings that the caller gave for it" (seed: u32) {
  var rng = random.new(seed), pairs = List<Pair>()
  for _ in 0..rng.below(each(8, 200)) {
    pairs.push(Pair { abbreviation: steps(edit rng, 4), meaning: "m".repeat(1 + rng.below(30)) })
  }

  glossary = Glossary.of(pairs.map(pair => (written(pair.abbreviation), pair.meaning)))
  for _ in 0..10 {
    name = steps(edit rng, 10)
    label = spellout.expand([written(name)], glossary, max_alternatives: 200)[0]
    expect label.pieces.map(piece => (piece.written, offered(piece)))
      == expected_pieces(pairs, name)
  }
}

fn offered(piece: spellout.Piece) -> List<Text> {
  helpers.readings(piece).filter(one => one.form is :glossary).map(one => one.words).sorted()
}
