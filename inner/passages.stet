// Gathers the words that guesses are drawn from.
import ./definitions { Definitions }
import ./english
import ./glossary { Glossary }
import ./letters
import ./prose
import ./reading { CitedName }

pub type Origin = prose | glossary | name(CitedName)

// Folded words that follow each other.
pub data Passage { origin: Origin, words: List<Text> }

// Where a word is in a list of passages.
pub data Place { passage: Size, word: Size }

pub fn from_glossary(glossary: Glossary) -> List<Passage> {
  glossary.all_meanings()
    .flat_map(meaning => prose.runs(meaning))
    .map(run => Passage { origin: :glossary, words: run.words })
}

pub fn from_prose(runs: [prose.Run], glossary: Glossary, defined: Definitions) -> List<Passage> {
  all = runs.map(run => Passage { origin: :prose, words: run.words })
  without(all, word => is_abbreviation(word, glossary, defined))
}

// A known abbreviation isn't a word, even if the prose uses it as one.
pub fn is_abbreviation(word: Str, glossary: Glossary, defined: Definitions) -> Bool {
  not english.is_common(word) and (defined.has(letters.to_match(word)) or glossary.has(word))
}

// Drops some words, and divides each passage where they were.
pub fn without(all: [Passage], is_dropped: fn(Str) -> Bool) -> List<Passage> {
  var kept = List<Passage>()
  for passage in all {
    for words in passage.words.split_where(word => is_dropped(word)) {
      if not words.is_empty() { kept.push(Passage { origin: passage.origin, words }) }
    }
  }

  kept
}
