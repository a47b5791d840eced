// Gathers the words that guesses are drawn from.
import ./definitions { Definitions }
import ./english
import ./glossary { Glossary }
import ./prose

pub type Origin = prose | glossary

// Folded words that follow each other.
pub data Passage { origin: Origin, words: List<Text> }

pub fn from_glossary(glossary: Glossary) -> List<Passage> {
  glossary.all_meanings()
    .flat_map(meaning => prose.runs(meaning))
    .map(run => Passage { origin: :glossary, words: run.words })
}

pub fn from_prose(runs: [prose.Run], glossary: Glossary, defined: Definitions) -> List<Passage> {
  var passages = List<Passage>()
  for run in runs {
    for words in run.words.split_where(word => is_abbreviation(word, glossary, defined)) {
      if not words.is_empty() { passages.push(Passage { origin: :prose, words }) }
    }
  }

  passages
}

// A known abbreviation isn't a word, even if the prose uses it as one.
fn is_abbreviation(word: Str, glossary: Glossary, defined: Definitions) -> Bool {
  not english.is_common(word) and (defined.has(word) or glossary.has(word))
}
