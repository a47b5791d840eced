// Gathers the words that guesses are drawn from.
import ./english
import ./glossary { Glossary }
import ./prose

pub type Origin = prose | glossary

// Folded words that follow each other.
pub data Passage { origin: Origin, words: List<Text> }

pub fn from_glossary(glossary: Glossary) -> List<Passage> {
  glossary.all_meanings()
    .flat_map(meaning => prose.runs(meaning))
    .map(run => Passage { origin: :glossary, words: run.words })
}

// An abbreviation that the glossary has isn't a word, even if the prose uses it as one.
pub fn from_prose(runs: [prose.Run], glossary: Glossary) -> List<Passage> {
  var passages = List<Passage>()
  for run in runs {
    for words in run.words.split_where(word => glossary.has(word) and not english.is_common(word)) {
      if not words.is_empty() { passages.push(Passage { origin: :prose, words }) }
    }
  }

  passages
}
