// Abbreviations that the prose defines, as in "date of birth (DOB)" or "quantity (qty)".
import ./forms { Spelling }
import ./prose { Run }

// The phrases that each abbreviation is defined as.
pub type Definitions = Map<Text, List<List<Text>>>

pub fn find(runs: [Run]) -> Definitions {
  var found: Definitions = Map()
  for run in runs {
    abbreviation = run.aside else continue
    phrase = defined_phrase(abbreviation, run.words) else continue
    found.get_or_insert(abbreviation, []).push_unique(phrase)
  }

  found
}

// The shortest ending of the words that the abbreviation stands for. If there's none, then what was
// in the parentheses is just a remark.
fn defined_phrase(abbreviation: Str, words: [Text]) -> List<Text>? {
  wanted = abbreviation.char_list()
  for start in reverse 0..words.size {
    ending = words[start..]
    if forms.initials_spans(wanted, ending).has(ending.size) { return copy ending }
  }

  last = try words.last()
  _ = try forms.shortening(Spelling.of(abbreviation), Spelling.of(last))
  [last]
}
