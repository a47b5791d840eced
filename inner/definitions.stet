// Abbreviations that the prose defines, as in "date of birth (DOB)" or "quantity (qty)".
import ./english
import ./forms { Form, Spelling }
import ./letters
import ./prose { Run }

pub data Definition { words: List<Text>, form: Form }

// What each abbreviation is defined as, filed under its letters.
pub type Definitions = Map<List<Char>, List<Definition>>

// Takes the wording and the runs of the same prose.
pub fn find(wording: [Text], runs: [Run]) -> Definitions {
  plain_words = Set.of(runs.flat_map(run => run.words))
  var found: Definitions = Map()
  for at in 0..wording.size {
    ["(", abbreviation, closing, ..] = wording[at..] else continue
    if not closing.starts_with(")") { continue }
    start = 1 + (wording[..at].find_last_where(one => not is_word(one)) else -1)
    meaning = definition(abbreviation, wording[start..at], plain_words) else continue
    found.get_or_insert(letters.to_match(abbreviation), []).push_unique(meaning)
  }

  found
}

fn is_word(text: Str) -> Bool {
  not text.is_empty() and text.char_list().all(letters.is_letter)
}

// The shortest ending of the words that the abbreviation stands for. If there's none, then what was
// in the parentheses is just a remark.
fn definition(abbreviation: Str, words: [Text], plain_words: Set<Text>) -> Definition? {
  wanted = letters.to_match(abbreviation)
  for start in reverse 0..words.size {
    ending = words[start..]
    if forms.initials_spans(wanted, ending).has(ending.size) {
      return Definition { words: ending, form: :initials }
    }
  }

  // Neither "widgetId (widget)" nor "widgets (widget)" defines anything.
  last = try words.last()
  if not plain_words.has(last) or english.possible_singulars(last).has(abbreviation) { return none }
  form = try forms.shortening(Spelling.of(abbreviation), Spelling.of(last))
  Definition { words: [last], form }
}
