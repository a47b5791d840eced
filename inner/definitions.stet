// Abbreviations that the prose defines, as in "date of birth (DOB)" or "quantity (qty)".
import unicode
import ./english
import ./forms { Form, Spelling }
import ./letters
import ./prose { Run }

pub data Definition { words: List<Text>, form: Form }

// What each abbreviation is defined as, filed under its letters, as often as the prose says it.
pub type Definitions = Map<List<Char>, List<Definition>>

// Takes the cased wording and the runs of the same prose.
pub fn find(wording: [Text], runs: [Run]) -> Definitions {
  plain_words = Set.of(runs.flat_map(run => run.words))
  var found: Definitions = Map(), by_capitals: Definitions = Map()
  for at in 0..wording.size {
    ["(", written, closing, ..] = wording[at..] else continue
    if not closing.starts_with(")") { continue }
    start = 1 + (wording[..at].find_last_where(one => not is_word(one)) else -1)
    words = wording[start..at].map(word => letters.fold(word))
    abbreviation = letters.fold(written)
    if definition(abbreviation, words, plain_words) is some(meaning) {
      found.get_or_insert(letters.to_match(abbreviation), []).push(meaning)
    } else if is_capitals(written)
        and loose_definition(abbreviation, words, plain_words) is some(meaning) {
      by_capitals.get_or_insert(letters.to_match(abbreviation), []).push(meaning)
    }
  }

  // Letters in order fit by chance more often, so they don't rival a usual definition anywhere.
  for abbreviation, meanings in by_capitals {
    if not found.has(abbreviation) { found[abbreviation] = meanings }
  }

  found
}

fn is_capitals(text: Str) -> Bool {
  text.char_list().all(c => unicode.is_upper(c) or letters.is_accent(c))
}

fn is_word(text: Str) -> Bool {
  not text.is_empty() and text.char_list().all(letters.is_letter)
}

// The shortest ending of the words that the abbreviation stands for. If there's none, then what was
// in the parentheses is just a remark.
fn definition(abbreviation: Str, words: [Text], plain_words: Set<Text>) -> Definition? {
  wanted = letters.to_match(abbreviation)
  for start in reverse 0..words.size {
    ending = words[start..]
    if forms.initials_spans(wanted, ending).has(ending.size) {
      return Definition { words: ending, form: :initials }
    }
  }

  // Neither "widgetId (widget)" nor "widgets (widget)" defines anything.
  last = try words.last()
  if not (plain_words.has(last) or english.is_qualifier(last)) { return none }
  if english.possible_singulars(last).has(abbreviation) { return none }
  form = try forms.shortening(Spelling.of(abbreviation), Spelling.of(last))
  Definition { words: [last], form }
}

// The last word, if the abbreviation starts it and is scattered through it, as in "database (DB)".
fn loose_definition(abbreviation: Str, words: [Text], plain_words: Set<Text>) -> Definition? {
  last = try words.last()
  if not (plain_words.has(last) or english.is_function_word(last)) { return none }
  if english.possible_singulars(last).has(abbreviation) { return none }

  piece = Spelling.of(abbreviation)
  word = Spelling.of(last)
  if not forms.is_taken_from(piece, word) { return none }
  Definition { words: [last], form: forms.shortening(piece, word) else :contraction }
}
