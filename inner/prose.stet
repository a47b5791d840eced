// Reads the words out of ordinary writing.
import unicode
import ./backticks
import ./english
import ./forms
import ./letters

// Folded words that follow each other, with no punctuation or function word between them.
pub data Run { words: List<Text> }

// What looks like one word of the text, and all that lies between it and the one before.
data Chunk { gap: Str, text: Str }

// Leaves out whatever looks like a field name or an abbreviation, since writing about a database
// often quotes those, and they'd then pass for whole words.
pub fn runs(text: Str) -> List<Run> {
  text_has_lower_case = has_lower_case(text)
  plain = backticks.without_code(text)
  var all: List<Run> = [Run { words: [] }]
  for chunk in chunks(plain) {
    word = word_of(chunk, text_has_lower_case)
    if word is none or not is_within_phrase(chunk.gap) { all.push(Run { words: [] }) }
    if word is some(folded) { all[all.size - 1].words.push(folded) }
  }

  all.retain(run => not run.words.is_empty())
  all
}

// Every word and number of a text, folded, and the punctuation wherever a phrase ends.
pub fn wording(text: Str) -> List<Text> { cased_wording(text).map(one => letters.fold(one)) }

// The same before it's folded.
pub fn cased_wording(text: Str) -> List<Text> {
  plain = backticks.without_code(text)
  var found = List<Text>()
  for chunk in chunks(plain) {
    if not is_within_phrase(chunk.gap) { found.push(unicode.trim(chunk.gap)) }
    if not chunk.text.is_empty() { found.push(without_possessive(chunk.text)) }
  }

  found
}

// The wording without the punctuation at its ends, which depends on where a phrase is used.
pub fn phrase_of(text: Str) -> List<Text> {
  all = wording(text)
  first = all.find_where(one => is_word_char_at(one, 0)) else return []
  last = all.find_last_where(one => is_word_char_at(one, 0)) else panic("there's a first word")
  copy all[first..last + 1]
}

// The last chunk has no text. It's there for its gap.
fn chunks(text: Str) -> List<Chunk> {
  var found = List<Chunk>(), start = 0, end = 0, is_inside = false
  for (at, c) in unicode.char_indices(text) {
    belongs = is_word_char(c)
      or (is_inside and c is '.' | '\'' | '’' and is_word_char_at(text, at + c.utf8_size()))
    if belongs and not is_inside { start = at }
    if is_inside and not belongs {
      found.push(Chunk { gap: text[end..start], text: text[start..at] })
      end = at
    }

    is_inside = belongs
  }

  if is_inside {
    found.push(Chunk { gap: text[end..start], text: text[start..] })
    end = text.size
  }

  found.push(Chunk { gap: text[end..], text: "" })
  found
}

fn is_word_char(c: Char) -> Bool { letters.is_letter(c) or letters.is_digit(c) or c == '_' }

fn is_word_char_at(text: Str, at: Size) -> Bool {
  text.bytes.decode_char(at) is some((c, _)) and is_word_char(c)
}

// A line may wrap in the middle of a phrase, but a blank line ends one.
fn is_within_phrase(gap: Str) -> Bool {
  gap == "-" or (unicode.trim(gap).is_empty() and gap.count("\n") <= 1)
}

fn word_of(chunk: Chunk, text_has_lower_case: Bool) -> Text? {
  bare = without_possessive(chunk.text)
  chars = bare.char_list()
  if chars.is_empty() or not chars.all(c => letters.is_letter(c)) { return none }
  if chunk.gap.ends_with("`") { return none }
  if is_marked_by_capitals(bare, text_has_lower_case) { return none }

  word = letters.fold(bare)
  if english.is_function_word(word) or not could_be_word(word) { none } else { word }
}

pub fn has_lower_case(text: Str) -> Bool { text.chars.any(c => unicode.is_lower(c)) }

// A capital after the first letter marks something other than a word, such as an abbreviation or
// the FROM of a query. In a text that's all capitals, it marks nothing.
pub fn is_marked_by_capitals(word: Str, text_has_lower_case: Bool) -> Bool {
  text_has_lower_case
    and word[letters.initial(word).utf8_size()..].chars.any(c => unicode.is_upper(c))
}

fn without_possessive(word: Str) -> Str { word.trim_suffix("'s").trim_suffix("’s") }

// An English word needs a vowel, which rules out qty and mgr. A y counts as one in "gym".
pub fn could_be_word(word: Str) -> Bool {
  english.is_common(word)
    or not word.bytes.is_ascii()
    or word.char_list().any(c => forms.is_vowel(c))
    or word.trim_suffix("y").has('y')
}
