// Facts about characters and spelling that names, the glossary and prose all share.
import unicode

// The spelling by which words are compared, which ignores case and how an accent was typed.
pub fn fold(text: Str) -> Text {
  if text.bytes.is_ascii() { text.lower_ascii() } else { unicode.nfc(unicode.lower(text)) }
}

// The spelling by which the glossary ignores case. Folding isn't enough for that, since Σ becomes ς
// at the end of a word and σ elsewhere.
pub fn caseless(text: Str) -> Text { caseless_of_folded(fold(text)) }

pub fn caseless_of_folded(take folded: Text) -> Text {
  if folded.bytes.is_ascii() { folded } else { unicode.fold_simple(folded) }
}

// The letters of a folded text, to match an abbreviation by. Σ is folded to ς at the end of a piece
// and to σ inside a word, so those count as one.
pub fn to_match(folded: Str) -> List<Char> {
  folded.char_list().map(c => if c == 'ς' { 'σ' } else { c })
}

// An accent that was typed as a character of its own counts as a letter.
pub fn is_letter(c: Char) -> Bool {
  if is_ascii(c) { return c is 'a'..='z' | 'A'..='Z' }
  unicode.is_letter(c) or is_accent(c)
}

pub fn is_accent(c: Char) -> Bool {
  unicode.category(c) is :nonspacing_mark | :spacing_mark | :enclosing_mark
}

// A digit of any script, or a character such as ² or ½.
pub fn is_digit(c: Char) -> Bool {
  if is_ascii(c) { return c is '0'..='9' }
  unicode.category(c) is :decimal_number | :letter_number | :other_number
}

pub fn is_space(c: Char) -> Bool {
  if is_ascii(c) { return c <= ' ' or c == '\u{7f}' }
  unicode.category(c) is :space_separator | :line_separator | :paragraph_separator | :control
}

// ASCII is told apart without Unicode's tables, which a proof can't look a character up in.
fn is_ascii(c: Char) -> Bool { Int(c) < 128 }

pub fn is_capital(c: Char) -> Bool { is_letter(c) and unicode.is_upper(c) }

pub fn is_small(c: Char) -> Bool {
  if is_ascii(c) { return c is 'a'..='z' }
  unicode.is_lower(c) and is_letter(c) and not is_accent(c)
}

pub fn initial(word: Str) -> Char {
  var rest = word
  rest.next_char() else panic("a word isn't empty")
}

// A text's characters, for claims.
pub spec fn chars_of(text: Str) -> [Char] { text.chars.remaining() }
