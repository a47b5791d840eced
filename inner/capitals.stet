// Which whole words keep the capitals that a name gives them.
import unicode
import ./characters
import ./letters
import ./numbers { numbers_in }
import ./reading { Reading }
import ./split { Token }

// A longer word in capitals is seldom an acronym, as ORDER_id shows.
const most_capitals = 3

// The reading with the piece's own capitals, if it's a whole word that should keep them.
pub fn kept(token: Token, winner: Reading) -> Text? {
  claim if result is some(text) {
    winner.form is :whole_word
      and letters.fold(text) == winner.words
      and numbers_in(text) == numbers_in(token.written)
  }

  if winner.form is not :whole_word or not token.cut_from.is_empty() { return none }
  if not stand_out(token) { return none }

  // The word's accents are composed, and nothing about it may change but its case.
  text = unicode.nfc(token.written)
  is_same = letters.fold(text) == winner.words and numbers.find(text) == numbers.find(token.written)
  if is_same { text } else { none }
}

// Whether a piece's capitals say something, as in TYPE_A, US_sales and orderIDs, but not US_SALES.
fn stand_out(token: Token) -> Bool {
  written = token.written
  stem = characters.cased(written.trim_suffix("s")).filter(c => not letters.is_accent(c))
  if not stem.all(letters.is_capital) { return false }
  if stem.size == 1 { return not written.ends_with("s") }
  2 <= stem.size <= most_capitals and token.name_has_small_letter
}
