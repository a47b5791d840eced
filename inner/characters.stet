// What each character of a name is, given those around it.
//
// A hyphen can be any of four things:
// - a mark, which is part of a number, as in temp_-40;
// - a trailing minus, which is a symbol, as in CD4-_count;
// - an inner hyphen, which is a separator that the label shows, as in price_t-1;
// - an ordinary separator, as in first-name.
import unicode
import ./composition
import ./letters

pub type Kind = letters | number | symbol

// Returns none for a separator.
pub fn kind_at(chars: [Char], at: Size) -> Kind? {
  require at < chars.size
  claim (result == :number) == is_in_number(chars, at)
  claim if result is none { composition.is_separator(chars[at]) }
  claim if result == :symbol { is_symbol_char(chars[at]) }
  claim if result == :letters { letters.is_letter(chars[at]) }

  c = chars[at]
  if letters.is_digit(c) { return :number }
  if letters.is_letter(c) { return :letters }
  if is_trailing_minus(chars, at) { return :symbol }
  if c is '.' | '-' {
    return if is_mark_at(chars, at) { :number } else { none }
  }

  if is_plain_separator(c) { none } else { :symbol }
}

// Unlike a hyphen or a point, these never mean anything.
fn is_plain_separator(c: Char) -> Bool { c == '_' or letters.is_space(c) }

// Whether there's a point or a minus sign here that's part of a number, as in 2.5, -40 or -.5.
pub fn is_mark_at(chars: [Char], at: Int) -> Bool {
  if chars.get(at) != '.' and chars.get(at) != '-' { return false }
  next = if chars[at] == '-' and chars.get(at + 1) == '.' { at + 2 } else { at + 1 }
  is_before_digit = chars.get(next) is some(c) and letters.is_digit(c)
  is_after_letter = chars.get(at - 1) is some(previous) and letters.is_letter(previous)
  is_before_digit and not is_after_letter
}

// Whether there's a hyphen here that separates nothing, as in rating_AA-, CD4-_count and (AA-).
pub fn is_trailing_minus(chars: [Char], at: Int) -> Bool {
  chars.get(at) == '-'
    and chars.get(at - 1) is some(previous)
    and (letters.is_letter(previous) or letters.is_digit(previous))
    and (chars.get(at + 1).map(next => next is ')' | ']' or is_plain_separator(next)) else true)
}

// A name that has no other separator uses its hyphens as those, as line-5 does.
pub fn allows_inner_hyphens(chars: [Char]) -> Bool { chars.any(is_plain_separator) }

// Whether the hyphen of price_t-1 is just before this, in a name that allows those.
pub fn is_after_inner_hyphen(chars: [Char], at: Size, kind: Kind) -> Bool {
  kind is :number
    and chars.get(at - 1) == '-'
    and chars.get(at - 2) is some(previous)
    and letters.is_letter(previous)
}

// A name's characters, to tell their case by. German often keeps ß among capitals, as in STRAßE, so
// one that's right after two is given as the capital ẞ.
pub fn cased(name: Str) -> List<Char> {
  var chars = name.char_list(), capitals = 0
  if not name.contains("ß") { return chars }
  for edit c in chars {
    if c == 'ß' and capitals >= 2 { c = 'ẞ' }
    if not letters.is_accent(c) {
      capitals = if letters.is_capital(c) { capitals + 1 } else { 0 }
    }
  }

  chars
}

// Whether a character goes on from the one before it, which is of the same kind. No word starts
// with an ß, even one that counts as a capital.
pub fn is_continued(c: Char, cased: [Char], at: Size, kind: Kind) -> Bool {
  match kind {
    :letters => c == 'ß' or not starts_word(cased, at)
    :number => true
    :symbol => false
  }
}

// Whether a capital begins a new word, as in custAddr and XMLFile.
fn starts_word(chars: [Char], at: Size) -> Bool {
  if not unicode.is_upper(chars[at]) { return false }
  previous = chars[..at].last_where(c => not letters.is_accent(c)) else return false
  if not unicode.is_upper(previous) { return true }

  // The s of URLs is a plural, and not the rest of a word "Ls".
  is_plural = chars.get(at + 1) == 's' and not is_lower_at(chars, at + 2)
  is_lower_at(chars, at + 1) and not is_plural
}

fn is_lower_at(chars: [Char], at: Int) -> Bool { chars.get(at) is some(c) and unicode.is_lower(c) }

pub spec fn is_in_number(chars: [Char], at: Int) -> Bool {
  require 0 <= at < chars.size

  letters.is_digit(chars[at]) or is_mark_at(chars, at)
}

pub spec fn is_symbol_char(c: Char) -> Bool {
  not (letters.is_digit(c) or letters.is_letter(c) or c == '.')
}
