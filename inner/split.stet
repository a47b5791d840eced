// Splits a name into tokens: runs of letters, numbers and single symbols.
import unicode
import ./letters
import ./numbers

pub type Kind = letters | number | symbol

// The gap is the separators that come before the token, if there are any.
pub data Token { gap: Text, written: Text, kind: Kind }

pub fn tokens(name: Str) -> List<Token> {
  chars = name.char_list()
  var found = List<Token>(), gap = ""
  for at, c in chars {
    kind = kind_at(chars, at) else {
      gap.push_char(c)
      continue
    }

    if gap.is_empty() and not found.is_empty() {
      edit last = found[found.size - 1]
      if last.kind == kind and is_continued(chars, at, kind) {
        last.written.push_char(c)
        continue
      }
    }

    found.push(Token { gap: replace(edit gap, ""), written: "{c}", kind })
  }

  join_ordinals(found)
}

// Returns none for a separator.
fn kind_at(chars: [Char], at: Size) -> Kind? {
  c = chars[at]
  if letters.is_digit(c) { return :number }
  if letters.is_letter(c) { return :letters }
  if c is '.' | '-' {
    return if numbers.is_mark_at(chars, at) { :number } else { none }
  }

  if c == '_' or letters.is_space(c) { none } else { :symbol }
}

// Whether a character goes on from the one before it, which is of the same kind.
fn is_continued(chars: [Char], at: Size, kind: Kind) -> Bool {
  match kind {
    :letters => not starts_word(chars, at)
    :number => true
    :symbol => false
  }
}

// Whether a capital begins a new word, as in custAddr and XMLFile.
fn starts_word(chars: [Char], at: Size) -> Bool {
  if not unicode.is_upper(chars[at]) { return false }
  previous = chars[..at].last_where(c => not letters.is_accent(c)) else return false
  if not unicode.is_upper(previous) { return true }

  // The s of URLs is a plural, and not the rest of a word "Ls".
  is_plural = chars.get(at + 1) == 's' and not is_lower_at(chars, at + 2)
  is_lower_at(chars, at + 1) and not is_plural
}

fn is_lower_at(chars: [Char], at: Int) -> Bool { chars.get(at) is some(c) and unicode.is_lower(c) }

// Makes one number of 1st, so that its ending isn't taken for "street".
fn join_ordinals(take found: List<Token>) -> List<Token> {
  var joined = List<Token>()
  for token in take found {
    if joined.last() is some(last) and is_ordinal(last, token) {
      joined[joined.size - 1].written.add(token.written)
    } else {
      joined.push(token)
    }
  }

  joined
}

// The numbers in a text that have an ending, as 1st does, in lower case.
pub fn ordinals(text: Str) -> List<Text> {
  tokens(text)
    .filter(token => token.kind is :number and token.written.bytes.any(byte => byte.is_letter()))
    .map(token => token.written.lower_ascii())
}

fn is_ordinal(number: Token, ending: Token) -> Bool {
  number.kind is :number
    and ending.gap.is_empty()
    and ending.written.equals_no_case_ascii(ordinal_ending(number.written) else return false)
}

fn ordinal_ending(number: Str) -> Str? {
  match number.bytes.last_items(2) {
    ['1', '0'..='9'] => "th"
    [.., '1'] => "st"
    [.., '2'] => "nd"
    [.., '3'] => "rd"
    [.., '0'..='9'] => "th"
    else => none
  }
}
