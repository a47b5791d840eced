// What it means for a name or a label to be made of its pieces' texts. Only claims use this module.
import ./letters { chars_of }
import ./numbers { numbers_in }

// Whether the whole is the texts in order, apart from separators, and has just their numbers.
pub spec fn is_made_of(whole: Str, texts: [Text]) -> Bool { are_made_of(chars_of(whole), texts) }

pub spec fn are_made_of(chars: [Char], texts: [Text]) -> Bool {
  opaque
  without_separators(chars) == texts.flat_map(text => without_separators(chars_of(text)))
    and numbers.all_in(chars) == texts.flat_map(text => numbers_in(text))
}

pub spec fn without_separators(chars: [Char]) -> [Char] { chars.filter(c => not is_separator(c)) }

pub spec fn is_separator(c: Char) -> Bool {
  not letters.is_digit(c)
    and not letters.is_letter(c)
    and (c is '_' | '-' | '.' or letters.is_space(c))
}

pub spec fn are_separators(chars: [Char]) -> Bool {
  every c in chars { is_separator(c) }
}

pub proof fn adding_separators(chars: [Char], texts: [Text], gap: [Char]) {
  require are_made_of(chars, texts), are_separators(gap)
  claim are_made_of(chars + gap, texts)

  numbers.adding_no_digit(chars, gap)
}

pub proof fn adding_a_text(chars: [Char], texts: [Text], text: Str) {
  require are_made_of(chars, texts)
  require numbers.has_no_digit(chars_of(text)) or numbers.can_follow(chars, chars_of(text)[0])
  claim are_made_of(chars + chars_of(text), texts + [text])

  if numbers.has_no_digit(chars_of(text)) {
    numbers.adding_no_digit(chars, chars_of(text))
  } else {
    numbers.joining_keeps_numbers(chars, chars_of(text))
  }
}
