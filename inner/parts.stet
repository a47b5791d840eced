// What it means for a text to be made of some parts. Only claims use this module.
import ./letters { chars_of }
import ./numbers { numbers_in }

// Whether a text is its parts in order, apart from separators, and has just their numbers.
pub spec fn is_made_of(whole: Str, parts: [Text]) -> Bool { are_made_of(chars_of(whole), parts) }

pub spec fn are_made_of(chars: [Char], parts: [Text]) -> Bool {
  opaque
  without_separators(chars) == parts.flat_map(part => without_separators(chars_of(part)))
    and numbers.all_in(chars) == parts.flat_map(part => numbers_in(part))
}

pub spec fn without_separators(chars: [Char]) -> [Char] { chars.filter(c => not is_separator(c)) }

pub spec fn is_separator(c: Char) -> Bool {
  not letters.is_digit(c)
    and not letters.is_letter(c)
    and (c is '_' | '-' | '.' or letters.is_space(c))
}

pub spec fn are_separators(chars: [Char]) -> Bool {
  every c in chars { is_separator(c) }
}

pub proof fn adding_separators(chars: [Char], parts: [Text], gap: [Char]) {
  require are_made_of(chars, parts), are_separators(gap)
  claim are_made_of(chars + gap, parts)

  numbers.adding_no_digit(chars, gap)
}

pub proof fn adding_a_part(chars: [Char], parts: [Text], part: Str) {
  require are_made_of(chars, parts)
  require numbers.has_no_digit(chars_of(part)) or numbers.can_follow(chars, chars_of(part)[0])
  claim are_made_of(chars + chars_of(part), parts + [part])

  if numbers.has_no_digit(chars_of(part)) {
    numbers.adding_no_digit(chars, chars_of(part))
  } else {
    numbers.joining_keeps_numbers(chars, chars_of(part))
  }
}
