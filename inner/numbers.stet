// The numbers in a text, each with its points and its sign.
import ./letters

pub fn find(text: Str) -> List<List<Char>> {
  chars = text.char_list()
  var found = List<List<Char>>()
  for at, c in chars {
    if not letters.is_digit(c) { continue }
    var start = at
    while is_mark_at(chars, start - 1) { start -= 1 }
    if start > 0 and letters.is_digit(chars[start - 1]) {
      found[found.size - 1].extend(chars[start..at + 1])
    } else {
      found.push(chars[start..at + 1])
    }
  }

  found
}

// Whether there's a point or a minus sign here that's part of a number, as in 2.5, -40 or -.5.
pub fn is_mark_at(chars: [Char], at: Int) -> Bool {
  if chars.get(at) != '.' and chars.get(at) != '-' { return false }
  next = if chars[at] == '-' and chars.get(at + 1) == '.' { at + 2 } else { at + 1 }
  is_before_digit = chars.get(next) is some(c) and letters.is_digit(c)
  is_after_letter = chars.get(at - 1) is some(previous) and letters.is_letter(previous)
  is_before_digit and not is_after_letter
}
