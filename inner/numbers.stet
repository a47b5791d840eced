// The numbers in a text, each with its points and its sign.
import ./letters { chars_of }

pub fn find(text: Str) -> List<List<Char>> {
  claim result == numbers_in(text)

  chars = text.char_list()
  var found = List<List<Char>>()
  for at, c in chars {
    invariant found == all_in(chars[..at])

    if not letters.is_digit(c) { continue }
    start = if not is_mark_at(chars, at - 1) {
      at
    } else if not is_mark_at(chars, at - 2) {
      at - 1
    } else {
      at - 2
    }

    prove start == at - marks_at_end(chars[..at])
    if start > 0 and letters.is_digit(chars[start - 1]) {
      found[found.size - 1].extend(chars[start..at + 1])
    } else {
      found.push(chars[start..at + 1])
    }
  }

  found
}

// Whether there's a point or a minus sign here that's part of a number, as in 2.5, -40 or -.5.
pub fn is_mark_at(chars: [Char], at: Int) -> Bool {
  if chars.get(at) != '.' and chars.get(at) != '-' { return false }
  next = if chars[at] == '-' and chars.get(at + 1) == '.' { at + 2 } else { at + 1 }
  is_before_digit = chars.get(next) is some(c) and letters.is_digit(c)
  is_after_letter = chars.get(at - 1) is some(previous) and letters.is_letter(previous)
  is_before_digit and not is_after_letter
}

pub spec fn numbers_in(text: Str) -> [[Char]] { all_in(chars_of(text)) }

// The numbers as NOTES.md defines them, apart from endings such as that of 1st.
pub spec fn all_in(chars: [Char]) -> [[Char]] {
  claim result.is_empty() == has_no_digit(chars)

  last = chars.last() else return []
  before = chars[..chars.size - 1]
  earlier = all_in(before)
  if not letters.is_digit(last) { return earlier }

  start = before.size - marks_at_end(before)
  if ends_in_digit(chars[..start]) {
    earlier[..earlier.size - 1] + [earlier[earlier.size - 1] + chars[start..]]
  } else {
    earlier + [chars[start..]]
  }
}

// How many of a text's last characters would belong to a digit that came next.
spec fn marks_at_end(chars: [Char]) -> Int {
  end = chars.size
  if end >= 2
      and chars[end - 2] == '-'
      and chars[end - 1] == '.'
      and not ends_in_letter(chars[..end - 2]) {
    return 2
  }

  if end >= 1 and chars[end - 1] is '.' | '-' and not ends_in_letter(chars[..end - 1]) {
    1
  } else {
    0
  }
}

spec fn ends_in_digit(chars: [Char]) -> Bool { chars.last() is some(c) and letters.is_digit(c) }

spec fn ends_in_letter(chars: [Char]) -> Bool { chars.last() is some(c) and letters.is_letter(c) }

pub spec fn has_no_digit(chars: [Char]) -> Bool {
  every c in chars { not letters.is_digit(c) }
}

// Whether a text that starts with some character can be put after another, and leave the numbers of
// both as they were. It can't if that would join two numbers, or give one a mark or take it away.
pub spec fn can_follow(before: [Char], first: Char) -> Bool {
  if letters.is_digit(first) {
    return not ends_in_digit(before) and marks_at_end(before) == 0
  }

  if first is '.' | '-' {
    return not ends_in_digit(before) and marks_at_end(before + [first]) == 1
  }

  true
}

pub proof fn joining_keeps_numbers(a: [Char], b: [Char]) {
  require b.is_empty() or can_follow(a, b[0])
  decreases b.size
  claim all_in(a + b) == all_in(a) + all_in(b)

  if b.is_empty() { return }
  before = b[..b.size - 1]
  joining_keeps_numbers(a, before)
  prove (a + b)[..(a + b).size - 1] == a + before
  if letters.is_digit(b[b.size - 1]) {
    prove marks_at_end(a + before) == marks_at_end(before)
    start = before.size - marks_at_end(before)
    prove ends_in_digit((a + b)[..a.size + start]) == ends_in_digit(b[..start])
    prove (a + b)[a.size + start..] == b[start..]
  }
}

pub proof fn adding_no_digit(chars: [Char], added: [Char]) {
  require has_no_digit(added)
  claim all_in(chars + added) == all_in(chars)
}
