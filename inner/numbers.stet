// The numbers in a text, each with its points and its sign.
import ./characters { is_mark_at }
import ./forms { is_scattered_in }
import ./letters { chars_of }
import ./composition

pub fn find(text: Str) -> List<List<Char>> {
  claim result == numbers_in(text)

  chars = text.char_list()
  var found = List<List<Char>>()
  for at, c in chars {
    invariant found == all_in(chars[..at])

    if not letters.is_digit(c) { continue }
    start = start_of_marks(chars, at)
    if start > 0 and letters.is_digit(chars[start - 1]) {
      found[found.size - 1].extend(chars[start..at + 1])
    } else {
      found.push(chars[start..at + 1])
    }
  }

  found
}

// Where the marks before a digit begin.
fn start_of_marks(chars: [Char], at: Size) -> Int {
  proved require at < chars.size and letters.is_digit(chars[at])
  claim result == at - marks_at_end(chars[..at])

  if not is_mark_at(chars, at - 1) {
    at
  } else if not is_mark_at(chars, at - 2) {
    at - 1
  } else {
    at - 2
  }
}

// Whether a meaning has a piece's numbers, though it may put one hyphen or one point between two
// that the piece only separates, as "age 18-24" does for age_18_24.
pub fn are_kept(written: Str, words: Str) -> Bool {
  claim result == are_at_most_joined(written, words)

  wanted = outline(written)
  shown = outline(words)
  wanted.size == shown.size and every at in 0..wanted.size {
    match wanted[at] {
      '_' => shown[at] is '_' | ' ' | '-' | '.'
      ' ' => shown[at] is '_' | ' '
      else => shown[at] == wanted[at]
    }
  }
}

fn outline(text: Str) -> List<Char> {
  claim result == outline_of(chars_of(text))

  chars = text.char_list()
  var found = List<Char>(), is_only_separated = false
  for at, c in chars {
    invariant found == outline_of(chars[..at])

    // The code looks ahead to tell a trailing minus, and the spec only sees it one step later.
    invariant is_only_separated
      == (ends_in_separated_digit(chars[..at]) and not characters.is_trailing_minus(chars, at - 1))

    if letters.is_digit(c) {
      start = start_of_marks(chars, at)
      if not found.is_empty() and start > 0 and not letters.is_digit(chars[start - 1]) {
        found.push(if is_only_separated { '_' } else { ' ' })
      }

      found.extend(chars[start..at + 1])
      is_only_separated = true
    } else if characters.kind_at(chars, at) is some(:letters | :symbol) {
      is_only_separated = false
    }
  }

  found
}

pub spec fn numbers_in(text: Str) -> [[Char]] { all_in(chars_of(text)) }

// The numbers as NOTES.md defines them, apart from endings such as that of 1st.
pub spec fn all_in(chars: [Char]) -> [[Char]] {
  claim result.is_empty() == has_no_digit(chars)

  last = chars.last() else return []
  before = chars[..chars.size - 1]
  earlier = all_in(before)
  if not letters.is_digit(last) { return earlier }

  start = before.size - marks_at_end(before)
  if ends_in_digit(chars[..start]) {
    earlier[..earlier.size - 1] + [earlier[earlier.size - 1] + chars[start..]]
  } else {
    earlier + [chars[start..]]
  }
}

// A text's numbers in a row. Two have an underscore between them if the text has only separators
// there, and otherwise a space.
pub spec fn outline_of(chars: [Char]) -> [Char] {
  claim result.is_empty() == has_no_digit(chars)

  last = chars.last() else return []
  before = chars[..chars.size - 1]
  earlier = outline_of(before)
  if not letters.is_digit(last) { return earlier }

  start = before.size - marks_at_end(before)
  if earlier.is_empty() or ends_in_digit(chars[..start]) { return earlier + chars[start..] }
  divider = if ends_in_separated_digit(before) { '_' } else { ' ' }
  earlier + [divider] + chars[start..]
}

// Whether the shown numbers are the written ones, but for a hyphen or a point in place of the
// separators between two.
pub spec fn are_at_most_joined(written: Str, shown: Str) -> Bool {
  may_become(outline_of(chars_of(written)), outline_of(chars_of(shown)))
}

spec fn may_become(written: [Char], shown: [Char]) -> Bool {
  written.size == shown.size and every at, c in written {
    shown[at] == c
      or (is_divider(c) and is_divider(shown[at]))
      or (c == '_' and shown[at] is '-' | '.')
  }
}

spec fn is_divider(c: Char) -> Bool { c is '_' | ' ' }

// How many of a text's last characters would belong to a digit that came next.
spec fn marks_at_end(chars: [Char]) -> Int {
  end = chars.size
  if end >= 2
      and chars[end - 2] == '-'
      and chars[end - 1] == '.'
      and not ends_in_letter(chars[..end - 2]) {
    return 2
  }

  if end >= 1 and chars[end - 1] is '.' | '-' and not ends_in_letter(chars[..end - 1]) {
    1
  } else {
    0
  }
}

spec fn ends_in_digit(chars: [Char]) -> Bool { chars.last() is some(c) and letters.is_digit(c) }

// Whether there's a digit with only separators after it. The minus of 4-_ is a symbol.
spec fn ends_in_separated_digit(chars: [Char]) -> Bool {
  last = chars.last() else return false
  before = chars[..chars.size - 1]
  is_after_trailing_minus = before.last() == '-'
    and ends_in_digit(before[..before.size - 1])
    and (last == '_' or letters.is_space(last))
  letters.is_digit(last)
    or (composition.is_separator(last)
      and not is_after_trailing_minus
      and ends_in_separated_digit(before))
}

spec fn ends_in_letter(chars: [Char]) -> Bool { chars.last() is some(c) and letters.is_letter(c) }

pub spec fn has_no_digit(chars: [Char]) -> Bool {
  every c in chars { not letters.is_digit(c) }
}

// Whether a text that starts with some character can be put after another, and leave the numbers of
// both as they were. It can't if that would join two numbers, or give one a mark or take it away.
pub spec fn can_follow(before: [Char], first: Char) -> Bool {
  if letters.is_digit(first) {
    return not ends_in_digit(before) and marks_at_end(before) == 0
  }

  if first is '.' | '-' {
    return not ends_in_digit(before) and marks_at_end(before + [first]) == 1
  }

  true
}

pub proof fn joining_keeps_numbers(a: [Char], b: [Char]) {
  require b.is_empty() or can_follow(a, b[0])
  decreases b.size
  claim all_in(a + b) == all_in(a) + all_in(b)

  if b.is_empty() { return }
  before = b[..b.size - 1]
  joining_keeps_numbers(a, before)
  prove (a + b)[..(a + b).size - 1] == a + before
  if letters.is_digit(b[b.size - 1]) {
    prove marks_at_end(a + before) == marks_at_end(before)
    start = before.size - marks_at_end(before)
    prove ends_in_digit((a + b)[..a.size + start]) == ends_in_digit(b[..start])
    prove (a + b)[a.size + start..] == b[start..]
  }
}

pub proof fn adding_no_digit(chars: [Char], added: [Char]) {
  require has_no_digit(added)
  claim all_in(chars + added) == all_in(chars)
}

// Every digit, point and sign of some numbers.
pub spec fn run_together(found: [[Char]]) -> [Char] { found.flat_map(number => number) }

pub proof fn joining_loses_nothing(written: Str, shown: Str) {
  require are_at_most_joined(written, shown)
  claim is_scattered_in(run_together(numbers_in(written)), run_together(numbers_in(shown)))

  // Each outline is its text's numbers and some dividers, and only a divider can have changed.
  outline_has_the_numbers(chars_of(written))
  outline_has_the_numbers(chars_of(shown))
  becoming_loses_nothing(outline_of(chars_of(written)), outline_of(chars_of(shown)))
}

spec fn undivided(chars: [Char]) -> [Char] { chars.filter(c => not is_divider(c)) }

proof fn outline_has_the_numbers(chars: [Char]) {
  decreases chars.size
  claim undivided(outline_of(chars)) == run_together(all_in(chars))

  if not chars.is_empty() { outline_has_the_numbers(chars[..chars.size - 1]) }
}

proof fn becoming_loses_nothing(written: [Char], shown: [Char]) {
  require may_become(written, shown)
  decreases written.size
  claim is_scattered_in(undivided(written), undivided(shown))

  if not written.is_empty() {
    becoming_loses_nothing(written[..written.size - 1], shown[..shown.size - 1])
  }
}
