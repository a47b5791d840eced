// Splits a name into tokens: runs of letters, numbers and single symbols.
import ./characters { Kind, is_in_number, is_symbol_char, kind_at }
import ./letters { chars_of }
import ./numbers
import ./composition

pub type Token {
  // The separators that come before the token, if there are any.
  pub readonly gap: Text,
  pub readonly written: Text,
  pub readonly kind: Kind,
  // Whether the gap is an inner hyphen, which the label shows, as in price_t-1. It's still a gap,
  // so that an entry for icd10 covers the start of icd-10_code.
  pub readonly is_after_inner_hyphen: Bool,
  // Whether there's a small letter anywhere in its name, for its capitals to stand out against.
  pub readonly name_has_small_letter: Bool,
  // The letters that ran together, for each cut that gave this token some of its own.
  pub readonly cut_from: List<Text> = [],
}
  claim composition.are_separators(chars_of(@gap)) and not @written.is_empty()
  claim if @kind is :symbol { is_symbol(@written) }

pub fn Token.is_trailing_minus(self) -> Bool { @kind is :symbol and @written == "-" }

pub fn tokens(name: Str) -> List<Token> {
  claim is_split_into(name, result) and every token in result { token.cut_from.is_empty() }

  chars = name.char_list()
  cased = characters.cased(name)
  allows_inner_hyphens = characters.allows_inner_hyphens(chars)
  name_has_small_letter = cased.any(letters.is_small)
  var found = List<Token>(), gap = ""
  for at, c in chars {
    // Nothing has been lost so far.
    invariant spelled(found) + chars_of(gap) == chars[..at]
      and composition.are_separators(chars_of(gap))

    invariant every token in found { token.cut_from.is_empty() }

    // No number has been split, and one that has been started is still open.
    invariant splits_no_number(found)
    invariant if at > 0 and is_in_number(chars, at - 1) {
      gap.is_empty() and found.last() is some(last) and last.kind is :number
    }

    spec before = found
    kind = kind_at(chars, at) else {
      gap.push_char(c)
      continue
    }

    if gap.is_empty() and not found.is_empty() {
      edit last = found[found.size - 1]
      if last.kind == kind and characters.is_continued(c, cased, at, kind) {
        last.written.push_char(c)
        proof lengthening(before, found, [c])
        continue
      }
    }

    // A token never starts in the middle of a number.
    prove kind is :symbol or numbers.can_follow(chars[..at], c)
    is_after_inner_hyphen =
      allows_inner_hyphens and characters.is_after_inner_hyphen(chars, at, kind)
    found.push(Token {
      gap: replace(edit gap, ""),
      written: "{c}",
      kind,
      is_after_inner_hyphen,
      name_has_small_letter,
    })

    proof pushing(before, found)
  }

  join_ordinals(found)
}

// Divides each token's letters at the offsets that are given for it.
pub fn divide(whole: [Token], breaks: [List<Size>]) -> List<Token> {
  require breaks.size == whole.size
  proved require splits_no_number(whole)
  claim spelled(result) == spelled(whole) and splits_no_number(result)
  claim every source: Text {
    if has_source(result, source) {
      has_source(whole, source)
        or any at, token in whole { token.written == source and not breaks[at].is_empty() }
    }
  }

  var found = List<Token>()
  for at, token in whole {
    invariant spelled(found) == spelled(whole[..at]) and splits_no_number(found)

    if breaks[at].is_empty() {
      found.push(token)
    } else {
      push_parts(edit found, token, breaks[at])
    }
  }

  found
}

fn push_parts(edit found: List<Token>, token: Token, breaks: [Size]) {
  require token.kind is :letters
  proved require splits_no_number(found) and token.can_follow(spelled(found))
  claim spelled(found) == spelled(old found) + spelled([token]) and splits_no_number(found)
  claim every source: Text {
    if has_source(found, source) { has_source(old found, source) or source == token.written }
  }

  chars = token.written.char_list()
  cut_from: List<Text> = [token.written]
  var offset = 0
  for at, c in chars {
    invariant splits_no_number(found)
    invariant if at == 0 {
      identical(found, old found)
    } else {
      spelled(found) == spelled(old found) + chars_of(token.gap) + chars[..at]
        and found.last() is some(last)
        and last.kind is :letters
    }

    spec before = found
    if at == 0 {
      found.push(Token { ..token, written: "{c}", cut_from })
      proof pushing(before, found)
    } else if breaks.has(offset) and kind_at(chars, at) == :letters {
      found.push(Token { ..token, gap: "", written: "{c}", is_after_inner_hyphen: false, cut_from })
      proof pushing(before, found)
    } else {
      found[found.size - 1].written.push_char(c)
      proof lengthening(before, found, [c])
    }

    offset += c.utf8_size()
  }
}

// Makes one number of 1st, so that its ending isn't taken for "street".
pub fn join_ordinals(take found: List<Token>) -> List<Token> {
  proved require splits_no_number(found)
  claim spelled(result) == spelled(old found) and splits_no_number(result)
  claim adds_no_source(result, old found)

  var joined = List<Token>()
  for at, token in take found {
    invariant spelled(joined) == spelled((old found)[..at]) and splits_no_number(joined)

    spec before = joined
    if joined.last() is some(last) and is_ordinal(last, token) {
      joined[joined.size - 1].written.add(token.written)
      joined[joined.size - 1].cut_from.extend(token.cut_from)
      proof lengthening(before, joined, chars_of((old found)[at].written))
    } else {
      joined.push(token)
      proof pushing(before, joined)
    }
  }

  joined
}

// For each number that has an ending, as 1st does, how many of the text's digits come before that.
pub fn ordinals(text: Str) -> List<Int> {
  var found = List<Int>(), digits = 0
  for token in tokens(text) {
    if token.kind is not :number { continue }
    digits += token.written.char_list().count(c => letters.is_digit(c))
    if token.written.bytes.any(byte => byte.is_letter()) { found.push(digits) }
  }

  found
}

fn is_ordinal(number: Token, ending: Token) -> Bool {
  number.kind is :number
    and ending.gap.is_empty()
    and ending.written.equals_no_case_ascii(ordinal_ending(number.written) else return false)
}

fn ordinal_ending(number: Str) -> Str? {
  match number.bytes.last_items(2) {
    ['1', '0'..='9'] => "th"
    [.., '1'] => "st"
    [.., '2'] => "nd"
    [.., '3'] => "rd"
    [.., '0'..='9'] => "th"
    else => none
  }
}

// Several tokens together count as letters, since they stand for words.
pub fn rejoin(run: [Token]) -> Token {
  require not run.is_empty()
  claim result.gap == run[0].gap and result.first() == run[0].first()
  claim if run.size == 1 { identical(result, run[0]) }
  claim spelled([result]) == spelled(run) and adds_no_source([result], run)

  var whole = copy run[0]
  for at in 1..run.size {
    invariant whole.gap == run[0].gap and whole.first() == run[0].first()
    invariant spelled([whole]) == spelled(run[..at]) and adds_no_source([whole], run)

    whole.written.add(run[at].gap)
    whole.written.add(run[at].written)
    whole.kind = :letters
    for source in run[at].cut_from { whole.cut_from.push_unique(source) }
  }

  whole
}

// Whether the tokens and their gaps spell the name, but for separators at its end, and keep each of
// its numbers whole.
pub spec fn is_split_into(name: Str, found: [Token]) -> Bool {
  spelled(found).is_prefix_of(chars_of(name))
    and composition.are_separators(chars_of(name)[spelled(found).size..])
    and splits_no_number(found)
}

// The tokens' characters, with their gaps.
pub spec fn spelled(found: [Token]) -> [Char] {
  found.flat_map(token => chars_of(token.gap) + chars_of(token.written))
}

// Whether some token says that it was cut from these letters.
pub spec fn has_source(found: [Token], source: Text) -> Bool {
  any token in found { token.cut_from.has(source) }
}

pub spec fn adds_no_source(after: [Token], before: [Token]) -> Bool {
  every token in after {
    every source in token.cut_from { has_source(before, source) }
  }
}

pub spec fn splits_no_number(found: [Token]) -> Bool {
  every at, token in found { token.can_follow(spelled(found[..at])) }
}

pub spec fn Token.can_follow(self, before: [Char]) -> Bool {
  opaque
  @is_trailing_minus() or numbers.can_follow(before + chars_of(@gap), @first())
}

pub spec fn Token.first(self) -> Char { chars_of(@written)[0] }

pub spec fn is_symbol(text: Str) -> Bool {
  chars_of(text).size == 1 and is_symbol_char(chars_of(text)[0])
}

// Adding a token where it splits no number.
pub proof fn pushing(before: [Token], after: [Token]) {
  require after.size == before.size + 1, identical(after[..before.size], before)
  require splits_no_number(before), after[before.size].can_follow(spelled(before))
  claim splits_no_number(after)
    and spelled(after) == spelled(before) + spelled([after[before.size]])
}

// Adding characters to the last token, which splits nothing.
proof fn lengthening(before: [Token], after: [Token], added: [Char]) {
  spec last = before.size - 1

  require after.size == before.size > 0, identical(after[..last], before[..last])
  require before[last].kind is not :symbol,
    after[last].gap == before[last].gap,
    chars_of(after[last].written) == chars_of(before[last].written) + added
  require splits_no_number(before)

  claim splits_no_number(after) and spelled(after) == spelled(before) + added
}

pub proof fn splitting_loses_nothing(name: Str, found: [Token]) {
  require is_split_into(name, found)
  claim composition.is_made_of(name, found.map(token => token.written))

  spelling_loses_nothing(found)
  composition.adding_separators(
    spelled(found),
    found.map(token => token.written),
    chars_of(name)[spelled(found).size..],
  )
}

proof fn spelling_loses_nothing(found: [Token]) {
  require splits_no_number(found)
  claim composition.are_made_of(spelled(found), found.map(token => token.written))

  if found.last() is some(last) {
    before = found[..found.size - 1]
    texts = before.map(token => token.written)
    spelling_loses_nothing(before)
    composition.adding_separators(spelled(before), texts, chars_of(last.gap))
    composition.adding_a_text(spelled(before) + chars_of(last.gap), texts, last.written)
  }
}
