// What the caller gets back, and how its text is put together.
import unicode
import ./capitals
import ./choice
import ./forms
import ./glossary { Glossary }
import ./letters { chars_of }
import ./numbers { numbers_in }
import ./composition
import ./reading { CitedName, Reading }
import ./split { Token }

pub type Outcome =
  | chosen(Reading)
  // A number or a symbol.
  | verbatim
  // It has readings, but none is a clear winner.
  | unclear
  // Nothing fits it.
  | unknown

pub type Piece {
  // The piece as it is in the name, and as it is in the label.
  pub readonly written: Text,
  pub readonly text: Text,
  pub readonly outcome: Outcome,
  // The readings that weren't chosen, from the best down.
  pub readonly alternatives: List<Reading>,
  // If it came from a cut, which is a guess, the letters that ran together. There may be more than
  // one run of them if an entry spans several.
  pub readonly cut_from: List<Text>,
  // If it stayed whole because several ways to cut it were left, the parts of each, in alphabetical
  // order.
  pub readonly ways: List<List<Text>>,
  is_after_gap: Bool,
  is_after_inner_hyphen: Bool,
  is_bare_symbol: Bool,
}
  claim if @outcome is :chosen(winner) {
    @text == winner.words
      or @text == "{winner.words} ({@written})"
      // Keeping a whole word's capitals changes nothing but its case.
      or (winner.form is :whole_word and letters.fold(@text) == winner.words)
  } else {
    @text == @written
  }
  claim if @is_bare_symbol { split.is_symbol(@text) }
  // The text has the piece's numbers, and only a meaning from the glossary can put others first,
  // or join two that the piece separates.
  claim numbers_in(@text) == numbers_in(@written)
    or (@outcome is :chosen(winner)
      and winner.form is :glossary
      and (numbers_in(@text) == numbers_in(winner.words) + numbers_in(@written)
        or (@text == winner.words and numbers.are_at_most_joined(@written, @text))))
  // No alternative that's listed comes close to a reading that was chosen.
  claim if @outcome is :chosen(winner) {
    every other in @alternatives { choice.is_well_ahead(winner, other) }
  }

pub Piece is Equal

internal fn Piece.decide(
  token: Token,
  take readings: List<Reading>,
  ways: [List<Text>],
  max_alternatives: Size,
) -> Piece {
  claim result.written == token.written and is_decided_from(result, old readings, max_alternatives)
  claim result.cut_from == token.cut_from

  var others = readings
  outcome: Outcome = if choice.winner(others) is some(at) {
    :chosen(others.remove(at))
  } else if not others.is_empty() {
    :unclear
  } else if token.kind is :letters {
    :unknown
  } else {
    :verbatim
  }

  Piece {
    written: token.written,
    text: if outcome is :chosen(winner) {
      capitals.kept(token, winner) else keeping_numbers(token.written, winner.words)
    } else {
      token.written
    },
    alternatives: choice.best(others, max_alternatives),
    cut_from: token.cut_from,
    ways: ways.first_items(max_alternatives),
    is_after_gap: not token.gap.is_empty(),
    is_after_inner_hyphen: token.is_after_inner_hyphen,
    is_bare_symbol: token.kind is :symbol and outcome is not :chosen(_),
    outcome,
  }
}

// If a meaning changes the piece's numbers, as "first quarter" does for q1, the label shows both.
fn keeping_numbers(written: Str, words: Str) -> Text {
  claim result == words or result == "{words} ({written})"
  claim numbers_in(result) == numbers_in(written)
    or numbers_in(result) == numbers_in(words) + numbers_in(written)
    or (result == words and numbers.are_at_most_joined(written, words))

  if numbers.find(written).is_empty()
      or (numbers.are_kept(written, words) and keeps_endings(written, words)) {
    words
  } else {
    with_aside(words, written)
  }
}

// A meaning may write the 1 of q1 as "1st", but it can't write 1st as "1".
fn keeps_endings(written: Str, words: Str) -> Bool {
  kept = split.ordinals(words)
  split.ordinals(written).all(ordinal => kept.has(ordinal))
}

internal fn with_aside(text: Str, aside: Str) -> Text {
  claim numbers_in(result) == numbers_in(text) + numbers_in(aside)

  proof numbers.joining_keeps_numbers(chars_of(text) + [' ', '('], chars_of(aside))
  "{text} ({aside})"
}

// The number at the end of a label whose heading was shared, and the name that kept that heading.
pub data Numbering { number: Int, first_name: CitedName }

pub data Label { name: Text, text: Text, pieces: List<Piece>, numbering: Numbering? = none }

internal fn Label.of(name: Str, take pieces: List<Piece>) -> Label {
  claim result.name == name and identical(result.pieces, old pieces)
  claim shows_every_piece(result)

  // A name such as "_" has no pieces, and a blank heading would hide its column.
  Label { name, text: if pieces.is_empty() { name } else { joined(pieces) }, pieces }
}

fn joined(pieces: [Piece]) -> Text {
  claim result == spaced(pieces) and composition.is_made_of(result, pieces.map(piece => piece.text))

  var text = ""
  for at, piece in pieces {
    spec shown = pieces[..at].map(one => one.text)

    invariant text == spaced(pieces[..at]) and composition.are_made_of(chars_of(text), shown)
    invariant if at > 0 and not pieces[at - 1].text.is_empty() {
      chars_of(text).last() == chars_of(pieces[at - 1].text).last()
    }

    if at > 0 {
      gap = joint(pieces[at - 1], piece)
      proof composition.adding_separators(chars_of(text), shown, chars_of(gap))
      spec before = chars_of(text)
      text.add(gap)
      proof joint_keeps_numbers(before, pieces[at - 1], piece)
    }

    proof composition.adding_a_text(chars_of(text), shown, piece.text)
    text.add(piece.text)
  }

  text
}

// What goes between two pieces. A symbol stays against whatever it touched in the name, as in
// "amount(usd)". A trailing minus only touches the piece before it, and a closing bracket.
fn joint(previous: Piece, piece: Piece) -> Str {
  if piece.is_after_inner_hyphen {
    return if would_join_number(previous, piece) { "- " } else { "-" }
  }

  has_symbol = piece.is_bare_symbol or (previous.is_bare_symbol and previous.text != "-")
  if has_symbol and not piece.is_after_gap { "" } else { " " }
}

// Whether a hyphen between two pieces would be read as part of a number. In the name it follows a
// letter, but a meaning may end otherwise, and "tier 2-1" or "time (s)-1" would change the 1.
fn would_join_number(previous: Piece, piece: Piece) -> Bool {
  not (previous.text.char_list().last() is some(last) and letters.is_letter(last))
    and piece.text.char_list().first() is some(first)
    and (letters.is_digit(first) or first == '.')
}

proof fn joint_keeps_numbers(before: [Char], previous: Piece, piece: Piece) {
  spec next = chars_of(piece.text)

  require previous.text.is_empty() or before.last() == chars_of(previous.text).last()

  claim numbers.has_no_digit(next)
    or numbers.can_follow(before + chars_of(joint(previous, piece)), next[0])
}

// The text with a capital at the start, unless its first word has capitals already, as "pH" does.
pub fn Label.heading(self) -> Text {
  start = @pieces.first()?.text else @text
  if start.cut(' ').0.char_list().any(c => unicode.is_upper(c)) { return @text }
  var rest: Str = @text
  first = rest.next_char() else return ""
  if unicode.is_lower(first) { "{unicode.title_char(first)}{rest}" } else { @text }
}

// Whether every piece is accounted for, so that none was left as written for want of a winner.
pub fn Label.is_complete(self) -> Bool {
  @pieces.all(piece => piece.outcome is :chosen(_) | :verbatim)
}

// The label and the evidence for it, on several lines, for a person to read.
pub fn Label.explain(self) -> Text {
  var lines: List<Text> = ["{@name}: {@text}"]
  if @numbering is some(added) {
    lines.push("  ({added.number}) was added, since {added.first_name} kept the plain heading")
  }

  for piece in @pieces {
    if not piece.cut_from.is_empty() {
      lines.push("  {piece.written} was cut from {piece.cut_from.join(" and ")}")
    }

    match piece.outcome {
      :chosen(winner) => lines.push("  {piece.written} = {winner}")
      :verbatim => continue
      :unclear => lines.push("  {piece.written} has no clear winner")
      :unknown => lines.push("  {piece.written} fits nothing")
    }

    for other in piece.alternatives { lines.push("    or {other}") }
    for way in piece.ways {
      lines.push("  {piece.written} could be cut as {way.join(" + ")}")
    }
  }

  lines.join("\n")
}

// Whether the pieces, as they're written, are the whole name and have just its numbers.
pub spec fn has_whole_name(found: Label) -> Bool {
  composition.is_made_of(found.name, found.pieces.map(piece => piece.written))
}

// Whether the label's text is its pieces' texts, and has just their numbers.
pub spec fn shows_every_piece(found: Label) -> Bool {
  if found.numbering is not none { return false }
  if found.pieces.is_empty() { return found.text == found.name }
  found.text == spaced(found.pieces)
    and composition.is_made_of(found.text, found.pieces.map(piece => piece.text))
}

spec fn spaced(pieces: [Piece]) -> [u8] {
  last = pieces.last() else return []
  before = pieces[..pieces.size - 1]
  previous = before.last() else return last.text.bytes
  if last.is_after_inner_hyphen {
    hyphen: [u8] = if would_join_number(previous, last) { ['-', ' '] } else { ['-'] }
    return spaced(before) + hyphen + last.text.bytes
  }

  touches = not last.is_after_gap
    and ((previous.is_bare_symbol and previous.text != "-") or last.is_bare_symbol)
  if touches { spaced(before) + last.text.bytes } else { spaced(before) + [' '] + last.text.bytes }
}

// What the caller is promised of a piece.
pub spec fn is_faithful(piece: Piece, glossary: Glossary) -> Bool {
  if letters.fold(piece.written) returns key {
    if glossary.meanings(piece.written) returns meanings { is_faithful_to(piece, key, meanings) }
  }
}

pub spec fn is_faithful_to(piece: Piece, key: Str, meanings: [Text]) -> Bool {
  :chosen(winner) = piece.outcome else return piece.text == piece.written and meanings.size != 1
  if meanings.is_empty() {
    winner.form is not :glossary
      and forms.is_scattered_in(letters.to_match(key), letters.to_match(winner.words))
  } else {
    winner.form is :glossary and meanings.has(winner.words)
  }
}

// Deciding among the readings of a piece keeps the promises about it.
pub proof fn deciding_is_faithful(
  piece: Piece,
  readings: [Reading],
  max_alternatives: Size,
  key: Str,
  meanings: [Text],
) {
  require reading.are_for(readings, key, meanings),
    is_decided_from(piece, readings, max_alternatives)
  claim is_faithful_to(piece, key, meanings)
}

// A reading is chosen exactly when it's the clear winner, and the best of the rest are listed.
pub spec fn is_decided_from(piece: Piece, readings: [Reading], max_alternatives: Size) -> Bool {
  if piece.outcome is :chosen(winner) {
    any at, one in readings {
      identical(one, winner)
        and choice.is_clear_winner(readings, at)
        and choice.are_best_of(piece.alternatives, readings.without(at), max_alternatives)
    }
  } else {
    (every at in 0..readings.size { not choice.is_clear_winner(readings, at) })
      and (piece.outcome is :unclear) == (readings.size > 0)
      and choice.are_best_of(piece.alternatives, readings, max_alternatives)
  }
}
