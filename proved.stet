// Laws that take more than one call to state. This file is only here for its proofs.
import ./inner/context { Context }
import ./inner/cutting
import ./inner/forms { is_scattered_in }
import ./inner/glossary as glossaries { counts, covers, tidied }
import ./inner/label
import ./inner/labeling
import ./inner/letters
import ./inner/numbering { have_same_heading }
import ./inner/numbers { numbers_in, run_together }
import ./spellout { Glossary, Label, Piece }

// A name gets the same label, evidence included, from any two lists that have the same names.
pub proof fn order_is_ignored(
  a: [Text],
  b: [Text],
  glossary: Glossary,
  prose: Str,
  max_alternatives: Size,
  cut_apart: Bool,
  number_shared: Bool,
  i: Size,
  j: Size,
) {
  require every name in a { b.has(name) }, every name in b { a.has(name) }
  require i < a.size, j < b.size, a[i] == b[j]

  claim if spellout.expand(
    a, glossary, prose, max_alternatives, cut_apart, number_shared,
  ) returns first {
    if spellout.expand(
      b, glossary, prose, max_alternatives, cut_apart, number_shared,
    ) returns second {
      identical(first[i], second[j])
    }
  }

  same_members_sorted(labeling.in_order(a), labeling.in_order(b), (x, y) => x < y)
}

// The pairs that the caller gave decide every piece that they cover.
pub proof fn glossary_is_followed(
  pairs: [(Text, Text)],
  names: [Text],
  prose: Str,
  max_alternatives: Size,
  cut_apart: Bool,
  number_shared: Bool,
) {
  claim if Glossary.of(pairs) returns glossary
      and spellout.expand(
        names, glossary, prose, max_alternatives, cut_apart, number_shared,
      ) returns labels {
    every found in labels {
      every piece in found.pieces {
        if letters.fold(piece.written) returns _ and glossary.meanings(piece.written) returns _ {
          follows(piece, pairs)
        }
      }
    }
  }
}

spec fn follows(piece: Piece, pairs: [(Text, Text)]) -> Bool {
  match piece.outcome {
    // A meaning is one that the caller gave for this piece, and never for other numbers.
    :chosen(winner) if winner.form is :glossary => any (abbreviation, meaning) in pairs {
      counts(abbreviation, piece.written, pairs)
        and winner.words == tidied(meaning)
        and numbers_in(abbreviation) == numbers_in(piece.written)
    }
    // Nothing else is chosen if the caller gave any.
    :chosen(_) => every (abbreviation, _) in pairs { not covers(abbreviation, piece.written) }
    // A meaning is only passed over if the caller gave another that counts too.
    else => every (abbreviation, meaning) in pairs {
      if counts(abbreviation, piece.written, pairs) {
        any (rival, other) in pairs {
          counts(rival, piece.written, pairs) and tidied(other) != tidied(meaning)
        }
      }
    }
  }
}

proof fn piece_follows(piece: Piece, glossary: Glossary, pairs: [(Text, Text)]) {
  require glossary.holds(pairs), label.is_faithful(piece, glossary)
  require letters.fold(piece.written) returns _, glossary.meanings(piece.written) returns _

  about follows(piece, pairs), glossary.holds(pairs)
  claim follows(piece, pairs)

  glossaries.lookup_follows_the_pairs(glossary, pairs, piece.written)
  meanings = glossary.meanings(piece.written)

  // A piece that has meanings but no winner has two that differ.
  prove if piece.outcome is not :chosen(_) and not meanings.is_empty() {
    meanings.size >= 2 and meanings[0] != meanings[1]
  }
}

// Nothing is cut unless the caller asks, and never a whole word or a piece that an entry covers.
pub proof fn spared_pieces_are_not_cut(
  names: [Text],
  glossary: Glossary,
  prose: Str,
  max_alternatives: Size,
  cut_apart: Bool,
  number_shared: Bool,
) {
  claim if spellout.expand(
    names, glossary, prose, max_alternatives, cut_apart, number_shared,
  ) returns labels
      and Context.before_cutting(labeling.in_order(names), glossary, prose) returns context {
    every found in labels { cutting.only_cuts_open_pieces(found, context, cut_apart) }
  }
}

// With numbering, no two different names get the same heading, ignoring case.
pub proof fn headings_are_different(
  names: [Text],
  glossary: Glossary,
  prose: Str,
  max_alternatives: Size,
  cut_apart: Bool,
  i: Size,
  j: Size,
) {
  require i < names.size, j < names.size, names[i] != names[j]

  claim if spellout.expand(
    names, glossary, prose, max_alternatives, cut_apart, true,
  ) returns labels {
    not have_same_heading(labels[i], labels[j])
  }
}

// Asking for numbering changes nothing in a label, apart from a number at its end.
pub proof fn numbering_only_adds_a_number(
  names: [Text],
  glossary: Glossary,
  prose: Str,
  max_alternatives: Size,
  cut_apart: Bool,
  at: Size,
) {
  require at < names.size

  claim if spellout.expand(names, glossary, prose, max_alternatives, cut_apart, false) returns plain
      and spellout.expand(
        names, glossary, prose, max_alternatives, cut_apart, true,
      ) returns labels {
    numbering.is_at_most_numbered(labels[at], plain[at])
  }
}

// A label is numbered exactly when a name that sorts before it has the same plain heading. The
// plain labels are those that `expand` claims to return without numbering.
pub proof fn only_shared_headings_are_numbered(
  names: [Text],
  glossary: Glossary,
  prose: Str,
  max_alternatives: Size,
  cut_apart: Bool,
  at: Size,
) {
  spec sorted = labeling.in_order(names)
  spec cuts = cutting.find_if(cut_apart, sorted, glossary, prose, max_alternatives)
  spec plain = labeling.label_all(sorted, glossary, prose, cuts, max_alternatives)

  require at < names.size

  claim if spellout.expand(
    names, glossary, prose, max_alternatives, cut_apart, true,
  ) returns labels {
    (labels[at].numbering is not none) == numbering.repeats_a_heading(names[at], sorted, plain)
  }
}

// A label has every number of its name, in order, though a meaning from the glossary may join two.
// It has no others, unless such a meaning has one. No digit, point or sign is ever lost.
// By numbering_only_adds_a_number, a numbered label has the plain one's numbers, and then its own.
pub proof fn numbers_are_kept(
  names: [Text],
  glossary: Glossary,
  prose: Str,
  max_alternatives: Size,
  cut_apart: Bool,
  number_shared: Bool,
) {
  claim if spellout.expand(
    names, glossary, prose, max_alternatives, cut_apart, number_shared,
  ) returns labels {
    every found in labels {
      if found.numbering is none { has_its_numbers(found) }
    }
  }
}

spec fn has_its_numbers(found: Label) -> Bool {
  keeps_numbers(numbers_in(found.name), numbers_in(found.text), found.pieces)
}

spec fn keeps_numbers(written: [[Char]], shown: [[Char]], pieces: [Piece]) -> Bool {
  opaque
  written == pieces.flat_map(piece => numbers_in(piece.written))
    and is_scattered_in(pieces.flat_map(piece => numbers_owed(piece)), shown)
    and is_scattered_in(run_together(written), run_together(shown))
    and (shown == written or any piece in pieces {
      piece.outcome is :chosen(winner)
        and winner.form is :glossary
        and not numbers_in(winner.words).is_empty()
    })
}

// A piece's numbers, with any joins that its meaning has made.
spec fn numbers_owed(piece: Piece) -> [[Char]] {
  is_joined = piece.outcome is :chosen(winner)
    and winner.form is :glossary
    and numbers.are_at_most_joined(piece.written, piece.text)
  numbers_in(if is_joined { piece.text } else { piece.written })
}

proof fn label_keeps_numbers(found: Label) {
  require label.has_whole_name(found), label.shows_every_piece(found)

  about has_its_numbers(found)
  claim has_its_numbers(found)

  pieces_keep_numbers(found.pieces)
}

proof fn pieces_keep_numbers(pieces: [Piece]) {
  claim keeps_numbers(
    pieces.map(piece => piece.written).flat_map(part => numbers_in(part)),
    pieces.map(piece => piece.text).flat_map(part => numbers_in(part)),
    pieces,
  )

  if pieces.last() is some(last) {
    before = pieces[..pieces.size - 1]
    written = before.map(piece => piece.written).flat_map(part => numbers_in(part))
    shown = before.map(piece => piece.text).flat_map(part => numbers_in(part))
    pieces_keep_numbers(before)
    piece_keeps_numbers(last)
    scattered_after(
      before.flat_map(piece => numbers_owed(piece)),
      shown,
      numbers_owed(last),
      numbers_in(last.text),
    )
    scattered_after(
      run_together(written),
      run_together(shown),
      run_together(numbers_in(last.written)),
      run_together(numbers_in(last.text)),
    )
  }
}

proof fn piece_keeps_numbers(piece: Piece) {
  spec written = numbers_in(piece.written)
  spec shown = numbers_in(piece.text)

  claim is_scattered_in(numbers_owed(piece), shown)
  claim is_scattered_in(run_together(written), run_together(shown))

  scattered_at_end([], shown)
  scattered_at_end([], run_together(shown))
  if piece.outcome is :chosen(winner) {
    scattered_at_end(numbers_in(winner.words), written)
    scattered_at_end(run_together(numbers_in(winner.words)), run_together(written))
    if numbers.are_at_most_joined(piece.written, piece.text) {
      numbers.joining_loses_nothing(piece.written, piece.text)
    }
  }
}

proof fn scattered_at_end<T: Equal + Exact>(extra: [T], wanted: [T]) {
  decreases wanted.size
  claim is_scattered_in(wanted, extra + wanted)

  if not wanted.is_empty() { scattered_at_end(extra, wanted[..wanted.size - 1]) }
}

proof fn scattered_after<T: Equal + Exact>(wanted: [T], all: [T], more_wanted: [T], more: [T]) {
  require is_scattered_in(wanted, all), is_scattered_in(more_wanted, more)
  decreases more.size
  claim is_scattered_in(wanted + more_wanted, all + more)

  if more.is_empty() { return }
  rest = more[..more.size - 1]
  if is_scattered_in(more_wanted, rest) {
    scattered_after(wanted, all, more_wanted, rest)
  } else {
    scattered_after(wanted, all, more_wanted[..more_wanted.size - 1], rest)
  }
}
