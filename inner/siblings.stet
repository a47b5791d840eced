// The words that the names themselves spell out.
import ./cuts { Cuts }
import ./definitions { Definitions }
import ./english
import ./forms
import ./glossary { Glossary }
import ./letters
import ./lexicon { Lexicon }
import ./passages { Passage }
import ./reading

// Most pieces shorter than this are abbreviations, so one has to be known from elsewhere.
const shortest_new_word = 5

// The longest word that's looked for inside a piece, which keeps a huge piece from being slow.
const longest_part = 24

// Which of the names' pieces count as words: just those that are known from elsewhere, or also
// those that look like words.
pub type Trust = known_words | new_words

// Each name's pieces, words or not, apart from its numbers and symbols.
pub fn as_passages(names: [Text], glossary: Glossary, cuts: Cuts) -> List<Passage> {
  names.map(name => Passage {
    origin: :name(reading.cited(name)),
    words: cuts.split(name, glossary)
      .filter(token => token.kind is :letters)
      .map(token => letters.fold(token.written)),
  })
}

// Returns the runs of whole words among the pieces. The other passages help to tell which those
// are.
pub fn words_in(
  all: [Passage],
  glossary: Glossary,
  defined: Definitions,
  others: [Passage],
  trust: Trust,
) -> List<Passage> {
  plausible = passages.without(
    all,
    word => not could_be_word(word) or passages.is_abbreviation(word, glossary, defined),
  )
  draft = Lexicon.of(others + plausible)
  if trust is :known_words {
    return passages.without(plausible, word => not draft.is_whole_word(word))
  }

  pieces = Set.of(all.flat_map(passage => passage.words))
  var verdicts = Map<Text, Bool>()
  passages.without(
    plausible,
    word => not verdicts.get_or_insert_by(word, () => is_word(word, draft, pieces, glossary)),
  )
}

fn could_be_word(piece: Str) -> Bool {
  piece.char_list().all(c => letters.is_letter(c)) and not english.is_function_word(piece)
}

// A piece that's clipped from a longer word, as descr is, mustn't be offered as what dsc means.
// Nor must custaddr be offered as what cust means.
fn is_word(piece: Str, draft: Lexicon, pieces: Set<Text>, glossary: Glossary) -> Bool {
  if draft.is_whole_word(piece) { return true }
  chars = piece.char_list()
  chars.size >= shortest_new_word
    and forms.keeps_a_vowel(chars)
    and draft.longer_words(piece).is_empty()
    and not is_run_together(chars, (part, is_last) => {
      pieces.has(part)
        or draft.is_whole_word(part)
        or glossary.has(part)
        or (is_last and is_clipped(part, piece, draft))
    })
}

// Whether the letters make two or more parts. Only the last may have just two letters, as in
// custid.
fn is_run_together(chars: [Char], is_part: fn(Str, Bool) -> Bool) -> Bool {
  var ends = Set.of([0])
  for start in 0..chars.size {
    if not ends.has(start) { continue }
    var part = ""
    for at, c in chars[start..].first_items(longest_part) {
      part.push_char(c)
      count = at + 1
      is_last = start + count == chars.size
      is_long_enough = if is_last { start > 0 and count >= 2 } else { count >= 3 }
      if is_long_enough and not english.is_function_word(part) and is_part(part, is_last) {
        ends.add(start + count)
      }
    }
  }

  ends.has(chars.size)
}

// Whether the end of a piece abbreviates some other word. An ending such as "er" fits many by
// chance, so one with a vowel has to be a word's first three letters, or more.
fn is_clipped(ending: Str, piece: Str, draft: Lexicon) -> Bool {
  chars = ending.char_list()
  has_vowel = chars.any(c => forms.is_vowel(c) or c == 'y')
  draft.longer_words(ending).any(fit => {
    fit.words[0] != piece and (not has_vowel or (fit.form is :prefix and chars.size >= 3))
  })
}
