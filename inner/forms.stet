// The ways in which a piece can stand for words.
import unicode
import ./english
import ./letters { initial, to_match }

pub table Form   | description: Str {
  glossary       | "in the glossary"
  whole_word     | "a whole word"
  prefix         | "a prefix"
  without_vowels | "a word without its vowels"
  contraction    | "a word without its vowels and some other letters"
  initials       | "a set of initials"
}

pub fn Form.is_guess(self) -> Bool { self is not :glossary and self is not :whole_word }

// A word's letters, prepared once so that it's cheap to try against many others.
pub type Spelling { pub readonly letters: List<Char>, skeleton: List<Char> }

// The word has to be folded already.
pub fn Spelling.of(word: Str) -> Spelling {
  letters = to_match(word)
  var skeleton = List<Char>()
  for at, c in letters {
    if at == 0 or not (is_vowel(c) or c == 'y') { skeleton.push(c) }
  }

  // Abbreviations often write a doubled letter once, as msg does.
  skeleton.dedup()
  Spelling { letters, skeleton }
}

// Whether a piece is a longer word's first letter and some more of its letters, in order. A single
// letter abbreviates nothing, since it's as likely to be a name in itself, as in vitamin_d.
pub fn is_taken_from(piece: Spelling, word: Spelling) -> Bool {
  2 <= piece.letters.size < word.letters.size
    and piece.letters[0] == word.letters[0]
    and has_in_order(word.letters, piece.letters)
}

// How a piece abbreviates one longer word, if it does so in one of the usual forms.
pub fn shortening(piece: Spelling, word: Spelling) -> Form? {
  if not is_taken_from(piece, word) { return none }
  if word.letters[..piece.letters.size] == piece.letters { return :prefix }

  last = piece.letters.last()
  keeps_ending = last == word.letters.last() or last == word.skeleton.last()
  if keeps_a_vowel(piece.letters) {
    // Many whole words are scattered through longer ones, as "rent" is through "requirement", so
    // this has to be like dept: the start of the word, and then only its last letter.
    start = piece.letters[..piece.letters.size - 1]
    return if keeps_ending and word.letters[..start.size] == start { :contraction } else { none }
  }

  if piece.skeleton == word.skeleton { return :without_vowels }
  starts_skeleton = word.skeleton.first_items(piece.skeleton.size) == piece.skeleton
  if keeps_ending or starts_skeleton { :contraction } else { none }
}

// Each count of the first words that the piece is the initials of. A linking word may give a letter
// or not, as in "dob" and "db" for "date of birth", but can't begin or end the phrase.
pub fn initials_spans(piece: [Char], words: [Text]) -> List<Size> {
  var spans = List<Size>()
  if not could_start(piece, words) { return spans }

  // How many of the piece's letters the words so far can have given.
  var counts: List<Size> = [1]
  for at in 1..words.size {
    letter = initial(words[at])
    longer = counts.filter(count => piece[count] == letter).map(count => count + 1)
    if not english.is_linking(words[at]) {
      counts.clear()
      if longer.has(piece.size) { spans.push(at + 1) }
    }

    for count in longer {
      if count < piece.size { counts.push_unique(count) }
    }

    if counts.is_empty() { break }
  }

  spans
}

// The letters that could come second in the initials of a phrase that starts with the first word.
pub fn second_initials(words: [Text]) -> List<Char> {
  var found = List<Char>()
  if words.size < 2 or english.is_linking(words[0]) { return found }
  for word in words[1..] {
    found.push_unique(initial(word))
    if not english.is_linking(word) { break }
  }

  found
}

// Looks no further than the second word that has to give a letter, which rules out most phrases.
fn could_start(piece: [Char], words: [Text]) -> Bool {
  piece.size >= 2
    and words.first() is some(first)
    and initial(first) == piece[0]
    and not english.is_linking(first)
    and words[1..].first_where(word => not english.is_linking(word)) is some(second)
    and piece[1..].has(initial(second))
}

// Whether the text has all the wanted letters in order, with anything between them.
pub fn has_in_order(text: [Char], wanted: [Char]) -> Bool {
  claim if result { is_scattered_in(wanted, text) }

  var found = 0
  for at, c in text {
    invariant 0 <= found <= wanted.size and is_scattered_in(wanted[..found], text[..at])

    if found < wanted.size and c == wanted[found] { found += 1 }
  }

  found == wanted.size
}

// Whether deleting some of a text's characters, or of its numbers, can leave just the wanted ones.
pub spec fn is_scattered_in<T: Equal + Exact>(wanted: [T], text: [T]) -> Bool {
  last_wanted = wanted.last() else return true
  last = text.last() else return false
  is_scattered_in(wanted, text[..text.size - 1])
    or (last == last_wanted and is_scattered_in(wanted[..wanted.size - 1], text[..text.size - 1]))
}

// Whether there's a vowel after the first letter, which every abbreviation keeps.
pub fn keeps_a_vowel(letters: [Char]) -> Bool {
  any at in 1..letters.size { is_vowel(letters[at]) }
}

// Knows the vowels of the Latin, Greek and Cyrillic alphabets, with any accent.
pub fn is_vowel(c: Char) -> Bool {
  if Int(c) < 128 { return c is 'a' | 'e' | 'i' | 'o' | 'u' }
  base = unicode.nfd("{c}").first_chars(1)
  c != 'й' and "aeiouæøœıαεηιουωаеиоуыэюяіє".contains(base)
}
