// Which pieces may be cut, and what their parts may be.
import unicode
import ./context { Context }
import ./english
import ./forms { Spelling }
import ./letters
import ./spellings { Spellings }

// How many letters a piece needs in order to be cut, and how many it may have.
const fewest_letters = 5
const most_letters = 64

// The size is in bytes. A part that isn't likely is sure.
pub data Part { size: Size, is_likely: Bool }

pub type Vocabulary {
  context: read Context,
  whole_words: Spellings,
  // The whole words that the prose, a meaning or a name has.
  used_words: Spellings,
  // The pieces that have been left whole so far, folded.
  uncut: Set<Text> = Set(),
}

pub fn Vocabulary.new(context: read Context) -> Vocabulary {
  Vocabulary {
    context,
    whole_words: Spellings.of(context.lexicon.all_whole_words()),
    used_words: Spellings.of(context.lexicon.all_offered()),
  }
}

pub fn Vocabulary.add_uncut(edit self, written: Str) { @uncut.add(letters.fold(written)) }

pub fn Vocabulary.may_cut(self, written: Str) -> Bool {
  key = letters.fold(written)
  fewest_letters <= unicode.grapheme_count(written) <= most_letters
    and not @is_given(written, key)
    and not @context.lexicon.is_whole_word(key)
    and not english.possible_stems(key).any(stem => @context.lexicon.is_whole_word(stem))
    and not @whole_words.have_longer(Spelling.of(key))
}

// Whether an entry covers some letters, or the prose defines them.
fn Vocabulary.is_given(self, written: Str, key: Str) -> Bool {
  @context.glossary.has(written) or @context.defined.has(letters.to_match(key))
}

// The parts that some letters could start with, from the shortest up.
pub fn Vocabulary.first_parts(self, rest: Str) -> List<Part> {
  var found = List<Part>(), size = 0, count = 0
  for letter in unicode.graphemes(rest) {
    size += letter.size
    count += 1
    if count >= 2 and @is_sure(rest[..size], count) {
      found.push(Part { size, is_likely: false })
    } else if count >= 3 and @is_likely(letters.fold(rest[..size])) {
      found.push(Part { size, is_likely: true })
    }
  }

  found
}

fn Vocabulary.is_sure(self, written: Str, letter_count: Int) -> Bool {
  key = letters.fold(written)
  (letter_count >= 3 and @context.lexicon.is_whole_word(key))
    or key is "at" | "by" | "is" | "of" | "to"
    or english.is_field_word(key)
    or @is_given(written, key)
}

fn Vocabulary.is_likely(self, key: Str) -> Bool {
  @uncut.has(key) or @used_words.have_longer(Spelling.of(key))
}
