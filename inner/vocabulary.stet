// Which pieces may be cut, and what their parts may be.
import unicode
import ./context { Context }
import ./english
import ./letters
import ./spellings { Spellings }

// How many letters a piece needs in order to be cut, and how many it may have.
const fewest_letters = 5
const most_letters = 64

// The words of two letters that are sure parts.
const short_words: List<Text> = ["at", "by", "is", "of", "to"]

// The size is in bytes. A part that isn't likely is sure.
pub data Part { size: Size, is_likely: Bool }

pub type Vocabulary {
  pub readonly context: read Context,
  whole_words: Spellings,
  // The whole words that the prose, a meaning or a name has.
  used_words: Spellings,
  // The pieces that have been left whole so far, folded.
  uncut: Set<Text> = Set(),
  // Every beginning of those and of the sure parts, which tells when to stop trying longer parts.
  // They're caseless, since entries and definitions ignore more than folding does, as in σ and ς.
  beginnings: Set<Text> = Set(),
}

pub fn Vocabulary.new(context: read Context) -> Vocabulary {
  whole_words = context.lexicon.all_whole_words()
  var vocabulary = Vocabulary {
    context,
    whole_words: Spellings.of(whole_words),
    used_words: Spellings.of(context.lexicon.all_offered()),
  }

  defined = context.defined.keys().map(chars => chars.map(c => "{c}").join(""))
  for sure in whole_words
      + short_words
      + english.all_field_words()
      + context.glossary.keys()
      + defined {
    vocabulary.add_beginnings(sure)
  }

  vocabulary
}

pub fn Vocabulary.add_uncut(edit self, written: Str) {
  @uncut.add(letters.fold(written))
  @add_beginnings(written)
}

pub fn Vocabulary.may_cut(edit self, written: Str) -> Bool {
  claim identical(@context, old @context) and if result { is_open(written, @context) }

  key = letters.fold(written)
  fewest_letters <= unicode.grapheme_count(written) <= most_letters
    and not @is_given(written, key)
    and not @context.lexicon.is_whole_word(key)
    and not english.possible_stems(key).any(stem => @context.lexicon.is_whole_word(stem))
    and @whole_words.look_up(key) is not :abbreviation
}

// Whether an entry covers some letters, or the prose defines them.
fn Vocabulary.is_given(self, written: Str, key: Str) -> Bool {
  @context.glossary.has(written) or @context.defined.has(letters.to_match(key))
}

// The parts that some letters could start with, from the shortest up.
pub fn Vocabulary.first_parts(edit self, rest: Str) -> List<Part> {
  var found = List<Part>(), size = 0, count = 0
  for letter in unicode.graphemes(rest) {
    size += letter.size
    count += 1
    if count < 2 { continue }

    key = letters.fold(rest[..size])
    could_be_known = @beginnings.has(letters.caseless_of_folded(key))
    if could_be_known and @is_sure(rest[..size], key, count) {
      found.push(Part { size, is_likely: false })
    } else if count >= 3 {
      finding = @used_words.look_up(key)
      if finding is :nothing and not could_be_known { break }
      if finding is :abbreviation or @uncut.has(key) { found.push(Part { size, is_likely: true }) }
    }
  }

  found
}

fn Vocabulary.is_sure(self, written: Str, key: Str, letter_count: Int) -> Bool {
  (letter_count >= 3 and @context.lexicon.is_whole_word(key))
    or short_words.has(key)
    or english.is_field_word(key)
    or @is_given(written, key)
}

fn Vocabulary.add_beginnings(edit self, known: Str) {
  key = letters.caseless(known)
  var size = 0
  for letter in unicode.graphemes(unicode.first_graphemes(key, most_letters)) {
    size += letter.size
    @beginnings.add(key[..size])
  }
}

// Whether a piece is neither covered by an entry nor a whole word.
pub spec fn is_open(written: Str, context: Context) -> Bool {
  context.glossary.has(written) returns _
    and letters.fold(written) returns _
    and context.lexicon.is_whole_word(letters.fold(written)) returns _
    and not context.glossary.has(written)
    and not context.lexicon.is_whole_word(letters.fold(written))
}
