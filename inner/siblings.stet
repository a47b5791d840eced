// The words that the names themselves spell out.
import ./definitions { Definitions }
import ./english
import ./forms
import ./glossary { Glossary }
import ./letters
import ./lexicon { Lexicon }
import ./passages { Passage }

// Most pieces shorter than this are abbreviations, so one has to be known from elsewhere.
const shortest_new_word = 5

// Each name's pieces, words or not, apart from its numbers and symbols.
pub fn pieces_of(names: [Text], glossary: Glossary) -> List<Passage> {
  names.map(name => Passage {
    origin: :name(name),
    words: glossary.split(name)
      .filter(token => token.kind is :letters)
      .map(token => letters.fold(token.written)),
  })
}

// Returns the runs of whole words among the pieces. The other passages help to tell which those
// are.
pub fn words_in(
  all: [Passage],
  glossary: Glossary,
  defined: Definitions,
  others: [Passage],
) -> List<Passage> {
  plausible = passages.without(
    all,
    word => not could_be_word(word) or passages.is_abbreviation(word, glossary, defined),
  )
  draft = Lexicon.of(others + plausible)
  var verdicts = Map<Text, Bool>()
  passages.without(
    plausible,
    word => not verdicts.get_or_insert_by(word, () => is_word(word, draft)),
  )
}

fn could_be_word(piece: Str) -> Bool {
  piece.char_list().all(c => letters.is_letter(c)) and not english.is_function_word(piece)
}

// A piece that's clipped from a longer word, as descr is, mustn't be offered as what dsc means.
fn is_word(piece: Str, draft: Lexicon) -> Bool {
  if draft.is_whole_word(piece) { return true }
  chars = piece.char_list()
  chars.size >= shortest_new_word
    and forms.keeps_a_vowel(chars)
    and draft.longer_words(piece).is_empty()
}
