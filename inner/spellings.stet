// Tells whether a piece abbreviates any of many words.
import ./forms { Spelling }

pub type Spellings { by_initial: Map<Char, List<Spelling>> }

// The words have to be folded already.
pub fn Spellings.of(words: [Text]) -> Spellings {
  var by_initial = Map<Char, List<Spelling>>()
  for word in words {
    spelling = Spelling.of(word)
    by_initial.get_or_insert(spelling.letters[0], []).push(spelling)
  }

  Spellings { by_initial }
}

pub fn Spellings.have_longer(self, piece: Spelling) -> Bool {
  words = @by_initial.get(piece.letters[0]) else return false
  words.any(word => forms.shortening(piece, word) is not none)
}
