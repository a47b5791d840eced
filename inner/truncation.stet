// Pieces of names that have lost a word's last s, as in ship_statu. A word that ends in "us" or
// "is" is seldom a plural, so such a piece mustn't be taken for its singular.
import ./english

// Each truncated piece, and the word that it's short of, if the passages have that.
pub type Truncations { pieces: Map<Text, Text?> }

// Takes the words of all the passages, and those of just the prose and the meanings.
pub fn Truncations.among(words: Set<Text>, written: Set<Text>) -> Truncations {
  var pieces = Map<Text, Text?>()
  for piece in words {
    if is_truncated(piece, words, written) { pieces[piece] = word_for(piece, words) }
  }

  Truncations { pieces }
}

fn is_truncated(piece: Str, words: Set<Text>, written: Set<Text>) -> Bool {
  (piece.ends_with("u") or piece.ends_with("i"))
    and not (written.has(piece) or english.is_common(piece))
    and (words.has("{piece}s") or english.is_common("{piece}s"))
}

// The word only counts if it would otherwise have been taken for the piece's plural.
fn word_for(piece: Str, words: Set<Text>) -> Text? {
  word = "{piece}s"
  if words.has(word) and english.possible_singulars(word).has(piece) { word } else { none }
}

pub fn Truncations.is_empty(self) -> Bool { @pieces.is_empty() }

pub fn Truncations.has(self, piece: Str) -> Bool { @pieces.has(piece) }

// The word that a truncated piece still shows its neighbors, as statu does "status".
pub fn Truncations.restored(self, piece: Str) -> Text? { try @pieces.get(piece) }
