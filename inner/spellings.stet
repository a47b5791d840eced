// Tells whether a piece abbreviates any of many words.
import ./forms { Spelling }

// Few words have a piece's first three letters, and many pieces start alike.
const start_size = 3

pub type Spellings {
  words: List<Spelling>,
  by_initial: Map<Char, List<Size>>,
  // For each start that has been asked about, the words that it's taken from.
  by_start: Map<List<Char>, List<Size>> = Map(),
}

// If no word has a piece's letters in order, then none has a longer piece that starts with it.
pub type Finding = abbreviation | only_in_order | nothing

// The words have to be folded already.
pub fn Spellings.of(words: [Text]) -> Spellings {
  var by_initial = Map<Char, List<Size>>()
  spellings = words.map(word => Spelling.of(word))
  for at, word in spellings { by_initial.get_or_insert(word.letters[0], []).push(at) }
  Spellings { words: spellings, by_initial }
}

pub fn Spellings.look_up(edit self, key: Str) -> Finding {
  piece = Spelling.of(key)
  start = piece.letters.first_items(start_size)
  if not @by_start.has(start) {
    all = @by_initial.get(start[0]) else return :nothing
    @by_start[start] = all.filter(at => forms.has_in_order(@words[at].letters, start))
  }

  var finding = Finding.nothing
  for at in @by_start[start] {
    if not forms.is_taken_from(piece, @words[at]) { continue }
    if forms.shortening(piece, @words[at]) is not none { return :abbreviation }
    finding = :only_in_order
  }

  finding
}
