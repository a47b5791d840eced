fn form(piece: Str, word: Str) -> Form? { shortening(Spelling.of(piece), Spelling.of(word)) }

test "a prefix" {
  (piece, word) =
    each(("cust", "customer"), ("addr", "address"), ("st", "state"), ("рож", "рождение"))
  expect form(piece, word) == :prefix
}

test "a word without its vowels" {
  (piece, word) = each(
    ("ln", "line"),
    ("msg", "message"),
    ("avrg", "average"),
    ("cty", "city"),
    ("ct", "city"),
    ("stts", "status"),
    ("nmr", "numéro"),
    ("дт", "дата"),
  )

  expect form(piece, word) == :without_vowels
}

test "a contraction" {
  (piece, word) = each(
    ("amt", "amount"),
    ("qty", "quantity"),
    ("pkg", "package"),
    ("shp", "shipment"),
    ("dept", "department"),
    ("custs", "customers"),
  )

  expect form(piece, word) == :contraction
}

test "what isn't an abbreviation" {
  (piece, word) = each(
    ("line", "line"),
    ("l", "line"),
    ("", "line"),
    ("no", "number"),
    ("txn", "transaction"),
    ("mnt", "amount"),
    ("lnn", "line"),
    ("rent", "requirement"),
    ("cm", "customer"),
  )

  expect form(piece, word) is none
}

type Letter = a | b | c

fn spelled(letters: [Letter]) -> List<Char> { letters.map(letter => Char(letter.name[0])) }

test "letters are in order exactly when deleting others leaves them" (
  text: [Letter; 6],
  wanted: List<Letter>,
) {
  short = wanted.first_items(4)
  var can_be_left = false
  for mask in 0..64 {
    var left = List<Letter>()
    for at, letter in text {
      if ((mask >> at) & 1) == 1 { left.push(letter) }
    }

    if left == short { can_be_left = true }
  }

  expect has_in_order(spelled(text), spelled(short)) == can_be_left
}

fn spans(piece: Str, words: Str) -> List<Size> {
  initials_spans(piece.char_list(), words.words().map(word => copy word))
}

test "initials may count a linking word or skip it" {
  expect spans(each("dob", "db"), "date of birth certificate") == [3]
  expect spans("do", "date of order") == [3]
  expect spans("cogs", "cost of the goods sold") == [5]
  expect spans("noo", "number of open orders") == [3, 4]
}

test "initials don't skip other words, or begin or end with a linking word" {
  expect spans(each("dc", "do", "d", "dobcx"), "date of birth certificate").is_empty()
  expect spans("ob", "of birth").is_empty()
}

type Word = of | and_ | order | area | date

test "initials fit exactly when some choice of linking words spells them" (drawn: [Word; 5]) {
  words = drawn.map(word => copy word.name.trim_suffix("_"))
  for size in 2..=words.size {
    phrase = words[..size]
    spellings = every_spelling(phrase)
    for piece in every_piece(size) {
      expect initials_spans(piece, phrase).has(size) == spellings.has(piece)
    }
  }
}

fn every_spelling(phrase: [Text]) -> List<List<Char>> {
  if english.is_linking(phrase[0]) or english.is_linking(phrase[phrase.size - 1]) { return [] }
  var spellings: List<List<Char>> = [[]]
  for word in phrase {
    counted = spellings.map(start => start + [initial(word)])
    spellings = if english.is_linking(word) { spellings + counted } else { counted }
  }

  spellings
}

fn every_piece(longest: Int) -> List<List<Char>> {
  var all = List<List<Char>>(), pieces: List<List<Char>> = [[]]
  for _ in 0..longest {
    pieces = pieces.flat_map(start => "oad".char_list().map(c => start + [c]))
    all.extend(pieces)
  }

  all
}
