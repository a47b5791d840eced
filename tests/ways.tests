// Sets cutting against a slow model that tries every way. The model only asks the package for what
// isn't about cutting, such as a piece's readings and the forms of an abbreviation.
import random
import spellout { Glossary, Label }
import ../inner/english
import ../inner/forms { Spelling }
import ./helpers { pick }

// These run together in many ways. Each plural just adds an s.
const nouns: List<Text> = [
  "team", "score", "core", "car", "card", "scar", "customer", "employee", "note", "balance",
  "widget", "order", "ship", "hip",
]

const fragments: List<Text> = [
  "teams", "cars", "emp", "bal", "cust", "wdgt", "ord", "xq", "xqz", "no", "dt", "date", "of", "is",
  "in", "and", "ed", "cb", "ships", "ages",
]

const abbreviations: List<Text> = ["xq", "no", "core", "cust", "ord_no", "teamcard", "ed"]

const field_words = """
  addr address amount amt cd code date desc dt flag id key name nm no num number qty status time type
  """

// Each name is a list of its pieces, and each sentence a list of its words.
data Sample { names: List<List<Text>>, sentences: List<List<Text>>, entries: List<(Text, Text)> }

fn sample(seed: u32) -> Sample {
  var rng = random.new(seed), pieces = List<Text>()
  few = List.filled_by(6, _ => pick(edit rng, nouns)) + ["team", "score"]
  for _ in 0..2 + rng.below(8) {
    parts = List.filled_by(1 + rng.below(3), _ => {
      if rng.below(2) == 0 { pick(edit rng, few) } else { pick(edit rng, fragments) }
    })

    pieces.push(parts.join(""))

    // A piece often has another inside it.
    if rng.below(4) == 0 {
      pieces.push(pick(edit rng, pieces) + pick(edit rng, ["no", "car"]))
    }
  }

  Sample {
    names: pieces.map(piece => if rng.below(3) == 0 {
      [piece, pick(edit rng, few)]
    } else {
      [piece]
    }),
    sentences: List.filled_by(rng.below(8), _ => {
      List.filled_by(1 + rng.below(3), _ => pick(edit rng, few + ["of", "teams", "widgets"]))
    }),
    entries: List.filled_by(
      rng.below(3),
      _ => (pick(edit rng, abbreviations), pick(edit rng, few)),
    ),
  }
}

fn Sample.prose(self) -> Text {
  @sentences.map(words => words.join(" ") + ". ").join("") + "Card balance (CB)."
}

fn Sample.expand(self, names: [Text], cut_apart: Bool = false) -> List<Label> {
  spellout.expand(names, Glossary.of(@entries), @prose(), 1_000_000, cut_apart)
}

fn singular(word: Str) -> Text {
  if word.size > 3 { word.trim_suffix("s") } else { word }
}

// The words of the prose and the meanings.
fn Sample.words(self) -> List<Text> {
  @sentences.flat_map(words => words) + ["card", "balance"] + @entries.map(entry => entry.1)
}

fn Sample.is_whole(self, letters: Str) -> Bool {
  known = @words().map(word => singular(word))
  english.is_common(letters)
    or known.has(letters)
    or english.possible_singulars(letters).any(stem => english.is_common(stem) or known.has(stem))
}

fn Sample.has_entry(self, letters: Str) -> Bool {
  @entries.any(entry => entry.0.replace("_", "") == letters)
}

fn abbreviates(letters: Str, words: [Text]) -> Bool {
  words.any(word => {
    word[0] == letters[0] and forms.shortening(Spelling.of(letters), Spelling.of(word)) is not none
  })
}

fn Sample.may_cut(self, piece: Str) -> Bool {
  if piece.size < 5 or piece.size > 64 or @has_entry(piece) or @is_whole(piece) { return false }
  for ending in "able age ed er est ing ment or ship".words() {
    stem = (piece.strip_suffix(ending) else piece.strip_suffix("{ending}s")) else continue
    is_doubled = stem.size >= 2 and stem[stem.size - 1] == stem[stem.size - 2]
    if @is_whole(stem) or @is_whole("{stem}e") { return false }
    if is_doubled and @is_whole(stem[..stem.size - 1]) { return false }
  }

  words = (@words().map(word => singular(word)) + english.all_common())
    .filter(word => word[0] == piece[0])
    .flat_map(word => [word, "{word}s", "{word}es", "{word.trim_suffix("y")}ies"])
  not abbreviates(piece, words.filter(word => @is_whole(word)))
}

fn Sample.is_sure(self, part: Str) -> Bool {
  @has_entry(part)
    or part == "cb"
    or (part.size >= 3 and @is_whole(part))
    or "at by is of to".words().has(part)
    or field_words.words().has(part)
}

// The names' pieces that are whole words.
fn Sample.named_words(self) -> List<Text> {
  @names.flat_map(name => name).filter(piece => @is_whole(piece))
}

fn Sample.is_likely(self, part: Str) -> Bool {
  used = @words() + @named_words()
  singulars = used.map(word => singular(word)).filter(word => english.is_common(word))
  part.size >= 3
    and (abbreviates(part, (used + singulars).filter(word => not english.is_linking(word)))
      or (@names.any(name => name.has(part)) and @ways_left(part).size != 1))
}

fn Sample.all_ways(self, letters: Str, is_whole_piece: Bool) -> List<List<Text>> {
  if letters.is_empty() { return [[]] }
  var found = List<List<Text>>()
  for size in 2..letters.size + if is_whole_piece { 0 } else { 1 } {
    part: Text = letters[..size]
    if not (@is_sure(part) or @is_likely(part)) { continue }
    for rest in @all_ways(letters[size..], false) { found.push([part] + rest) }
  }

  found
}

// The singulars of the part, and of the ends of its readings of the highest rank.
fn Sample.could_be(self, part: Text) -> List<Text> {
  readings = helpers.readings(@expand([part] + @named_words())[0].pieces[0])
  highest = readings.filter(one => helpers.rank(one) == helpers.rank(readings[0]))
  ends = highest.flat_map(one => [copy one.words.cut(' ').0, one.words.split(' ').last() else ""])
  (ends + [part]).map(word => singular(word))
}

fn Sample.is_backed(self, way: [Text]) -> Bool {
  last = way[way.size - 1]
  if field_words.words().has(last) or @has_entry(last) { return true }

  parts = way.filter(part => not english.is_linking(part)).map(part => @could_be(part))
  for sentence in @sentences + [["card", "balance"]] {
    words = sentence.filter(word => word != "of").map(word => singular(word))
    for at in 1..words.size {
      for (a, b) in [(words[at - 1], words[at]), (words[at], words[at - 1])] {
        if any i in 1..parts.size { parts[i - 1].has(a) and parts[i].has(b) } { return true }
      }
    }
  }

  false
}

fn Sample.cost(self, way: [Text]) -> (Int, Int) {
  (way.size, way.count(part => not @is_sure(part)))
}

fn Sample.ways_left(self, piece: Str) -> List<List<Text>> {
  if not @may_cut(piece) { return [] }
  all = @all_ways(piece, true)
  least = all.map(way => @cost(way)).min()
  best = all.filter(way => @cost(way) == least).sorted()
  backed = best.filter(way => @is_backed(way))
  if backed.is_empty() { best.filter(way => @cost(way).1 == 0) } else { backed }
}

fn Sample.labels(self) -> List<Label> {
  @expand(@names.map(name => name.join("_")), cut_apart: true)
}

// The piece with a capital wherever the model cuts it.
fn Sample.capitalized(self, piece: Text) -> Text {
  [parts] = @ways_left(piece) else return piece
  parts.map(part => part[..1].upper_ascii() + part[1..]).join("")
}

// What a piece is, apart from its case and the names that its evidence cites.
fn gist(piece: spellout.Piece) -> (Text, Text, List<(Text, Int)>) {
  readings = helpers.readings(piece).map(one => (one.words, one.score))
  (piece.written.lower_ascii(), piece.text.lower_ascii(), readings)
}

test "a name is labeled as if it had capitals where the model cuts it" (seed: u32) {
  given = sample(seed)
  divided = given.names.map(name => name.map(piece => given.capitalized(piece)).join("_"))
  expect given.labels().map(label => label.pieces.map(gist))
    == given.expand(divided).map(label => label.pieces.map(gist))
}

test "a piece shows the model's ways, or the letters that it was cut from" (seed: u32) {
  given = sample(seed)
  for at, label in given.labels() {
    first = given.names[at][0]
    ways = given.ways_left(first)
    expect label.pieces[0].cut_from == if ways.size == 1 { [first] } else { [] }
    for piece in label.pieces { expect piece.ways == given.ways_left(piece.written) }
  }
}

test "the samples have cuts of each kind, and pieces with several ways" {
  var seen = Set<Text>()
  for seed in 0..100 {
    given = sample(u32(seed))
    for piece in given.labels().flat_map(label => label.pieces) {
      if not piece.ways.is_empty() { seen.add("several") }
      if piece.cut_from.is_empty() { continue }
      seen.add(if given.is_sure(piece.written) { "sure" } else { "likely" })
      if piece.outcome is :unknown and not given.is_sure(piece.written) { seen.add("uncut") }
    }
  }

  expect seen == Set.of(["several", "sure", "likely", "uncut"])
}
