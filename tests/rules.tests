// Tries the rules in NOTES.md on generated input. The checks here share no code with the package.
import random
import spellout { Glossary, Label, Piece, Reading }
import unicode
import ./helpers { pick, rank }

// These pools are small, so that names, entries and prose often meet.
const parts: List<Text> = [
  "cust", "CUST", "Customer", "custom", "st", "street", "state", "ord", "order", "orders", "ln",
  "ordrs", "line", "os", "sol", "prod", "product", "of", "q", "1", "01", "2nd", "2.5", "²", "#",
  "É", "xq", "cstm", "-1", ".5", "q-", "1-", ")",
]

const joints: List<Text> = ["_", "_", "_", "", "-", " ", "."]

const words: List<Text> = [
  "customer", "customers", "custom", "street", "state", "order", "line", "loan", "product",
  "production", "of", "the", "is", "1", "2", "(OS)", "(cust)", "(SOL)", "Été", ".", "\n\n",
]

// What a careless meaning might write for a name's point, minus sign or underscore.
const marks: List<Text> = [".", "-", " ", " to ", " -", ""]

data Sample { names: List<Text>, entries: List<(Text, Text)>, prose: Text, cut_apart: Bool = false }

fn name_of(edit rng: random.Rng, most_parts: Int) -> Text {
  var name = pick(edit rng, parts)
  for _ in 0..rng.below(most_parts) {
    name.add(pick(edit rng, joints))
    name.add(pick(edit rng, parts))
  }

  name
}

fn phrase_of(edit rng: random.Rng, count: Int) -> Text {
  var phrase = List<Text>()
  for _ in 0..count { phrase.push(pick(edit rng, words)) }
  phrase.join(" ")
}

fn sample(seed: u32, cut_apart: Bool = false) -> Sample {
  var rng = random.new(seed), names = List<Text>(), entries = List<(Text, Text)>()
  for _ in 0..1 + rng.below(8) { names.push(name_of(edit rng, 4)) }
  for _ in 0..rng.below(6) {
    // Half of the entries are for a whole name, which is likelier to have digits.
    abbreviation = if rng.below(2) == 0 { pick(edit rng, names) } else { name_of(edit rng, 1) }
    entries.push((abbreviation, "the " + phrase_of(edit rng, 2)))
  }

  count = rng.below(40)
  Sample { names, entries, prose: phrase_of(edit rng, count), cut_apart }
}

// By default, there's room for every alternative.
fn Sample.labels(self, max_alternatives: Size = 1_000_000) -> List<Label> {
  spellout.expand(@names, Glossary.of(@entries), @prose, max_alternatives, @cut_apart)
}

fn plain(text: Str) -> Text { unicode.nfc(unicode.lower(text)) }

fn is_scattered_in(few: [Text], many: [Text]) -> Bool {
  first = few.first() else return true
  at = many.find(first) else return false
  is_scattered_in(few[1..], many[at + 1..])
}

fn characters(text: Str) -> List<Text> { text.char_list().map(c => "{c}") }

fn caseless(text: Str) -> List<Text> { characters(text.replace("ς", "σ")) }

fn is_in_category(chars: [Char], at: Int, initials: Str) -> Bool {
  chars.get(at) is some(c) and initials.has(unicode.category(c).label[0])
}

fn is_in_number(chars: [Char], at: Int) -> Bool {
  if chars[at] is not '.' and chars[at] is not '-' { return is_in_category(chars, at, "N") }
  if is_in_category(chars, at - 1, "LM") { return false }
  is_in_category(chars, at + 1, "N")
    or (chars[at..].first_items(2) == ['-', '.'] and is_in_category(chars, at + 2, "N"))
}

fn numbers(text: Str) -> List<Text> {
  chars = text.char_list()
  var blanked = ""
  for at, c in chars {
    blanked.push_char(if is_in_number(chars, at) { c } else { ' ' })
  }

  blanked.words().map(number => copy number)
}

// A number, and whether there are only separators between it and the one before.
data Number { text: Text, is_joinable: Bool }

fn numbers_to_keep(name: Str) -> List<Number> {
  chars = name.char_list()
  var blanked = "", found = List<Number>()
  for at, c in chars {
    is_minus =
      c == '-' and is_in_category(chars, at - 1, "N") and chars.get(at + 1) is some('_' | ' ')
    is_separator = without_separators("{c}").is_empty() and not is_minus
    blanked.push_char(if is_in_number(chars, at) { c } else if is_separator { ' ' } else { '|' })
  }

  for stretch in blanked.split('|') {
    for at, text in stretch.words().list() { found.push(Number { text, is_joinable: at > 0 }) }
  }

  found
}

// Whether the numbers are shown in order, each alone or joined to the next by a hyphen or a point.
fn are_shown(wanted: [Number], shown: [Text]) -> Bool {
  if wanted.is_empty() { return true }
  for at, number in shown {
    var rest: Str = number
    for count, next in wanted {
      if count > 0 {
        if not next.is_joinable { break }
        rest = (rest.strip_prefix("-") else rest.strip_prefix(".")) else break
      }

      rest = rest.strip_prefix(next.text) else break
      if rest.is_empty() and are_shown(wanted[count + 1..], shown[at + 1..]) { return true }
    }
  }

  false
}

fn without_separators(text: Str) -> List<Char> {
  text.char_list().filter(c => {
    category = unicode.category(c).label
    c is not '_' and c is not '-' and c is not '.' and category != "Cc" and category[0] != 'Z'
  })
}

fn expect_only_a_clear_winner(piece: Piece) {
  readings = helpers.readings(piece)
  expect readings.map(one => (rank(one), -one.score)).is_sorted()
  best = readings.first() else {
    expect piece.outcome is :unknown | :verbatim
    return
  }

  is_clear = (rank(best) is 1 | 3 or best.score >= 4)
    and readings[1..].all(rival => rank(rival) > rank(best) or best.score - rival.score >= 2)
  expect piece.outcome == if is_clear { :chosen(best) } else { :unclear }
}

fn expect_rules(given: Sample) {
  labels = given.labels()
  expect labels.map(label => label.name) == given.names
  for label in labels {
    written = label.pieces.map(piece => piece.written).join("")
    expect without_separators(written) == without_separators(label.name)
    shown = label.pieces.map(piece => piece.text).join("")
    expect without_separators(shown) == without_separators(label.text)

    expect are_shown(numbers_to_keep(label.name), numbers(label.text))
    if given.entries.all(((_, meaning)) => numbers(meaning).is_empty()) {
      expect numbers(label.text) == numbers(label.name)
    }

    for piece in label.pieces {
      expect_only_a_clear_winner(piece)
      :chosen(winner) = piece.outcome else {
        expect piece.text == piece.written
        continue
      }

      if winner.form is :glossary { continue }
      expect given.entries.all(((abbreviation, _)) => plain(abbreviation) != plain(piece.written))
      if winner.form is :whole_word {
        expect plain(piece.text) == plain(piece.written)
      } else {
        expect is_scattered_in(caseless(plain(piece.written)), caseless(piece.text))
      }
    }
  }
}

test "the rules hold on names that look real" (seed: u32) {
  expect_rules(sample(seed, each(false, true)))
}

test "the rules hold on any text" (names: List<Text>, entries: List<(Text, Text)>, prose: Text) {
  accepted = entries.filter(entry => {
    _ = Glossary.of([entry]) catch _ { return false }
    true
  })

  expect_rules(Sample { names, entries: accepted, prose, cut_apart: each(false, true) })
}

// Whether the glossary covers a piece, or it's a whole word.
fn is_spared(piece: Piece) -> Bool {
  helpers.readings(piece).any(one => one.form is :glossary | :whole_word)
}

test "a cut only divides a piece that's neither whole nor covered, and says so" (seed: u32) {
  before = sample(seed).labels()
  for at, label in sample(seed, cut_apart: true).labels() {
    expect before[at].pieces.all(piece => piece.cut_from.is_empty() and piece.ways.is_empty())
    sources = label.pieces.flat_map(piece => piece.cut_from)
    for piece in before[at].pieces {
      if sources.has(piece.written) {
        expect not is_spared(piece)
      } else {
        expect label.pieces.any(after => after.written.contains(piece.written))
      }
    }
  }
}

test "neither order nor repeats change a label or its evidence" (seed: u32) {
  given = sample(seed, each(false, true))
  labels = Map.of(given.labels(), label => (label.name, label))

  var rng = random.new(seed), mixed = copy given
  mixed.names.push(given.names[0])
  rng.shuffle(edit mixed.names)
  rng.shuffle(edit mixed.entries)
  for label in mixed.labels() { expect label == labels[label.name] }
}

test "nor does the glossary's order, however its meanings spell a word" (seed: u32) {
  spellings: List<Text> = ["city", "citys", "cities", "Cities", "index", "indexs", "indexes", "of"]
  var rng = random.new(seed), given = sample(seed)
  given.names += ["cts", "cit", "indxs", "ci", "ic_cts"]
  for _ in 0..rng.below(6) {
    meaning = "{pick(edit rng, spellings)} {pick(edit rng, spellings)}"
    given.entries.push((pick(edit rng, parts), meaning))
  }

  var mixed = copy given
  rng.shuffle(edit mixed.entries)
  expect mixed.labels() == given.labels()
}

test "listing fewer alternatives only shortens their lists" (seed: u32) {
  given = sample(seed, each(false, true))
  count = each(0, 1, 5)
  full = given.labels()
  for at, label in given.labels(count) {
    expect label.text == full[at].text
    expect label.pieces.map(piece => (piece.outcome, piece.alternatives))
      == full[at].pieces.map(piece => (piece.outcome, copy piece.alternatives.first_items(count)))
  }
}

test "what the prose has in backticks makes no difference" (seed: u32) {
  var rng = random.new(seed), given = sample(seed), blanked = sample(seed)
  for _ in 0..1 + rng.below(3) {
    ticks = "`".repeat(1 + rng.below(3))
    code = "{name_of(edit rng, 4)} {name_of(edit rng, 4)}"
    after = phrase_of(edit rng, 5)
    given.prose.add(" see {ticks}{code}{ticks} {after}")
    blanked.prose.add(" see; {after}")
  }

  expect given.labels() == blanked.labels()
}

test "a heading capitalizes a first piece that's all small letters" (seed: u32) {
  var rng = random.new(seed), given = sample(seed)
  given.entries = []
  for edit name in given.names {
    name = pick(edit rng, parts) + pick(edit rng, joints + characters("(/%'")) + name
  }

  for label in given.labels() {
    first = label.pieces[0].text
    is_small = first.bytes.all(byte => byte is 'a'..='z' | ' ')
    if is_small {
      expect label.heading() == first[..1].upper_ascii() + label.text[1..]
    }

    expect plain(label.heading()) == plain(label.text)
  }
}

test "the only entry for a whole name decides its label" (seed: u32) {
  var given = sample(seed, each(false, true))
  given.entries = [(given.names[0], "Zebra")]
  expected = if numbers(given.names[0]).is_empty() { "Zebra" } else { "Zebra ({given.names[0]})" }
  expect given.labels()[0].text == expected
}

test "the rules hold when a meaning has its name's digits, but other marks" (seed: u32) {
  var rng = random.new(seed), given = sample(seed)
  given.entries = []
  for name in given.names {
    var meaning = "the "
    for c in name.char_list() {
      meaning.add(if c is '.' | '-' | '_' { pick(edit rng, marks) } else { "{c}" })
    }

    given.entries.push((name, meaning))
  }

  expect_rules(given)
}

test "the rules hold on every short name of digits, marks and what may touch them" {
  var names: List<Text> = [""]
  for _ in 0..5 {
    names = names.flat_map(name => characters("1Ⅷ.-_x%").map(next => name + next))
    expect_rules(Sample { names, entries: [], prose: "" })
  }
}

test "the samples reach every form and outcome" {
  var seen = Set<Text>()
  for seed in 0..300 {
    for piece in sample(u32(seed)).labels().flat_map(label => label.pieces) {
      seen.add(match piece.outcome {
        :chosen(winner) => winner.form.name
        :verbatim => "verbatim"
        :unclear => "unclear"
        :unknown => "unknown"
      })
    }
  }

  expect seen.size == spellout.Form.all.size + 3
}
