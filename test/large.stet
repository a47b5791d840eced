// Labels a large schema with the built package, and then a few inputs that are large in odd ways.
import random
import spellout { Glossary }

const name_count = 10_000
const entry_count = 1_000

// A made-up word, and what's left of it without its vowels.
data Word { whole: Text, clipped: Text }

// No two of the words have the same consonants, so each clipped one has just one right reading.
fn vocabulary(edit rng: random.Rng, count: Int) -> List<Word> {
  var words = Map<Text, Word>()
  while words.size < count {
    var consonants = copy "bcdfgklmnprtvz".bytes
    rng.shuffle(edit consonants)
    var whole = "", clipped = ""
    for consonant in consonants[..5] {
      whole.add("{Char(consonant)}{Char("aeiou"[rng.below(5)])}")
      clipped.push_char(Char(consonant))
    }

    words[clipped] = Word { whole, clipped }
  }

  words.values()
}

fn label_a_large_schema() {
  var rng = random.new(1)
  words = vocabulary(edit rng, 10_000)
  entries = words[..entry_count].map(word => (word.clipped, word.whole))

  var names = List<Text>(), expected = List<Text>(), prose = ""
  for number in 0..name_count {
    a = words[rng.below(words.size)]
    b = words[rng.below(words.size)]
    names.push("{a.clipped}_{b.clipped}{number}")
    expected.push("{a.whole} {b.whole} {number}")
    prose.add("The {a.whole} {b.whole} is here. ".repeat(3))
  }

  labels = spellout.expand(names, Glossary.of(entries), prose)
  for at, text in expected {
    if labels[at].text != text { panic("expected {text}, but got {labels[at].explain()}") }
  }

  Console.print("labeled {names.size} names from {prose.size} bytes of prose")
}

fn check(name: Str, prose: Str, expected: Str) {
  for cut_apart in [false, true] {
    if spellout.expand([name], Glossary.empty(), prose, cut_apart: cut_apart)[0].text != expected {
      panic("the label of {name.first_bytes(20)}… is wrong")
    }
  }
}

// Eight blocks can each be cut in four ways, and nothing backs any of the 65,536 ways in all.
fn cut_pieces_with_many_ways() {
  var rng = random.new(1), blocks = List<Text>(), entries = List<(Text, Text)>()
  for letter in "bcdfghjk".chars {
    block = "{letter}l{letter}m{letter}n{letter}"
    blocks.push(block)
    for at in 2..=5 { entries += [(block[..at], "start"), (block[at..], "end")] }
  }

  names = List.filled_by(name_count, _ => {
    rng.shuffle(edit blocks)
    blocks.join("") + "car"
  })

  for label in spellout.expand(names, Glossary.of(entries), cut_apart: true) {
    if label.pieces[0].ways.size != 5 { panic("expected five ways, but got {label.explain()}") }
  }
}

fn main() {
  label_a_large_schema()
  cut_pieces_with_many_ways()
  check("cust_".repeat(100_000), "A customer.", "customer ".repeat(100_000).trim())
  check(
    "cust_customer_addr_address_".repeat(3_000),
    "",
    "customer customer address address ".repeat(3_000).trim(),
  )
  check("frm_dt_US_2-_".repeat(20_000), "The from date.", "from date US 2- ".repeat(20_000).trim())
  check("AA" + "ß".repeat(500_000), "", "AA" + "ß".repeat(500_000))
  check("of_".repeat(100_000), "of ".repeat(100_000), "of ".repeat(100_000).trim())
  check("x".repeat(1_000_000), "xa ".repeat(1_000), "x".repeat(1_000_000))
  check("9".repeat(1_000_000), "(".repeat(1_000_000), "9".repeat(1_000_000))
}
