// Checks that names which need cutting take at most three times as long as with underscores.
import random
import spellout { Glossary }
import ./clock { milliseconds }

const name_count = 10_000
const prose_size = 1_000_000
const most_slowdown = 3

// Whether the prose has a name's words side by side. If not, many names stay whole.
type Phrasing = backed | unbacked

// A made-up word of six or eight letters.
fn word(edit rng: random.Rng) -> Text {
  var text = ""
  for _ in 0..3 + rng.below(2) {
    text.add("{Char("bcdfgklmnprstvz"[rng.below(15)])}{Char("aeiou"[rng.below(5)])}")
  }

  text
}

// Each part of a name is a word, its start, or the word without its vowels.
fn part(edit rng: random.Rng, whole: Str) -> Text {
  match rng.below(3) {
    0 => whole
    1 => whole[..4]
    else => whole.split_in(ascii_set("aeiou")).list().join("")
  }
}

fn check(word_count: Int, part_count: Int, phrasing: Phrasing, rounds: Int) {
  var rng = random.new(1), divided = List<Text>(), prose = ""
  words = List.filled_by(word_count, _ => word(edit rng))
  while divided.size < name_count or prose.size < prose_size {
    var phrase = List.filled_by(part_count, _ => words[rng.below(words.size)])
    if prose.size < prose_size { prose.add("The {phrase.join(" ")} is here. ") }
    if phrasing is :unbacked { phrase = phrase.map(_ => words[rng.below(words.size)]) }
    if divided.size < name_count {
      divided.push(phrase.map(whole => part(edit rng, whole)).join("_").upper_ascii())
    }
  }

  // Other work can only add to a time, so the least of a few is the truest.
  together = divided.map(name => name.replace("_", ""))
  var plain = Int.max_value(), cutting = Int.max_value(), cut = 0
  for _ in 0..rounds {
    start = milliseconds()
    _ = spellout.expand(divided, Glossary.empty(), prose)
    middle = milliseconds()
    labels = spellout.expand(together, Glossary.empty(), prose, cut_apart: true)
    plain = min(plain, middle - start)
    cutting = min(cutting, milliseconds() - middle)
    cut = labels.count(label => label.pieces.size > 1)
  }

  Console.print("{part_count} of {word_count} words: {plain} ms, and {cutting} ms to cut {cut}")
  if cut < name_count / 2 { panic("most names should be cut") }
  if cutting > most_slowdown * plain { panic("cutting takes too long") }
}

fn main() {
  check(3_000, 3, :backed, rounds: 3)
  check(300, 2, :unbacked, rounds: 12)
  check(50, 10, :backed, rounds: 2)
}
