// Defines some initials in the prose, among rivals that have the same ones.
import random
import ./helpers { spelled }

// Plain words, function words, capitals, a clipped word and one that the glossary has.
const words: List<Text> = [
  "stock", "Sales", "orders", "not", "your", "as", "ID", "qty", "cardiac", "état",
]

const spaces: List<Text> = [" ", "", "\n", "\u{a0}"]

test "initials mean what the prose defines them as" (seed: u32) {
  var rng = random.new(seed), phrase = List<Text>()
  for _ in 0..2 + rng.below(3) { phrase.push(words[rng.below(words.size)]) }
  initials = phrase.map(word => copy word.first_chars(1)).join("")
  rival = phrase.map(word => "{word.first_chars(1)}uxel").join(" ")

  prose = "The {phrase.join(" ")}{spaces[rng.below(spaces.size)]}({initials.upper_ascii()}). "
    + "The {rival}. ".repeat(rng.below(9))
  expect spelled(initials.lower_ascii(), prose, [("cardiac", "heart")])
    == phrase.join(" ").lower_ascii()
}
