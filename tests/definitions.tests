// Defines abbreviations in the prose, among rivals that they fit too.
import random
import unicode
import ./helpers { spelled }

// Plain words, function words, capitals, a clipped word and one that the glossary has.
const words: List<Text> = [
  "stock", "Sales", "orders", "not", "your", "as", "ID", "qty", "cardiac", "état",
]

const spaces: List<Text> = [" ", "", "\n", "\u{a0}"]

test "initials mean what the prose defines them as" (seed: u32) {
  var rng = random.new(seed), phrase = List<Text>()
  for _ in 0..2 + rng.below(3) { phrase.push(words[rng.below(words.size)]) }
  initials = phrase.map(word => copy word.first_chars(1)).join("")
  rival = phrase.map(word => "{word.first_chars(1)}uxel").join(" ")

  prose = "The {phrase.join(" ")}{spaces[rng.below(spaces.size)]}({initials.upper_ascii()}). "
    + "The {rival}. ".repeat(rng.below(9))
  expect spelled(initials.lower_ascii(), prose, [("cardiac", "heart")])
    == phrase.join(" ").lower_ascii()
}

const long_words: List<Text> = ["database", "Hemoglobin", "température", "συστηματος", "between"]

test "capitals define a word just when they start it and are in it in order" (seed: u32) {
  var rng = random.new(seed)
  word = long_words[rng.below(long_words.size)]
  letters = unicode.upper(word).char_list()

  // The last letter is left out, since the word without it may be its singular.
  var positions = List.filled_by(1 + rng.below(4), _ => rng.below(letters.size - 1))
  if rng.below(4) > 0 { positions = Set.of(positions + [0]).keys().sorted() }
  capitals = positions.map(at => "{letters[at]}").join("")

  var found = 0
  for letter in letters {
    if found < positions.size and letter == letters[positions[found]] { found += 1 }
  }

  fits = positions.size >= 2 and letters[positions[0]] == letters[0] and found == positions.size
  prose = "See: {word}{spaces[rng.below(spaces.size)]}({capitals}). "
    + "The {unicode.lower(capitals)}uxel. ".repeat(rng.below(9))
  expect (capitals, spelled(capitals, prose) == unicode.lower(word)) == (capitals, fits)
}
