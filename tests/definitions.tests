// Abbreviations that the prose defines, often among rivals that they fit too.
import random
import unicode
import ./helpers { first_label, headings, spelled }

test "a definition in the prose beats other guesses and a whole word, but not the glossary" {
  prose = "Each late sales order (SO) has a quantity (qty). " + "Software quality. ".repeat(500)
  expect spelled("so_qty", prose) == "sales order quantity"
  expect spelled("so_qty", prose, [("so", "stock out")]) == "stock out quantity"
}

test "a definition holds even if no guess could use its words" {
  expect spelled("dba", "Doing business as (DBA). A default billing address.")
    == "doing business as"
  prose = "The cardiac output (CO). " + "A change order. ".repeat(2)
  expect spelled("co", prose, [("cardiac", "heart")]) == "cardiac output"
  expect spelled("so", "A sales order\u{a0}(SO).") == "sales order"
}

test "two definitions tie, unless they differ only by a plural" {
  expect spelled("po", "Purchase orders (PO). A purchase order (po).") == "purchase order"
  expect spelled("po", "A purchase order (PO). A post office (PO).") == "po"
}

test "parentheses define nothing unless they hold the words' letters in order" {
  expect spelled("net", "The nightly total (net).") == "net"
  expect spelled("txn", "A transaction (txn).") == "txn"
}

test "capitals in parentheses define the word before them, if it has their letters in order" {
  prose = "The database (DB) holds each electrocardiogram (ECG) and head circumference (cm)."
  expect headings("db_name ecg_date head_cm", prose)
    == ["Database name", "Electrocardiogram date", "Head cm"]
  expect not first_label("head_cm", prose).is_complete()
  expect first_label("db", prose).pieces[0].outcome is :chosen(reading)
    and reading.form is :contraction
  expect spelled("wo", "With or without (WO).") == "without"
}

test "a definition in one of the usual forms comes first, wherever it is" {
  expect spelled("db", "The daily database (DB).") == "database"
  expect spelled("dd", "The daily dividend (DD).") == "daily dividend"
  prose = "Each electrocardiogram (ECG). ".repeat(9)
  other = "An export credit guarantee (ECG). "
  expect spelled("ecg", each(prose + other, other + prose)) == "export credit guarantee"
}

test "a word in capitals doesn't define itself" {
  expect spelled("wdg", "A widget (WIDGET).") == "widget"
}

// Plain words, function words, capitals, a clipped word and one that the glossary has.
const words: List<Text> = [
  "stock", "Sales", "orders", "not", "your", "as", "ID", "qty", "cardiac", "état",
]

const spaces: List<Text> = [" ", "", "\n", "\u{a0}"]

test "initials mean what the prose defines them as" (seed: u32) {
  var rng = random.new(seed), phrase = List<Text>()
  for _ in 0..2 + rng.below(3) { phrase.push(words[rng.below(words.size)]) }
  initials = phrase.map(word => copy word.first_chars(1)).join("")
  rival = phrase.map(word => "{word.first_chars(1)}uxel").join(" ")

  prose = "The {phrase.join(" ")}{spaces[rng.below(spaces.size)]}({initials.upper_ascii()}). "
    + "The {rival}. ".repeat(rng.below(9))
  expect spelled(initials.lower_ascii(), prose, [("cardiac", "heart")])
    == phrase.join(" ").lower_ascii()
}

const long_words: List<Text> = ["database", "Hemoglobin", "température", "συστηματος", "between"]

test "capitals define a word just when they start it and are in it in order" (seed: u32) {
  var rng = random.new(seed)
  word = long_words[rng.below(long_words.size)]
  letters = unicode.upper(word).char_list()

  // The last letter is left out, since the word without it may be its singular.
  var positions = List.filled_by(1 + rng.below(4), _ => rng.below(letters.size - 1))
  if rng.below(4) > 0 { positions = Set.of(positions + [0]).keys().sorted() }
  capitals = positions.map(at => "{letters[at]}").join("")

  var found = 0
  for letter in letters {
    if found < positions.size and letter == letters[positions[found]] { found += 1 }
  }

  fits = positions.size >= 2 and letters[positions[0]] == letters[0] and found == positions.size
  prose = "See: {word}{spaces[rng.below(spaces.size)]}({capitals}). "
    + "The {unicode.lower(capitals)}uxel. ".repeat(rng.below(9))
  expect (capitals, spelled(capitals, prose) == unicode.lower(word)) == (capitals, fits)
}
