// What a name's capitals change, and what they don't.
import spellout { Glossary }
import unicode
import ./helpers { first_label, headings }

const phrases: List<Text> = [
  "ποσοτητα πωλησης",
  "κοστος συστηματος",
  "δικαιουχος σταθερος συνολικος",
  "дата рождения",
  "état résumé",
  "customer address",
]

// Every way of keeping the first character and up to three more.
fn clippings(chars: [Char]) -> List<Text> {
  var found: List<Text> = ["{chars[0]}"]
  for c in chars[1..].filter(c => c != ' ') {
    found += found.filter(one => one.char_count() < 4).map(one => "{one}{c}")
  }

  found
}

fn guesses(names: [Text], prose: Str) -> List<List<(Text, Int)>> {
  spellout.expand(names, Glossary.empty(), prose).map(label => {
    helpers.readings(label.pieces[0]).map(one => (one.words, one.score))
  })
}

test "a piece has the same guesses in capitals as in small letters" {
  phrase = each(phrases)
  names = clippings(phrase.char_list())
  capitals = names.map(name => unicode.upper(name))
  initials = phrase.words().map(word => unicode.upper(word.first_chars(1))).join("")
  prose = "{phrase} ({initials})"
  expect guesses(capitals, prose) == guesses(names, prose)
}

test "an ß among capitals divides nothing" {
  prose = "Die straße ist da."
  expect headings("STRAßE STRAßE_ID", prose) == ["Straße", "Straße id"]
  expect first_label(each("STRAßE", "STRAßE_ID"), prose).is_complete()
  expect first_label("STRAßE", prose).pieces.size == 1
}

test "a short whole word keeps its capitals, if they stand out in its name" {
  expect headings("US_sales IT_cost orderID TYPE_A US_SALES ORDER_id")
    == ["US sales", "IT cost", "Order ID", "Type A", "Us sales", "Order id"]
  expect headings("vitamin_A vitamin_B") == ["Vitamin A", "Vitamin B"]
  expect headings("type_O", "", [("op", "O positive")]) == ["Type O"]
  expect headings("order_ids ORDER_IDS orderIDs", "Each order includes a date.")
    == ["Order ids", "Order ids", "Order IDs"]
}

test "a meaning, a guess and the parts of a cut don't" {
  expect headings("US_sales", "", [("us", "United States")]) == ["United States sales"]
  expect headings("due_AMT", "The amount.") == ["Due amount"]
  expect spellout.expand(["SHIPTO_date"], Glossary.empty(), cut_apart: true)[0].heading()
    == "Ship to date"
}
