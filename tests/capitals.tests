// What a name's capitals change, and what they don't.
import spellout { Glossary }
import unicode
import ./helpers { first_label, headings }

const phrases: List<Text> = [
  "ποσοτητα πωλησης",
  "κοστος συστηματος",
  "δικαιουχος σταθερος συνολικος",
  "дата рождения",
  "état résumé",
  "customer address",
]

// Every way of keeping the first character and up to three more.
fn clippings(chars: [Char]) -> List<Text> {
  var found: List<Text> = ["{chars[0]}"]
  for c in chars[1..].filter(c => c != ' ') {
    found += found.filter(one => one.char_count() < 4).map(one => "{one}{c}")
  }

  found
}

fn guesses(names: [Text], prose: Str) -> List<List<(Text, Int)>> {
  spellout.expand(names, Glossary.empty(), prose).map(label => {
    helpers.readings(label.pieces[0]).map(one => (one.words, one.score))
  })
}

test "a piece has the same guesses in capitals as in small letters" {
  phrase = each(phrases)
  names = clippings(phrase.char_list())
  capitals = names.map(name => unicode.upper(name))
  initials = phrase.words().map(word => unicode.upper(word.first_chars(1))).join("")
  prose = "{phrase} ({initials})"
  expect guesses(capitals, prose) == guesses(names, prose)
}

test "an ß among capitals divides nothing" {
  prose = "Die straße ist da."
  expect headings("STRAßE STRAßE_ID", prose) == ["Straße", "Straße id"]
  expect first_label(each("STRAßE", "STRAßE_ID"), prose).is_complete()
  expect first_label("STRAßE", prose).pieces.size == 1
}

test "a short whole word keeps its capitals, if they stand out in its name" {
  expect headings("US_sales IT_cost orderID TYPE_A US_SALES ORDER_id")
    == ["US sales", "IT cost", "Order ID", "Type A", "Us sales", "Order id"]
  expect headings("vitamin_A vitamin_B") == ["Vitamin A", "Vitamin B"]
  expect headings("type_O", "", [("op", "O positive")]) == ["Type O"]
  expect headings("order_ids ORDER_IDS orderIDs", "Each order includes a date.")
    == ["Order ids", "Order ids", "Order IDs"]
}

test "a meaning, a guess and the parts of a cut don't" {
  expect headings("US_sales", "", [("us", "United States")]) == ["United States sales"]
  expect headings("due_AMT", "The amount.") == ["Due amount"]
  expect headings("SHIPTO_date", cut_apart: true) == ["Ship to date"]
}

test "a piece beside a cut still does, if its own name has a small letter" {
  expect headings("SHIPTO_US_zone SHIPDATE2-_ID", cut_apart: true)
    == ["Ship to US zone", "Ship date 2- id"]
}

// Where a whole word keeps its capitals.
type Keeping = everywhere | beside_a_small_letter | nowhere

// A piece, and whether it has a small letter.
const pieces: List<(Text, Keeping, Bool)> = [
  ("A", :everywhere, false),
  ("E\u{301}", :everywhere, false),
  ("US", :beside_a_small_letter, false),
  ("TAX", :beside_a_small_letter, false),
  ("E\u{301}TÉ", :beside_a_small_letter, false),
  ("ΦΩΣ", :beside_a_small_letter, false),
  ("İL", :beside_a_small_letter, false),
  ("MAß", :beside_a_small_letter, false),
  ("IDs", :beside_a_small_letter, true),
  ("FEEs", :beside_a_small_letter, true),
  ("DATE", :nowhere, false),
  ("GRÖßE", :nowhere, false),
  ("DATEs", :nowhere, true),
  ("As", :nowhere, true),
  ("Tax", :nowhere, true),
  ("größe", :nowhere, true),
  ("日付", :nowhere, false),
  ("ⅷ", :nowhere, false),
  ("2nd", :nowhere, true),
]

test "any two pieces keep just the capitals that they should, and nothing else changes" {
  pair = [each(pieces), each(pieces)]
  name = pair.map(piece => piece.0).join("_")
  prose = "Été, é, φως, İl, maß, größe, 日付."
  label = first_label(name, prose)
  lowered = first_label(unicode.lower(name), prose)
  expect label.is_complete() and unicode.lower(label.text) == lowered.text
  for at, (written, keeping, _) in pair {
    is_kept =
      keeping is :everywhere or (keeping is :beside_a_small_letter and pair.any(piece => piece.2))
    expect label.pieces[at].text
      == if is_kept { unicode.nfc(written) } else { lowered.pieces[at].text }
    expect helpers.readings(label.pieces[at]) == helpers.readings(lowered.pieces[at])
  }
}
