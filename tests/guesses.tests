// Where guesses come from, and how they rank against meanings and whole words.
import spellout { Glossary }
import ./helpers { first_label, spelled }

test "the prose supplies words for prefixes, dropped vowels and contractions" {
  label = first_label("cust_ln2_amt", "Each customer pays the amount on a line.")
  expect label.text == "customer line 2 amount"
  forms =
    label.pieces.filter_map(piece => if piece.outcome is :chosen(it) { it.form } else { none })
  expect forms == [:prefix, :without_vowels, :contraction]
}

test "the glossary's meanings supply words too" {
  expect spelled("purch_dt", entries: [("po", "Purchase Order")]) == "purchase dt"
}

test "the glossary beats a guess, which is still offered" {
  piece = first_label("cust", "Customer. ".repeat(500), [("cust", "custodian")]).pieces[0]
  expect piece.text == "custodian"
  expect piece.alternatives.map(other => other.words) == ["customer"]
}

test "the glossary beats a guess in either case, even where a letter has two small forms" {
  entries: List<(Text, Text)> = [(each("ΠΟΣ", "ποσ", "πος"), "amount")]
  expect spelled(each("ΠΟΣ", "ποσ", "πος"), "Η ποσότητα.", entries) == "amount"
}

test "the prose chooses between two meanings in the glossary" {
  entries: List<(Text, Text)> = [("po", "purchase order"), ("po", "post office")]
  expect spelled("po", "A purchase order, or purchase orders by post.", entries) == "purchase order"
}

test "a meaning is counted where the prose has all of it, and nowhere else" {
  expect spelled("ns", "It shipped. ".repeat(4), [("ns", "not shipped"), ("ns", "new stock")])
    == "ns"
  prose = "Profit & loss. ".repeat(9) + "A price list. ".repeat(2)
  expect spelled("pl", prose, [("pl", "profit & loss"), ("pl", "price list")]) == "profit & loss"
}

test "a name is no evidence for a meaning that's spelled like its own piece" {
  expect spelled("ORD_NO", entries: [("no", "no"), ("no", "number")]) == "ORD NO"
}

test "a definition counts toward one of the glossary's meanings" {
  prose = "A purchase order (PO). " + "The post office. ".repeat(4)
  expect spelled("po", prose, [("po", "purchase order"), ("po", "post office")]) == "purchase order"
}

test "a tie stays as written, with the evidence for each side" {
  piece = first_label("Prod", "Products come from production.").pieces[0]
  expect piece.text == "Prod" and piece.outcome is :unclear
  expect piece.alternatives.map(other => other.words) == ["product", "production"]
  expect piece.alternatives.all(other => other.evidence == [:used(:prose(1))])
}

test "the caller says how many alternatives to list, which doesn't change the label" {
  count = each(0, 1, 2)
  [label] =
    spellout.expand(["prod"], Glossary.empty(), "product, production", count) else panic("one name")
  expect label.text == "prod" and label.pieces[0].alternatives.size == count
}

test "a whole word isn't lengthened" {
  expect spelled("count", "Country, country, country.") == "count"
  expect spelled("order_no", "An order note.") == "order no"
  expect spelled("ferr", "Ferr, ferry, ferry, ferry, ferry.") == "ferr"
  expect spelled("widget", "Widgets. ".repeat(20)) == "widget"
  expect spelled("rates", "Ratepayers. ".repeat(20)) == "rates"
  expect spelled("vitamin_d", "The vitamin dose. ".repeat(20)) == "vitamin d"
}

test "an abbreviation in the prose isn't taken for a word" {
  expect spelled("cust", "The cust_id column, or CUST, is the customer.") == "customer"
  expect spelled("cst", "See cust.", [("cust", "client")]) == "cst"
}

test "nor is any of several words in backticks" {
  code = each("`cust-addr`", "`select cust, addr from t`", "\n```\ncust\n\naddr\n```\n")
  expect spelled("cust_addr", "See {code} for a customer address.") == "customer address"
}

test "accents needn't be typed the same way" {
  expect spelled("RE\u{301}F_дт", "Référence. Дата.") == "référence дата"
}

test "a Greek abbreviation in capitals is guessed too" {
  expect spelled(each("ποσ", "ΠΟΣ"), "Η ποσότητα.") == "ποσότητα"
}

test "a piece can be a set of initials" {
  expect spelled("uom", "Give the unit of measure.") == "unit of measure"
  expect spelled("vat_amt", "The amount of value-added tax.") == "value added tax amount"
}

test "initials can skip a linking word that has the next one's letter" {
  prose = "The date of order approval (DOA). The date of arrival."
  expect spelled("doa", prose) == "date of order approval"
  expect spelled("rad", "Research and analysis division.") == "research and analysis division"
}

test "two initials have to be seen more than once" {
  expect first_label("po", "A purchase order.").pieces[0].outcome is :unknown
  expect spelled("po", "Purchase orders. A purchase order.") == "purchase order"
}

test "initials don't run across a sentence" {
  expect spelled("uom", "One unit. Of measure, nothing.") == "uom"
}
