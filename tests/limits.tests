// The limits that README.md gives, each with what it says a caller can do.
import spellout { Glossary }
import ./helpers { first_label, spelled }

test "an entry that drops digits is followed by the piece" {
  expect spelled("q1", "", [("q1", "first quarter")]) == "first quarter (q1)"
  expect spelled("q1", "", [("q1", "1st quarter")]) == "1st quarter"
}

test "two meanings need something to choose between them" {
  entries: List<(Text, Text)> = [("st", "street"), ("st", "status")]
  expect spelled("order_st", "", entries) == "order st"
  expect spelled("order_st", "The order status.", entries) == "order status"
  expect spelled("order_st", "", entries + [("order_st", "order status")]) == "order status"
}

test "a word that only a name has is judged by its looks" {
  expect spelled("veh_no vehicleid") == "vehicleid no"
  expect spelled("veh_no vehicleid", "A vehicle.") == "vehicle no"
  expect spelled("trans transaction") == "trans"
  expect spelled("trans transaction", "A transaction.") == "transaction"
}

test "an abbreviation that the prose uses like a word counts as whole" {
  label = first_label("descr", "descr: the description")
  expect label.text == "descr" and label.is_complete()
  expect spelled("descr", "`descr`: the description") == "description"
  expect spelled("len", "A lens has a length.") == "len"
  expect spelled("len", "A lens has a length.", [("len", "length")]) == "length"
}

test "a name that's all capitals loses those of a short word" {
  expect spelled("US_SALES") == "us sales"
  expect spelled("US_SALES", "", [("us", "US")]) == "US sales"
}

test "a name makes a plural of a word that doesn't end in us or is" {
  prose = "The lens type is kept."
  expect spelled("ln_typ focal_len", prose) == "len type"
  expect spelled("ln_typ focal_len", prose, [("len", "length")]) == "lens type"
}

test "a word such as from is only guessed beside a neighbor, and one such as about never is" {
  prose = "The form is dated from the start date."
  expect spelled("frm_dt", prose) == "form date"
  expect spelled("frm_dt", prose + " The from date.") == "from date"
  expect spelled("abt_tax", "It's about tax.") == "abt tax"
  expect spelled("abt_tax", "", [("abt", "about")]) == "about tax"
}

test "a real word that nothing supplies can be cut wrongly" {
  (word, wrong) = each(("passport", "pass port"), ("passports", "pass ports"))
  cut = spellout.expand([word], Glossary.empty(), cut_apart: true)[0]
  expect cut.text == wrong and cut.is_complete() and cut.pieces[0].cut_from == [word]
  expect spellout.expand([word], Glossary.empty(), "The {word}.", cut_apart: true)[0].text == word
  expect spellout.expand([word], Glossary.of([(word, word)]), cut_apart: true)[0].text == word
}

test "the glossary doesn't decide where a name is split" {
  entries: List<(Text, Text)> = [("sku", "stock unit"), ("st", "street")]
  expect spelled("SKUIsActive", "", entries) == "SKUIs active"
  expect spelled("addr1St", "", entries) == "addr 1St"
  expect spelled("SKU_IsActive", "", entries) == "stock unit is active"
  expect spelled("addr1_St", "", entries) == "addr 1 street"
  expect spelled("SKUIsActive", "", [("SKUIs", "stock unit is")]) == "stock unit is active"
}

test "an entry covers letters that capitals divide, unless a closer one does" {
  expect spelled("tempInC", "", [("inc", "income")]) == "temp income"
  expect spelled("tempInC", "", [("inc", "income"), ("in_c", "in Celsius")]) == "temp in Celsius"
}
