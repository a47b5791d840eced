fn split_up(glossary: Glossary, name: Str) -> Text {
  glossary.split(name).map(piece => piece.written).join("|")
}

test "an entry is found whatever its case" {
  glossary = Glossary.of([("Cust", " customer \n account "), ("kwh", "kilowatt hours")])
  expect glossary.meanings(each("cust", "CUST")) == ["customer account"]
  expect glossary.meanings("kWh") == ["kilowatt hours"]
  expect glossary.meanings("cus").is_empty()
}

test "a name may leave out an entry's separators, but not add its own" {
  glossary = Glossary.of([("ord_no", "order number"), ("mid", "middle")])
  expect glossary.meanings(each("ord_no", "OrdNo", "ORDNO", "ord-no")) == ["order number"]
  expect glossary.meanings(each("m_id", "or_dno")).is_empty()
}

test "each meaning is given once, whatever the order of the entries" {
  glossary = Glossary.of([("st", "street"), ("ST", "state"), ("st.", "street")])
  expect glossary.meanings("st") == ["state", "street"]
}

test "the first entry in a name is taken, and then the longest" {
  glossary = Glossary.of([("a_b", "x"), ("a_b_c", "y"), ("c_d", "z"), ("b2b", "trade")])
  expect split_up(glossary, "a_b_c_d") == "a_b_c|d"
  expect split_up(glossary, "a_b_e_c_d") == "a_b|e|c_d"
  expect split_up(glossary, "isB2B_b2") == "is|B2B|b|2"
}

test "a blank abbreviation or meaning is refused" {
  expect Glossary.of([("a", "b"), (each("", "_ "), "c")]) fails :blank_abbreviation(1)
  expect Glossary.of([("a", each("", " \t", "\u{a0}"))]) fails :blank_meaning(0)
}

test "an abbreviation always finds its own entry" (abbreviation: Text) {
  if split.tokens(abbreviation).is_empty() { return }
  glossary = Glossary.of([(abbreviation, "meaning")])
  pieces = glossary.split(abbreviation)
  expect pieces.size == 1
  expect glossary.meanings(pieces[0].written) == ["meaning"]
}
