// How a label is put together from its pieces and the glossary's meanings.
import spellout { Glossary }
import ./helpers { first_label, headings, spelled }

test "the glossary spells out a name" {
  entries: List<(Text, Text)> = [("cust", "customer"), ("addr", "address"), ("ln", "line")]
  label = first_label(each("cust_addr_ln2", "CUST_ADDR_LN_2", "custAddrLn2"), entries: entries)
  expect label.text == "customer address line 2" and label.is_complete()
  expect label.heading() == "Customer address line 2"
}

test "a piece that nothing fits stays as written, and a common word loses its capitals" {
  label = first_label("XqZ_NAME_007")
  expect label.text == "Xq Z name 007" and not label.is_complete()
  expect label.pieces[0].outcome is :unknown and label.pieces[3].outcome is :verbatim
}

test "two meanings with nothing between them are both offered" {
  piece = first_label("ST", entries: [("st", "street"), ("st", "state")]).pieces[0]
  expect piece.text == "ST" and piece.outcome is :unclear
  expect piece.alternatives.map(other => other.words) == ["state", "street"]
}

test "a meaning can't lose or change a number" {
  expect spelled("q1", entries: [("q1", "quarter 1")]) == "quarter 1"
  expect spelled("Q1", entries: [("q1", "first quarter")]) == "first quarter (Q1)"
  expect spelled("q01", entries: [("q01", "quarter 1")]) == "quarter 1 (q01)"
  expect spelled("a1_2", entries: [("a1_2", "area 12")]) == "area 12 (a1_2)"
  expect spelled("sqm", entries: [("sqm", "m2")]) == "m2"
}

test "nor can it lose or add a number's point or sign" {
  (name, meaning) = each(
    ("t_-40", "temperature 40"),
    ("t_-40", "temperature-40"),
    ("t40", "temperature -40"),
    ("pm2.5", "particles 2 to 5"),
    ("pm25", "particles 2.5"),
    ("p_.05", "probability 05"),
  )
  expect spelled(name, entries: [(name, meaning)]) == "{meaning} ({name})"
}

test "a meaning that has the same numbers stands alone" {
  (name, meaning) = each(
    ("t_-40", "temperature -40"),
    ("pm2.5", "particles under 2.5 microns."),
    ("cv19", "COVID-19"),
    ("1ST_QTR", "1st quarter"),
    ("q1", "1st quarter"),
  )
  expect spelled(name, entries: [(name, meaning)]) == meaning
}

test "a meaning may put a hyphen or a point where the name separates two numbers" {
  (name, meaning) = each(
    ("age_18_24", "Age 18-24"),
    ("pm2_5", "PM2.5"),
    ("due_2024_01_31", "Due 2024-01-31"),
    ("t_-5__.5", "From -5-.5"),
    ("grade_1_2nd", "Grade 1-2nd"),
  )
  expect headings(name, "", [(name, meaning)]) == [meaning]
}

test "any other change to a number still shows the piece" {
  (name, meaning) = each(
    ("pm25", "PM2.5"),
    ("t_-40", "Temperature 40"),
    ("a_5", "Angle -5"),
    ("v2.5", "Version 2-5"),
    ("t_1_-5", "From 1-5"),
    ("t_1_5", "From 1 -5"),
    ("t_1_5", "From 1-.5"),
    ("a1b2", "Area 1-2"),
    ("a1+2", "Area 1-2"),
    ("1st_2", "Grade 1-2"),
    ("2nd_1_2", "Grade 2 1-2nd"),
  )
  expect headings(name, "", [(name, meaning)]) == ["{meaning} ({name})"]
}

test "a meaning can't lose the ending of 1st" {
  expect spelled("1st_qtr", entries: [("1st_qtr", "quarter 1")]) == "quarter 1 (1st_qtr)"
}

test "an entry for two numbers doesn't cover the one that they'd make together" {
  entries: List<(Text, Text)> = [("q1_1", "age of first child")]
  expect spelled("q11", entries: entries) == "q 11"
  expect spelled("Q1_1", entries: entries) == "age of first child (Q1_1)"
  expect spelled("q11", entries: entries + [("q11", "income")]) == "income (q11)"
}

test "an entry with a separator doesn't swallow a common word" {
  entries: List<(Text, Text)> = [
    ("val_id", "value ID"),
    ("p_age", "patient age"),
    ("ord_no", "order number"),
  ]

  expect headings("is_valid PAGE ValId p_age ORDNO", "", entries)
    == ["Is valid", "Page", "Value ID", "Patient age", "Order number"]
  expect spelled("is_valid", entries: [("is_val_id", "is a value ID")]) == "is valid"
  expect spelled("no", entries: [(each("no.", "_no"), "number")]) == "number"
}

test "only the entries that are divided like a piece count, if there are any" {
  entries: List<(Text, Text)> = [
    ("mid", "middle"),
    ("m_id", "merchant ID"),
    ("inc", "income"),
    ("in_c", "in Celsius"),
  ]

  expect headings("mid MID m_id mId inc heightInC", "", entries)
    == ["Middle", "Middle", "Merchant ID", "Merchant ID", "Income", "Height in Celsius"]
  expect spelled("heightInC", entries: [("inc", "income")]) == "height income"
}

test "symbols stay where they were, unless the glossary has them" {
  expect spelled("amt(usd)_1,000_%", entries: [("amt", "amount")]) == "amount(usd) 1,000 %"
  expect spelled("order#", entries: [("#", "number")]) == "order number"
  expect spelled("rate(%)", entries: [("%", "percent")]) == "rate(percent)"
}

test "a name with no pieces is its own label" {
  name = each("", "__")
  expect spelled(name) == name and first_label(name).heading() == name
  expect spellout.expand([], Glossary.empty()).is_empty()
}

test "a heading leaves a first word that has capitals alone" {
  expect first_label("ph_level", entries: [("ph", "pH")]).heading() == "pH level"
  expect first_label("état_2").heading() == "État 2"
}

test "capitals after a symbol don't belong to a heading's first word" {
  expect first_label("amt(USD)", "The amount.").heading() == "Amount(USD)"
  expect first_label("price/SKU").heading() == "Price/SKU"
}

test "an explanation gives each kind of evidence, and passes over a number" {
  label =
    first_label("qty_purch_whs_xq_2 warehouse", "A quantity (qty).", [("po", "purchase order")])
  expect label.explain() == """
    qty_purch_whs_xq_2: quantity purchase warehouse xq 2
      qty = quantity (8 points: a word without its vowels and some other letters; defined in the prose; used 1 time in the prose)
      purch = purchase (5 points: a prefix; used in a meaning in the glossary)
      whs = warehouse (6 points: a word without its vowels and some other letters; used in the name warehouse)
      xq fits nothing
    """
}
