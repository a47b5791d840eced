fn found_in(text: Str) -> Definitions { find(prose.cased_wording(text), prose.runs(text)) }

test "only one word in parentheses is defined" {
  expect found_in("date of birth (DOB)")["dob".char_list()]
    == [Definition { words: ["date", "of", "birth"], form: :initials }]
  expect found_in("ingot (in grams)").is_empty()
}

test "a definition doesn't reach over punctuation or a number" {
  text = each("unit, price (UP)", "unit\n\nprice (UP)", "unit p2 (UP)", "(UP)")
  expect found_in(text).is_empty()
}

test "a word isn't defined as its plural, or as a field name" {
  expect found_in("{each("widgets", "widgetId", "WIDGETID")} (Widget)").is_empty()
  expect found_in("a {each("widgets", "widgetId", "WIDGETID")} (WIDGET)").is_empty()
}
