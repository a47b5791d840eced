fn phrases(text: Str) -> Text { runs(text).map(run => run.words.join(" ")).join("|") }

test "punctuation, function words and blank lines end a run" {
  expect phrases("Date of birth. The order is late, and/or lost")
    == "date of birth|the order|late|and|or lost"
  expect phrases("Billing\r\naddress\r\n\r\nvalue-added tax - paid")
    == "billing address|value added tax|paid"
  expect runs(each("", " ", "?!", "()")).is_empty()
}

test "a possessive is its word" {
  expect phrases("the customer's address, the 'vendor’s' name")
    == "the customer address|the|vendor|name"
}

test "field names and abbreviations aren't words" {
  quoted = each("cust_addr", "custAddr", "cust.addr", "`addr`", "ADDR", "addr2", "qty", "don't")
  expect phrases("see {quoted} today") == "see|today"
}

test "a text that's all capitals still has words" {
  expect phrases("CUSTOMER ADDRESS") == "customer address"
}

test "other alphabets have words" {
  expect phrases("Дата рождения; Nume\u{301}ro") == "дата рождения|numéro"
}

test "the wording has all that the runs leave out, apart from code" {
  expect wording("Bob's 2nd ID (not `x y`).").join("|") == "bob|2nd|id|(|not|`)."
  expect phrase_of("(net) amount (USD)").join("|") == "net|)|amount|(|usd"
  expect phrase_of("%").is_empty()
}

test "any text gives runs of words without digits or spaces" (text: Text) {
  for run in runs(text) {
    expect not run.words.is_empty()
    expect run.words.all(
      word => not word.is_empty() and word.char_list().all(c => letters.is_letter(c))
    )
  }
}
