// Numbering the headings that come out the same.
import spellout { Glossary, Numbering }
import ./helpers { headings, labels }

const customers: List<(Text, Text)> = [("cust", "customer"), ("no", "number")]

test "names that share a heading are numbered, if the caller asks" {
  found = labels("cust_no cust_number customer_number order_no", "", customers, number_shared: true)
  expect found.map(label => label.heading())
    == ["Customer number", "Customer number (2)", "Customer number (3)", "Order number"]
  expect found.all(label => label.is_complete())
  expect found[1].text == "customer number (2)" and found[1].pieces.size == 2
  expect headings("cust_no cust_number customer_number", "", customers)
    == ["Customer number", "Customer number", "Customer number"]
}

test "a numbered label says which name kept the plain heading" {
  found = labels("cust_no cust_number customer_number", "", customers, number_shared: true)
  expect found[0].numbering is none and not found[0].explain().contains("plain heading")
  expect found[1].explain().lines()[..2]
    == ["cust_number: customer number (2)", "  (2) was added, since cust_no kept the plain heading"]

  expect found[2].numbering == Numbering { number: 3, first_name: "cust_no" }
}

test "a long name is cited as it is in evidence" {
  long = "A" + "_".repeat(200)
  expect labels("{long} a", number_shared: true)[1].numbering?.first_name == "{long[..199]}…"
}

test "a name that's listed twice is one name" {
  expect headings("cust_no cust_no customer_number", "", customers, number_shared: true)
    == ["Customer number", "Customer number", "Customer number (2)"]
  expect headings("total TOTAL total", number_shared: true) == ["Total (2)", "Total", "Total (2)"]
}

test "the first name is the one that sorts first, wherever it's listed" {
  expect headings("customer_number cust_number cust_no", "", customers, number_shared: true)
    == ["Customer number (3)", "Customer number (2)", "Customer number"]
}

test "case is ignored as the glossary ignores it" {
  found = labels("XFR_FLG xfr_flg", number_shared: true)
  expect found.map(label => label.heading()) == ["XFR FLG", "Xfr flg (2)"]
  expect not found.any(label => label.is_complete())
  expect headings("ΟΔΟΣ οδος οδοσ", number_shared: true) == ["ΟΔΟΣ", "Οδος (2)", "Οδοσ (3)"]
  expect headings("cafe\u{301} café", number_shared: true) == ["Cafe\u{301}", "Café (2)"]
  expect headings("STRASSE straße", number_shared: true) == ["STRASSE", "Straße"]
}

test "capitals that are kept don't set a heading apart, but a minus does" {
  expect headings("US_sales us_sales US_SALES", number_shared: true)
    == ["US sales (2)", "Us sales (3)", "Us sales"]
  expect headings("CD4-_count CD4_count cd4-_count", number_shared: true)
    == ["CD 4- count", "CD 4 count", "Cd 4- count (2)"]
}

test "headings are compared, and not texts" {
  expect headings("ixq ıxq", number_shared: true) == ["Ixq", "Ixq (2)"]
}

test "each shared heading is counted separately" {
  expect headings("addr1 addr2 addr_1 addr_2", "", [("addr", "address")], number_shared: true)
    == ["Address 1", "Address 2", "Address 1 (2)", "Address 2 (2)"]
}

test "a number is skipped if another name has that heading" {
  expect spellout.expand(["TOTAL", "total", "total (2)"], Glossary.empty(), number_shared: true)
      .map(label => label.heading())
    == ["Total", "Total (3)", "Total (2)"]
  names: List<Text> = ["XQ", "Xq", "xq", "XQ (3)", "xq (3)", "xq (4)"]
  expect spellout.expand(names, Glossary.empty(), number_shared: true).map(label => label.heading())
    == ["XQ", "Xq (2)", "Xq (5)", "XQ (3)", "Xq (3) (2)", "Xq (4)"]
  expect headings("TOTAL total xq", "", [("xq", "TOTAL (2)")], number_shared: true)
    == ["Total", "Total (3)", "TOTAL (2)"]
}

test "a name with no pieces can be numbered too" {
  expect spellout.expand(["", "A", "_", "__"], Glossary.of([("a", "_")]), number_shared: true)
      .map(label => label.heading())
    == ["", "_", "_ (2)", "__"]
}

test "headings are compared after any cutting" {
  expect headings("SHIPDATE ShipDate", number_shared: true) == ["SHIPDATE", "Ship date"]
  expect headings("SHIPDATE ShipDate", cut_apart: true, number_shared: true)
    == ["Ship date", "Ship date (2)"]
}
