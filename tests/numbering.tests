// Numbering the headings that come out the same.
import spellout { Glossary, Label, Numbering }
import ./helpers

fn labels(names: [Text], entries: [(Text, Text)] = [], cut_apart: Bool = false) -> List<Label> {
  spellout.expand(names, Glossary.of(entries), cut_apart: cut_apart, number_shared: true)
}

fn headings(names: [Text], entries: [(Text, Text)] = [], cut_apart: Bool = false) -> List<Text> {
  labels(names, entries, cut_apart).map(label => label.heading())
}

const customers: List<(Text, Text)> = [("cust", "customer"), ("no", "number")]

test "names that share a heading are numbered, if the caller asks" {
  found = labels(["cust_no", "cust_number", "customer_number", "order_no"], customers)
  expect found.map(label => label.heading())
    == ["Customer number", "Customer number (2)", "Customer number (3)", "Order number"]
  expect found.all(label => label.is_complete())
  expect found[1].text == "customer number (2)" and found[1].pieces.size == 2
  expect helpers.headings("cust_no cust_number customer_number", "", customers)
    == ["Customer number", "Customer number", "Customer number"]
}

test "a numbered label says which name kept the plain heading" {
  found = labels(["cust_no", "cust_number", "customer_number"], customers)
  expect found[0].numbering is none and not found[0].explain().contains("plain heading")
  expect found[1].explain().lines()[..2]
    == ["cust_number: customer number (2)", "  (2) was added, since cust_no kept the plain heading"]

  expect found[2].numbering == Numbering { number: 3, first_name: "cust_no" }
}

test "a long name is cited as it is in evidence" {
  long = "A" + "_".repeat(200)
  expect labels([long, "a"])[1].numbering?.first_name == "{long[..199]}…"
}

test "a name that's listed twice is one name" {
  expect headings(["cust_no", "cust_no", "customer_number"], customers)
    == ["Customer number", "Customer number", "Customer number (2)"]
  expect headings(["total", "TOTAL", "total"]) == ["Total (2)", "Total", "Total (2)"]
}

test "the first name is the one that sorts first, wherever it's listed" {
  expect headings(["customer_number", "cust_number", "cust_no"], customers)
    == ["Customer number (3)", "Customer number (2)", "Customer number"]
}

test "case is ignored as the glossary ignores it" {
  found = labels(["XFR_FLG", "xfr_flg"])
  expect found.map(label => label.heading()) == ["XFR FLG", "Xfr flg (2)"]
  expect not found.any(label => label.is_complete())
  expect headings(["ΟΔΟΣ", "οδος", "οδοσ"]) == ["ΟΔΟΣ", "Οδος (2)", "Οδοσ (3)"]
  expect headings(["cafe\u{301}", "café"]) == ["Cafe\u{301}", "Café (2)"]
  expect headings(["STRASSE", "straße"]) == ["STRASSE", "Straße"]
}

test "headings are compared, and not texts" {
  expect headings(["ixq", "ıxq"]) == ["Ixq", "Ixq (2)"]
}

test "each shared heading is counted separately" {
  expect headings(["addr1", "addr2", "addr_1", "addr_2"], [("addr", "address")])
    == ["Address 1", "Address 2", "Address 1 (2)", "Address 2 (2)"]
}

test "a number is skipped if another name has that heading" {
  expect headings(["TOTAL", "total", "total (2)"]) == ["Total", "Total (3)", "Total (2)"]
  expect headings(["XQ", "Xq", "xq", "XQ (3)", "xq (3)", "xq (4)"])
    == ["XQ", "Xq (2)", "Xq (5)", "XQ (3)", "Xq (3) (2)", "Xq (4)"]
  expect headings(["TOTAL", "total", "xq"], [("xq", "TOTAL (2)")])
    == ["Total", "Total (3)", "TOTAL (2)"]
}

test "a name with no pieces can be numbered too" {
  expect headings(["", "A", "_", "__"], [("a", "_")]) == ["", "_", "_ (2)", "__"]
}

test "headings are compared after any cutting" {
  expect headings(["SHIPDATE", "ShipDate"]) == ["SHIPDATE", "Ship date"]
  expect headings(["SHIPDATE", "ShipDate"], cut_apart: true) == ["Ship date", "Ship date (2)"]
}

test "the plurals that are spared stay so" {
  found = labels(["payables", "percentages", "memberships", "TOTALORDERS", "HOMEPAGES"], [], true)
  expect found.map(label => label.heading())
    == ["Payables", "Percentages", "Memberships", "Total orders", "Home pages"]
  expect found[..3].all(label => label.pieces.size == 1 and not label.is_complete())
}
