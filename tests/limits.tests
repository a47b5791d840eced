// The limits that README.md gives, each with what it says a caller can do.
import spellout { Glossary }
import ./helpers { first_label, headings, spelled }

test "an entry that drops digits is followed by the piece" {
  expect spelled("q1", "", [("q1", "first quarter")]) == "first quarter (q1)"
  expect spelled("q1", "", [("q1", "1st quarter")]) == "1st quarter"
}

test "two meanings need something to choose between them" {
  entries: List<(Text, Text)> = [("st", "street"), ("st", "status")]
  expect spelled("order_st", "", entries) == "order st"
  expect spelled("order_st", "The order status.", entries) == "order status"
  expect spelled("order_st", "", entries + [("order_st", "order status")]) == "order status"
}

test "a word that only a name has is judged by its looks" {
  expect spelled("veh_no vehicleid") == "vehicleid no"
  expect spelled("veh_no vehicleid", "A vehicle.") == "vehicle no"
  expect spelled("trans transaction") == "trans"
  expect spelled("trans transaction", "A transaction.") == "transaction"
}

test "an abbreviation that the prose uses like a word counts as whole" {
  label = first_label("descr", "descr: the description")
  expect label.text == "descr" and label.is_complete()
  expect spelled("descr", "`descr`: the description") == "description"
  expect spelled("len", "A lens has a length.") == "len"
  expect spelled("len", "A lens has a length.", [("len", "length")]) == "length"
}

test "a name that's all capitals loses those of a short word" {
  expect spelled("US_SALES") == "us sales"
  expect spelled("US_SALES", "", [("us", "US")]) == "US sales"
}

test "a name makes a plural of a word that doesn't end in us or is" {
  prose = "The lens type is kept."
  expect spelled("ln_typ focal_len", prose) == "len type"
  expect spelled("ln_typ focal_len", prose, [("len", "length")]) == "lens type"
}

test "a word such as from is only guessed beside a neighbor, and one such as about never is" {
  prose = "The form is dated from the start date."
  expect spelled("frm_dt", prose) == "form date"
  expect spelled("frm_dt", prose + " The from date.") == "from date"
  expect spelled("abt_tax", "It's about tax.") == "abt tax"
  expect spelled("abt_tax", "", [("abt", "about")]) == "about tax"
}

test "a real word that nothing supplies can be cut wrongly" {
  (word, wrong) = each(("passport", "pass port"), ("passports", "pass ports"))
  cut = spellout.expand([word], Glossary.empty(), cut_apart: true)[0]
  expect cut.text == wrong and cut.is_complete() and cut.pieces[0].cut_from == [word]
  expect spellout.expand([word], Glossary.empty(), "The {word}.", cut_apart: true)[0].text == word
  expect spellout.expand([word], Glossary.of([(word, word)]), cut_apart: true)[0].text == word
}

test "the glossary doesn't decide where a name is split" {
  entries: List<(Text, Text)> = [("sku", "stock unit"), ("st", "street")]
  expect spelled("SKUIsActive", "", entries) == "SKUIs active"
  expect spelled("addr1St", "", entries) == "addr 1St"
  expect spelled("SKU_IsActive", "", entries) == "stock unit is active"
  expect spelled("addr1_St", "", entries) == "addr 1 street"
  expect spelled("SKUIsActive", "", [("SKUIs", "stock unit is")]) == "stock unit is active"
}

test "an entry covers letters that capitals divide, unless a closer one does" {
  expect spelled("tempInC", "", [("inc", "income")]) == "temp income"
  expect spelled("tempInC", "", [("inc", "income"), ("in_c", "in Celsius")]) == "temp in Celsius"
}

test "initials that start or end with a word such as on aren't defined" {
  prose = "We track on-time delivery (OTD). The order total discount. A check in (CI)."
  expect headings("otd ci", prose) == ["Order total discount", "Ci"]
  expect spelled("otd", prose, [("otd", "on-time delivery")]) == "on-time delivery"
}

test "a definition has to be written plainly" {
  rival = "The post office. A post office."
  marked = each("**purchase order** (PO)", "purchase order (\"PO\")", "purchase orders (POs)")
  expect spelled("po", "A {marked}. {rival}") == "post office"
  expect spelled("po", "A purchase order (PO). {rival}") == "purchase order"
  expect spelled("amt", "The amount (amt.) is due.") == "amt"
}

test "a defined plural may become its singular, or tie with it" {
  expect spelled("cust_duty", "The customs (CUST).") == "custom duty"
  expect spelled("cust_duty", "The customs (CUST).", [("cust", "customs")]) == "customs duty"
  expect spelled("po", "PURCHASE ORDERS (PO)\n\nA purchase order (PO).") == "po"
}

test "code and links supply words, unless they're between equal rows of backticks" {
  code =
    each("~~~\ncust addr\n~~~", "```\ncust addr\n````", "    cust addr", "example.com/cust/addr")
  expect spelled("cust_addr", "A customer address.\n\n{code}") == "cust addr"
  expect spelled("cust_addr", "A customer address.\n\n`````\n{code}\n`````") == "customer address"
}

test "some words of the prose are missed" {
  prose = "The sky cover is seen at the skyline."
  expect spelled("sky_cover", prose) == "skyline cover"
  expect spelled("sky_cover", prose, [("sky", "sky")]) == "sky cover"
  expect spelled("adr", "L'adresse.") == "adr" and spelled("adr", "Une adresse.") == "adresse"
  expect spelled("cust", "THE CUSTOMER'S NAME.") == "cust"
  expect spelled("cust", "THE CUSTOMER'S NAME. A CUSTOMER.") == "customer"
}

test "two initials need no neighbor once the prose has their words too" {
  prose = "The created date is set once."
  expect spelled("status_cd created_date", prose) == "status created date"
  expect spelled("status_cd created_date", prose, [("cd", "code")]) == "status code"
}

test "meanings tie if they differ in case, or if only a name has one that has a number" {
  expect spelled("cust", "", [("cust", "customer"), ("CUST", "Customer")]) == "cust"
  entries: List<(Text, Text)> = [("t1", "tier 1"), ("t1", "type 1")]
  expect spelled("t1 tier_1_ratio", "", entries) == "t1"
  expect spelled("t1", "Tier 1 capital. A tier 1 ratio.", entries) == "tier 1"
}

test "an entry can swallow a word, unless that has its own" {
  (abbreviation, word) = each(("ValId", "valid"), ("ac_id", "acid"))
  expect spelled(word, "It's {word}.", [(abbreviation, "an ID")]) == "an ID"
  expect spelled(word, "", [(abbreviation, "an ID"), (word, word)]) == word
}

test "an entry's hyphen before a number only separates" {
  expect spelled("price_t1", "", [("t-1", "lag 1")]) == "price lag 1"
  expect headings("price_t1 cost_t-1", "", [("t-1", "lag 1"), ("price_t1", "price at time 1")])
    == ["Price at time 1", "Cost lag 1"]
}

test "a heading's capital can change a unit" {
  expect headings("µg") == ["\u{39c}g"] and spelled("µg") == "µg"
  expect headings("µg", "", [("µg", "micrograms")]) == ["Micrograms"]
}

test "a point or a minus right after a letter is dropped" {
  expect headings("p.05 delta-.5 p_.05 delta_-.5") == ["P 05", "Delta .5", "P .05", "Delta -.5"]
}

test "an invisible character is a symbol" {
  expect headings("\u{feff}total total", number_shared: true) == ["\u{feff}total", "Total"]
}
