// The words that the other names spell out.
import random
import spellout { Glossary }
import ./helpers { first_label, spelled }

test "a sibling name spells a piece out" {
  expect spelled("whs_cd warehouse_code") == "warehouse code"
  expect spelled("dob dateOfBirth") == "date of birth"
  expect first_label("spec SPECIMEN_ID").pieces[0].outcome is :chosen(reading)
    and reading.evidence == [:used(:name("SPECIMEN_ID"))]
}

test "a sibling settles a tie in the prose, or in the glossary" {
  expect spelled("prod product_name", "Products come from production.") == "product"
  expect spelled("st home_state", "", [("st", "street"), ("st", "state")]) == "state"
}

test "two siblings can tie" {
  expect spelled("prod product_name production_date") == "prod"
}

test "a sibling's abbreviation isn't offered as a word" {
  expect spelled("cus cust_id") == "cus"
  expect spelled("cst cstmr_id") == "cst"
  expect spelled("des descr description") == "description"
  expect spelled("man manuf", "", [("manuf", "maker")]) == "man"
}

test "nor is a sibling whose pieces run together" {
  expect spelled("cust_nm custaddr", "A customer has a name and an address.") == "customer name"
  expect spelled("cust {each("custid", "customerid", "custfirstname")}") == "cust"
}

test "a sibling alone doesn't lengthen two letters, a long piece or a singular" {
  expect spelled("co cost") == "co"
  expect spelled("invest investor") == "invest"
  expect spelled("gear gears") == "gear"
}

test "the evidence cites the same sibling whatever the order of the names" {
  forward = spellout.expand(["cust", "customer_a", "customer_b"], Glossary.empty())
  backward = spellout.expand(["customer_b", "customer_a", "cust"], Glossary.empty())
  expect forward == backward.reversed()
}

// Each word, and a way to clip it.
const vocabulary: List<(Text, Text)> = [
  ("customer", "cust"),
  ("address", "addr"),
  ("invoice", "inv"),
  ("amount", "amt"),
  ("vehicle", "veh"),
  ("payment", "pmt"),
  ("department", "dept"),
  ("quantity", "qty"),
  ("warehouse", "whs"),
  ("employee", "emp"),
]

test "a name without its separators changes no other label" (seed: u32) {
  var rng = random.new(seed), names = vocabulary.map(((_, clipped)) => clipped)
  for _ in 0..1 + rng.below(5) {
    var name = ""
    for _ in 0..2 + rng.below(2) {
      (word, clipped) = vocabulary[rng.below(vocabulary.size)]
      name.add(if rng.below(2) == 0 { word } else { clipped })
    }

    names.push(name)
  }

  words = vocabulary.map(((word, _)) => word)
  labels = spellout.expand(names, Glossary.empty(), (words + words).join(". "))
  expect labels[..words.size].map(label => label.text) == words
}

test "a long name's evidence grows in step with its length" {
  sizes =
    [100, 200].map(times => first_label("cust_customer_addr_address_".repeat(times)).explain().size)
  expect sizes[1] <= 2 * sizes[0]
}

test "a name is cited whole up to 200 characters, and then shortened" {
  name = "customer_" + "é".repeat(191)
  (extra, cited) = each(("", name), ("é", name.first_chars(199) + "…"))
  expect first_label("cust {name}{extra}").explain().ends_with("used in the name {cited})")
}
