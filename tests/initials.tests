// Two initials that the other names spell out.
import random
import spellout { Glossary }
import ./helpers { first_label, headings, pick, spelled }

test "two initials that only a name spells out aren't offered" {
  expect headings("status_cd created_date") == ["Status cd", "Created date"]
  label = first_label("status_cd created_date")
  expect not label.is_complete()
    and label.pieces[1].alternatives.map(one => one.words) == ["created"]
  expect headings("order_dt delivery_type", "The date is kept.") == ["Order date", "Delivery type"]
}

test "they're offered if a neighbor is beside them in that name" {
  expect headings("po_no purchase_order_no")[0] == "Purchase order no"
  expect spelled("po_nbr purchase_order_id purchase_order_number") == "purchase order number"
  expect spelled("bu_cc business_unit_cost_center") == "business unit cost center"
}

test "a neighbor that's only beside one of their words elsewhere doesn't back them" {
  expect spelled("status_cd created_date status_date") == "status cd"
  expect spelled("status_cd created_date", "The status date.") == "status cd"
}

test "they only vouch for a neighbor where they're offered" {
  expect spelled("st_cd created_date", "A start date. A status.") == "st cd"
  expect spelled("st_cd created_date sales_tax_date") == "st cd"
  expect spelled("st_dd date_1_date_2", "A start date. A status.") == "st dd"
  expect spelled("po_st purchase_order_status start_time") == "purchase order status"
}

test "longer initials need no neighbor, and nor do those from the prose or a meaning" {
  expect headings("dob date_of_birth")[0] == "Date of birth"
  expect spelled("po purchase_order", "A purchase order.") == "purchase order"
  expect spelled("po purchase_order", "A PURCHASE ORDER (po).") == "purchase order"
  expect spelled("po purchase_order", "", [("x", "purchase order")]) == "purchase order"
}

const words: List<Text> = ["credit", "card", "date", "desk", "status", "order"]
const joints: List<Text> = ["_", "_", "_2_"]

test "two initials are offered just where a plain search finds them backed" (seed: u32) {
  var rng = random.new(seed), names = List<Text>(), expected = Set<Text>(), prose = ""
  before = pick(edit rng, words)
  after = pick(edit rng, words)
  for _ in 0..1 + rng.below(12) {
    name = List.filled_by(2 + rng.below(4), _ => pick(edit rng, words))
    names.push(name.join(pick(edit rng, joints)))
    for at in 1..name.size {
      if not (name[at - 1].starts_with("c") and name[at].starts_with("d")) { continue }
      own = name[at - 1..at + 1]
      is_backed = [before, after].any(neighbor => {
        not own.has(neighbor) and (name.get(at - 2) == neighbor or name.get(at + 1) == neighbor)
      })

      is_in_prose = rng.below(8) == 0
      if is_in_prose { prose.add("{own.join(" ")}. ") }
      if is_backed or is_in_prose { expected.add(own.join(" ")) }
    }
  }

  names.push("{before}_cd_of_{after}")
  piece = spellout.expand(names, Glossary.empty(), prose, 99)[names.size - 1].pieces[1]
  offered = helpers.readings(piece).filter(one => one.form is :initials).map(one => one.words)
  expect offered.sorted() == expected.keys().sorted()
}
