// How the pieces beside a piece choose among its readings.
import ./helpers { first_label, spelled }

const post = "The street address. The order status. The order is sent to that address."

test "a piece is read by its neighbor, on either side" {
  expect spelled("st_addr", post) == "street address"
  expect spelled("ord_st", post) == "order status"
  expect spelled("st", post) == "st"
}

test "the evidence names the neighbor and where the two were seen" {
  expect first_label("st_addr", post).pieces[0].outcome is :chosen(reading)
    and reading.evidence == [:used(:prose(1)), :beside("address", :prose(1))]
}

test "numbers and linking words don't come between neighbors" {
  expect spelled("ord_2_st", post) == "order 2 status"
  expect spelled("st_of_ord", post) == "status of order"
  expect spelled("cust_addr", "A custom. The address of the customer.") == "customer address"
}

test "a neighbor chooses between meanings in the glossary" {
  entries: List<(Text, Text)> = [("st", "street"), ("st", "status"), ("o", "order")]
  expect spelled("o_st", post, entries) == "order status"
}

test "a neighbor that the glossary defines only counts as what it means there" {
  expect spelled("ord_st", post, [("ord", "ordinance")]) == "ordinance st"
}

test "a sibling shows which word goes with the same neighbor" {
  siblings = "product_xq production_line"
  expect spelled("prod_xq {siblings}") == "product xq"
  expect spelled("prod_ln {siblings}") == "production line"
}

test "two neighbors that disagree leave the piece as written" {
  expect spelled("ord_st_addr", post) == "order st address"
}

test "a word isn't rivaled by the initials that it happens to start" {
  expect spelled("ord_dt", "The order date tells all.") == "order date"
}

const factory = "The product weight. The production line. The product of production."

test "what a neighbor decides in one name carries over to the others" {
  expect spelled("prod_id", factory) == "prod id"
  expect first_label("PROD_ID prod_wt", factory).pieces[0].outcome is :chosen(reading)
    and reading.words == "product"
    and reading.evidence.has(:chosen_in("prod_wt"))
}

test "a piece's own neighbor counts for more than another name's" {
  expect spelled("prod_ln prod_wt", factory) == "production line"
}

test "nothing carries over if the names disagree, or from two letters" {
  expect spelled("prod_id prod_wt prod_ln", factory) == "prod id"
  expect spelled("st_id st_addr", post) == "st id"
}

test "a long name that sets a precedent is cited shortened" {
  name = "prod_wt_" + "9".repeat(500)
  expect first_label("prod_id {name}", factory)
    .explain()
    .contains("chosen in the name {name.first_chars(199)}…)")
}
