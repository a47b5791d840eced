// Prints headings for the columns of an orders table, and the evidence behind two of them.
import spellout { Glossary }
import unicode

const columns: List<Text> = [
  "cust_id",
  "cust_addr_ln2",
  "CustDOB",
  "ORD_NO",
  "ord_dt",
  "ord_st",
  "st_addr",
  "po_nbr",
  "prod_cd",
  "unit_wt_kg",
  "qty_shpd",
  "disc_pct",
  "vat_amt",
  "whs_id",
  "warehouse_zone",
  "1st_pmt_dt",
  "xfr_flg",
]

const prose = """
  Each customer has a billing address and a date of birth. The first line of the customer's address
  is the street address. A customer may quote a purchase order (PO) on an order. The order date is
  the day that we accept it, and the order status changes once the whole quantity is shipped.

  A product has a unit weight, and production gives it a code. We take off a discount percent, add
  the amount of value added tax, and record the date of each payment.
  """

fn main() {
  glossary = Glossary.of([("no", "number"), ("kg", "kilograms"), ("id", "ID")])
  labels = spellout.expand(columns, glossary, prose)

  rows = labels.map(
    label => [label.name, label.heading(), if label.is_complete() { "" } else { "?" }].map(
      cell => copy cell
    )
  )
  Console.print(unicode.format_table(rows, []).trim_end())
  for label in labels {
    if label.name == "ord_st" or label.name == "prod_cd" { Console.print("\n{label.explain()}") }
  }
}
