// A name that was cut off before a word's last s.
import ./helpers { first_label, headings }

test "a name doesn't make a plural of a word that ends in us or is" {
  prose = "The status code is kept."
  expect headings("stat_cd ship_statu", prose) == ["Status code", "Ship statu"]
  expect not first_label("stat_cd ship_statu", prose)
    .explain()
    .replace("status", "")
    .contains("statu")
  expect headings("diag_cd p_diagnosi", "The diagnosis code is kept.")[0] == "Diagnosis code"
}

test "it still makes other plurals" {
  expect headings("wid_no widget_id", "All widgets are kept.")[0] == "Widget no"
}
