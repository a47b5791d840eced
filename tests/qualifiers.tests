// The pieces that stand for "after", "before", "from" or "other".
import ./helpers { first_label, headings, spelled }

// The words of each reading of a name's first piece, from the best down.
fn offered(names: Str, prose: Str = "", entries: [(Text, Text)] = []) -> List<Text> {
  helpers.readings(first_label(names, prose, entries).pieces[0]).map(one => one.words)
}

test "one is offered where the prose has it right beside a neighbor" {
  expect headings("frm_dt", "The from date is on the form.") == ["From date"]
  expect offered("frm_dt", "The from date is on the form.") == ["from", "form"]
  expect headings("aft_tax_amt", "The after tax amount is kept for each aircraft.")
    == ["After tax amount"]
}

test "but not in the other order" {
  expect headings("frm_id", "Each form takes its id from a clerk.") == ["Form id"]
  expect offered("frm_id", "Each form takes its id from a clerk.") == ["form"]
}

test "or where a name has it there, or the prose defines it" {
  expect headings("oth_inc other_income") == ["Other income", "Other income"]
  expect headings("oth_inc", "Other (oth) income is kept.") == ["Other income"]
}
