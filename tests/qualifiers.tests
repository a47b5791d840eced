// The pieces that stand for "after", "before", "from" or "other".
import random
import spellout { Glossary }
import ./helpers { first_label, headings, prose_points, spelled }

// The words of each reading of a name's first piece, from the best down.
fn offered(names: Str, prose: Str = "", entries: [(Text, Text)] = []) -> List<Text> {
  helpers.readings(first_label(names, prose, entries).pieces[0]).map(one => one.words)
}

test "one is offered where the prose has it right beside a neighbor" {
  expect headings("frm_dt", "The from date is on the form.") == ["From date"]
  expect offered("frm_dt", "The from date is on the form.") == ["from", "form"]
  expect headings("aft_tax_amt", "The after tax amount is kept for each aircraft.")
    == ["After tax amount"]
}

test "but not in the other order" {
  expect headings("frm_id", "Each form takes its id from a clerk.") == ["Form id"]
  expect offered("frm_id", "Each form takes its id from a clerk.") == ["form"]
}

test "or where a name has it there, or the prose defines it" {
  expect headings("oth_inc other_income") == ["Other income", "Other income"]
  expect headings("oth_inc", "Other (oth) income is kept.") == ["Other income"]
}

test "nothing may come between the two, and a meaning or a query doesn't count" {
  prose = each("From the date.", "Where from, date.", "See `from date`.", "Select all FROM date.")
  expect offered("frm_date", prose, [("x", "from date")]).is_empty()
  expect offered("frm_date", each("FROM DATE.", "The from-date.", "From dates.")) == ["from"]
}

test "a number or a symbol may come between the two pieces" {
  expect headings("FRM_DT frm_2_dt frm_%_dt", "The from date is on the form.")
    == ["From date", "From 2 date", "From % date"]
}

test "a name only backs one in its own order, and not by initials that aren't offered" {
  expect headings("oth_inc inc_oth other_income") == ["Other income", "Income oth", "Other income"]
  expect headings("oth_po other_purchase_order")[0] == "Oth po"
}

test "one that's offered still has to win clearly" {
  label = first_label("frm_dt", "The from date is on the form. The from date. The form date.")
  expect label.heading() == "Frm date" and not label.is_complete()
  expect label.pieces[0].alternatives.map(one => (one.words, one.score))
    == [("from", 10), ("form", 9)]
}

test "it has to be at the end of a neighbor's words that it would touch" {
  entries: List<(Text, Text)> = [("zc", "ZIP code")]
  expect spelled("oth_zc", "The other ZIP code.", entries) == "other ZIP code"
  expect spelled("oth_zc", "The other code.", entries) == "oth ZIP code"
  expect spelled("oth_po_no other_purchase_order_no") == "other purchase order no"
}

test "it's evidence for its neighbor, but only where it could win" {
  prose = "The from date. The data. The data."
  expect first_label("frm_dt", prose).explain() == """
    frm_dt: from date
      frm = from (8 points: a word without its vowels; used 1 time in the prose; beside "date" 1 time in the prose)
      dt = date (7 points: a word without its vowels; used 1 time in the prose; beside "from" 1 time in the prose)
        or data (5 points: a word without its vowels; used 2 times in the prose)
    """
  expect spelled("frm_dt", prose, [("frm", "farm")]) == "farm dt"
  expect spelled("dt_frm", prose) == "dt frm"
  expect spelled("frm_dt", prose + " Sent from (frm).") == "from date"
}

test "it chooses between its neighbor's meanings" {
  label = first_label("frm_dt", "The from date is on the form.", [("dt", "date"), ("dt", "data")])
  expect label.heading() == "From date"
  expect helpers.readings(label.pieces[1]).map(one => (one.words, one.score))
    == [("date", 4), ("data", 0)]
}

test "a part of a cut can back one" {
  prose = "The after tax amount is kept for each aircraft."
  expect headings("AFT_TAXAMT", prose, cut_apart: true) == ["After tax amount"]
}

test "two of them back each other" {
  expect spelled("frm_oth", "It came from other ones.") == "from other"
}

test "it doesn't carry over to another name, or make a part likely" {
  expect headings("frm_dt frm_no", "The from date is on the form.") == ["From date", "Form no"]
  expect spellout.expand(["FRMDATE"], Glossary.empty(), "From date.", cut_apart: true)[0].text
    == "FRMDATE"
}

// A piece, the word that it abbreviates, and the points for its form.
const clippings: List<(Text, Text, Int)> = [
  ("aft", "after", 4),
  ("bfr", "before", 4),
  ("frm", "from", 4),
  ("oth", "other", 4),
  ("ot", "other", 0),
  ("abt", "about", 3),
  ("wth", "with", 4),
]

// A neighboring piece, and the first and last words of what it means.
const neighbors: List<(Text, Text, Text)> = [
  ("date", "date", "date"),
  ("TAXES", "tax", "tax"),
  ("xq", "purchase", "order"),
]

const fillers: List<Text> = ["date", "tax", "purchase", "order", "the", "of"]

fn times(wanted: [Text], phrases: [List<Text>]) -> Int {
  phrases.sum(words => {
    List.filled_by(words.size, at => at).count(at => words[at..].first_items(wanted.size) == wanted)
  })
}

test "one is offered just where a plain search finds it, with the usual points" (seed: u32) {
  var rng = random.new(seed), phrases = List<List<Text>>()
  (piece, word, form_points) = clippings[rng.below(clippings.size)]
  (left, _, last) = neighbors[rng.below(neighbors.size)]
  (right, first, _) = neighbors[rng.below(neighbors.size)]
  for _ in 0..1 + rng.below(8) {
    phrases.push(List.filled_by(1 + rng.below(4), _ => {
      if rng.below(3) == 0 { word } else { fillers[rng.below(fillers.size)] }
    }))
  }

  others = phrases.split_off(rng.below(phrases.size + 1))
  beside = [[last, word], [word, first]].map(pair => {
    points = max(prose_points(times(pair, phrases)), if times(pair, others) > 0 { 3 } else { 0 })
    if points > 0 { 2 + points } else { 0 }
  })

  used = prose_points(times([word], phrases)) + if times([word], others) > 0 { 3 } else { 0 }
  is_offered = beside.sum() > 0 and word != "about" and word != "with"

  labels = spellout.expand(
    ["{left}_{piece}_{right}"] + others.map(words => words.join("_")),
    Glossary.of([("xq", "purchase order")]),
    "Taxes. " + phrases.map(words => words.join(" ")).join(", "),
    max_alternatives: 99,
  )
  expect helpers.readings(labels[0].pieces[1])
      .filter(one => one.words == word)
      .map(one => one.score)
    == if is_offered { [form_points + used + beside.sum()] } else { [] }
}

test "each is defined by a usual form in small letters, as about isn't" {
  (piece, word, _) = each(clippings[..6])
  expect spelled(piece, "Paid {word} ({piece}).") == if word == "about" { piece } else { word }
}
