// Which of a name's hyphens stay in its label.
import spellout { Glossary }
import ./helpers { first_label, headings, spelled }

test "a hyphen that ends a word stays against it" {
  expect headings("rating_AA- rating_AA blood_O-_count")
    == ["Rating AA-", "Rating AA", "Blood O- count"]
  expect spelled("amt-", entries: [("amt", "amount")]) == "amount-"
  expect first_label("order-").is_complete()
}

test "an entry can have such a hyphen" {
  expect headings("rating_AA- rating_AA", "", [("AA-", "lower high grade")])
    == ["Rating lower high grade", "Rating AA"]
}

test "so does one that ends a number, or comes before a closing bracket" {
  expect headings("CD4-_count CD4_count rating(AA-) score[2-] age_18-24 line-5")
    == ["CD 4- count", "CD 4 count", "Rating(AA-)", "Score[2-]", "Age 18-24", "Line 5"]
}

test "an entry that ends in a number and a minus only covers a name that has the minus" {
  entries: List<(Text, Text)> = [("HER2-", "HER2 negative"), ("HER2+", "HER2 positive")]
  expect headings("HER2_status HER2-_status HER2+_status", "", entries)
    == ["HER 2 status", "HER2 negative status", "HER2 positive status"]
}

test "it covers one before a bracket or at the end, but not a hyphen that separates" {
  expect headings("(HER2-) her2- HER2-status", "", [("HER2-", "HER2 negative")])
    == ["(HER2 negative)", "HER2 negative", "HER 2 status"]
}

test "an entry for what follows such a hyphen doesn't take it along" {
  expect spelled("x-_5", entries: [("5", "grade 5"), ("-5", "minus 5")]) == "x- grade 5"
}

test "a hyphen before a number stays if the name has another separator" {
  expect headings("price_t-1 line-5 first-name_2") == ["Price t-1", "Line 5", "First name 2"]
  expect spelled("price_t-1", entries: [("t", "time")]) == "price time-1"
}

test "an entry still covers a hyphen before a number" {
  expect headings("icd-10_code", "", [("icd10", "ICD-10")]) == ["ICD-10 code"]
  expect spelled("price_t-1", entries: [("t1", "time 1")]) == "price time 1"
  expect spelled("price_t-1", entries: [("t1", "opening")]) == "price opening (t-1)"
}

test "a hyphen never becomes part of a number because of the meaning before it" {
  meaning = each("tier 2", "time (s)")
  expect spelled("price_t-1", entries: [("t", meaning)]) == "price {meaning}- 1"
}

fn starts_with_number(text: Str) -> Bool {
  ["1", "-1", ".1", "-.1"].any(one => text.starts_with(one))
}

// Whether there's a minus here that ends a word or a number.
fn is_minus(name: Str, at: Int) -> Bool {
  name[at] == '-'
    and name.get(at - 1) is some('x' | '1')
    and name.get(at + 1) is none | some('_' | ' ' | ')' | ']')
}

fn is_kept(name: Str, at: Int) -> Bool {
  if is_minus(name, at) { return true }
  if name.get(at - 1) != 'x' { return starts_with_number(name[at..]) }
  starts_with_number(name[at + 1..]) and (name.has('_') or name.has(' '))
}

// A name or a label without its separators, but with a space wherever a hyphen has one beside it.
fn outline(text: Str, is_shown: fn(Int) -> Bool) -> Text {
  var kept = ""
  for at, byte in text.bytes {
    kept.push_char(if is_shown(at) { Char(byte) } else { ' ' })
  }

  var marked = kept.words().list().join(" ")
  for end in "x1".chars {
    marked = marked.replace("{end}- ", "{end}-|").replace("{end} -", "{end}|-")
  }

  marked.replace(" ", "")
}

test "every short name keeps just the hyphens that it should, against what they touched" {
  alphabet = "x1-_ .{each("+", ")", "]")}".char_list()
  var names: List<Text> = [""]
  for _ in 0..6 {
    names = names.flat_map(name => alphabet.map(next => "{name}{next}"))
    tried = names.filter(name => name.contains("x-") or name.contains("1-"))
    for label in spellout.expand(tried, Glossary.empty()) {
      name = label.name
      expected = outline(name, at => match name[at] {
        '-' => is_kept(name, at)
        '.' => name.get(at - 1) != 'x' and starts_with_number(name[at..])
        else => name[at] != '_'
      })

      expect (name, outline(label.text, _ => true)) == (name, expected)
    }
  }
}

fn minuses(text: Str) -> Int {
  List.filled_by(text.size, at => at).count(at => is_minus(text, at))
}

test "a minus is either shown or covered, and an entry covers just as many as it has" {
  (first, second) = (each("x", "1"), each("x", "1", ")", "]"))
  joints: List<Text> = ["", "_", "-", "-_", "- ", "_-"]
  spellings = joints.flat_map(middle => joints.map(end => "{first}{middle}{second}{end}"))
  for entry in spellings {
    for label in spellout.expand(spellings, Glossary.of([(entry, "zebra")])) {
      shown = label.pieces.count(piece => piece.text == "-")
      covered = label.pieces.count(piece => piece.text.starts_with("zebra")) * minuses(entry)
      expect (entry, label.name, shown + covered) == (entry, label.name, minuses(label.name))
    }
  }
}
