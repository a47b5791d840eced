// Plurals, and names that were truncated before a word's last s.
import random
import spellout { Glossary }
import ./helpers { first_label, headings, spelled }

test "a plural counts toward its singular" {
  expect spelled("wdg", "A widget. Two widgets.") == "widget"
  expect spelled("cat", "Categories") == "category"
  expect spelled("amts", "An amount, and more amounts.") == "amounts"
}

test "ids is the plural of id, and so a whole word" {
  prose = "Each order includes a date."
  expect headings("order_ids ORDER_IDS", prose) == ["Order ids", "Order ids"]
  expect first_label(each("order_ids", "ORDER_IDS", "orderIDs"), prose).is_complete()
}

test "an abbreviation isn't made a whole word by what only looks like a plural" {
  expect spelled("pers_id", "A person.") == "person id"
  expect spelled("los", "Nobody loses. " + "The length of stay. ".repeat(8)) == "length of stay"
  expect spelled("dos", "The doses. " + "The date of service. ".repeat(8)) == "date of service"
}

test "the glossary's order doesn't choose between two plurals" {
  entries: List<(Text, Text)> = [("a", "standbys"), ("b", "standbies"), ("c", "standby")]
  expect spelled("stndbs", entries: entries) == spelled("stndbs", entries: entries.reversed())
}

test "a name doesn't make a plural of a word that ends in us or is" {
  prose = "The status code is kept."
  expect headings("stat_cd ship_statu", prose) == ["Status code", "Ship statu"]
  expect not first_label("stat_cd ship_statu", prose)
    .explain()
    .replace("status", "")
    .contains("statu")
  expect headings("diag_cd p_diagnosi", "The diagnosis code is kept.")[0] == "Diagnosis code"
}

test "nor does it for the parts of a cut" {
  expect headings("STATCODE ship_statu", "The status code is kept.", cut_apart: true)
    == ["Status code", "Ship statu"]
}

test "it still makes other plurals" {
  expect headings("wid_no widget_id", "All widgets are kept.")[0] == "Widget no"
}

const words: List<Text> = ["status", "diagnosis", "campus", "analysis", "basis", "radius", "axis"]

test "such a name changes nothing in another's label, wherever the word is from" (seed: u32) {
  var rng = random.new(seed), names = List<Text>(), entries = List<(Text, Text)>(), prose = ""
  word = words[rng.below(words.size)]
  for _ in 0..1 + rng.below(3) {
    match rng.below(4) {
      0 => prose.add("The {word} code is kept. ")
      1 => prose.add("Each {word} and {word}es. ")
      2 => entries.push(("xq", "{word} code"))
      else => {
        // A short piece isn't a word unless it's known from elsewhere.
        if word.size < 5 { prose.add("An {word}. ") }
        names.push("{word}_code")
      }
    }
  }

  for end in 2..word.size - 1 { names += [word[..end], "{word[..end]}_cd"] }
  names += [word, word[..1] + word[1..].replace("a", "").replace("i", "").replace("u", "")]
  cut_apart = each(false, true)
  alone = spellout.expand(names, Glossary.of(entries), prose, 99, cut_apart)
  shortened = each("{word.trim_suffix("s")}", "X_{word.trim_suffix("s").upper_ascii()}")
  beside = spellout.expand(names + [shortened], Glossary.of(entries), prose, 99, cut_apart)
  expect beside[..names.size].map(label => label.explain()) == alone.map(label => label.explain())
}

test "nor does it where only the word's own plural is known, or the word is just common" {
  expect spelled("stat ship_statu") == "stat"
  expect spelled("stat ship_statu", "The statuses are kept.") == "status"
}

test "its own neighbor is still read by the word, and the evidence names that" {
  label = first_label("shp_statu", "The ship status is kept by the shop.")
  expect label.text == "ship statu" and label.is_complete()
  expect label.explain().contains("beside \"status\" 1 time in the prose")
}

test "the prose, a meaning or a common word still makes such a plural" {
  expect spelled("tsun", "The tsunamis. A tsunami.") == "tsunami"
  expect spelled("tsun", "The tsunamis.", [("xq", "tsunami")]) == "tsunami"
  expect spelled("men menu_id", "The menus.") == "menu"
}
