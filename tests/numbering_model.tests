// Sets numbering against a slow model, and tries its rules on generated names.
import random
import spellout { Glossary, Label }
import unicode

// These often come out the same, or like one that's numbered.
const starts: List<Text> = [
  "total", "TOTAL", "Total", "tot", "xq", "XQ", "SHIPDATE", "ship_date", "ixq", "ıxq", "ΟΣ", "οσ",
  "",
]

const ends: List<Text> = ["", "", "", "_", "__", " (2)", " (3)", "_(2)", "(2)", " (2) (2)", " (02)"]

const entries: List<(Text, Text)> = [("tot", "total"), ("xq", "Total (2)")]

data Sample { names: List<Text>, glossary: Glossary, cut_apart: Bool }

fn sample(seed: u32) -> Sample {
  var rng = random.new(seed)
  Sample {
    names: List.filled_by(rng.below(30), _ => {
      starts[rng.below(starts.size)] + ends[rng.below(ends.size)]
    }),
    glossary: Glossary.of(entries[..rng.below(3)]),
    cut_apart: rng.below(2) == 0,
  }
}

fn Sample.labels(self, number_shared: Bool) -> List<Label> {
  spellout.expand(@names, @glossary, cut_apart: @cut_apart, number_shared: number_shared)
}

fn are_same(a: Str, b: Str) -> Bool {
  unicode.fold_simple(unicode.nfc(unicode.lower(a)))
    == unicode.fold_simple(unicode.nfc(unicode.lower(b)))
}

// What README.md says to add to a label, and the name that keeps its heading.
fn ending_of(own: Label, plain: [Label]) -> (Text, Text) {
  sharing = plain.filter(other => are_same(other.heading(), own.heading()))
  names = Set.of(sharing.map(other => other.name)).keys().sorted()
  var endings: List<Text> = [""]
  for number in 2..=plain.size + 1 {
    if not plain.any(other => are_same(other.heading(), "{own.heading()} ({number})")) {
      endings.push(" ({number})")
    }
  }

  (endings[names.find(own.name) else panic("it shares its own heading")], names[0])
}

fn expect_rules(given: Sample) {
  plain = given.labels(number_shared: false)
  numbered = given.labels(number_shared: true)
  expect numbered.map(label => label.name) == given.names
  for at, label in numbered {
    expect numbered.all(other => {
      are_same(other.heading(), label.heading()) == (other.name == label.name)
    })

    (ending, first_name) = ending_of(plain[at], plain)
    expect label.text == plain[at].text + ending and label.heading() == plain[at].heading() + ending
    expect label.pieces == plain[at].pieces and label.is_complete() == plain[at].is_complete()
    if ending.is_empty() {
      expect label == plain[at]
    } else {
      expect label.explain().contains("since {first_name.first_chars(199)}")
    }
  }
}

test "names that look alike are numbered as the model numbers them" (seed: u32) {
  expect_rules(sample(seed))
}

test "so is any text, beside its other spellings" (texts: List<Text>) {
  names = texts.first_items(4).flat_map(text => {
    [text, unicode.upper(text), unicode.lower(text), unicode.nfd(text), "{text}_", "{text} (2)"]
  })

  expect_rules(Sample { names, glossary: Glossary.empty(), cut_apart: each(false, true) })
}

test "neither order nor repeats change a number" (seed: u32) {
  given = sample(seed)
  labels = Map.of(given.labels(number_shared: true), label => (label.name, label))

  var rng = random.new(seed), mixed = copy given
  mixed.names += given.names.first_items(3)
  rng.shuffle(edit mixed.names)
  for label in mixed.labels(number_shared: true) { expect label == labels[label.name] }
}

test "the samples have numbers that are skipped, and that follow another" {
  texts = List
    .filled_by(100, seed => sample(u32(seed)))
    .map(given => given.labels(number_shared: true).filter(label => label.numbering is not none))
    .map(labels => labels.map(label => label.text.lower_ascii()))
  expect texts.any(found => found.has("total (3)") and not found.has("total (2)"))
  expect texts.any(found => found.has("total (2) (2)"))
}
