// Checks that numbering adds little time, even if thousands of names share one heading.
import spellout { Glossary, Label }
import ./clock { milliseconds }

const name_count = 20_000
const most_slowdown = 2

// A different name for each number, with the heading "Order total".
fn spelling(number: Int) -> Text {
  "order" + number.to_radix(2, 1).replace("0", "_").replace("1", " ") + "total"
}

fn check(title: Str, names: [Text], highest: Int) {
  // Other work can only add to a time, so the least of a few is the truest.
  var plain = Int.max_value(), numbering = Int.max_value(), labels = List<Label>()
  for _ in 0..5 {
    start = milliseconds()
    labels = spellout.expand(names, Glossary.empty())
    middle = milliseconds()
    labels = spellout.expand(names, Glossary.empty(), number_shared: true)
    plain = min(plain, middle - start)
    numbering = min(numbering, milliseconds() - middle)
  }

  Console.print("{title}: {plain} ms, and {numbering} ms with numbers")
  headings = Set.of(labels.map(label => label.heading()))
  if headings.size != names.size { panic("some headings are the same") }
  if labels.filter_map(label => label.numbering?.number).max() != highest {
    panic("the highest number should be {highest}")
  }

  if numbering > most_slowdown * plain { panic("numbering takes too long") }
}

fn main() {
  half = name_count / 2
  check("one heading", List.filled_by(name_count, spelling), name_count)

  taken = List.filled_by(half, at => "order total ({at + 2})")
  check("half the numbers taken", List.filled_by(half, spelling) + taken, name_count)
  check("pairs", taken + taken.map(name => name.upper_ascii()), 2)
}
