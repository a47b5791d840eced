// Checks that time grows about in step with the count of definitions in the prose.
import spellout { Glossary }
import ./clock { microseconds }

const few = 1_400
const many = 22_500

// There are 16 times as many definitions, so their square would take 256 times as long.
const most_slowdown = 64

// A made-up word ending that's different for each number.
fn ending(number: Int) -> Text {
  number.to_radix(10, 5).bytes.map(digit => "{Char("bcdfgklmnr"[digit - '0'])}a").join("")
}

// Each * in the sentence becomes a word ending, which differs from one copy to the next.
fn time_to_label(name: Str, sentence: Str, count: Int) -> Int {
  prose = List.filled_by(count, number => sentence.replace("*", ending(number))).join(" ")
  start = microseconds()
  label = spellout.expand([name], Glossary.empty(), prose)[0]
  if label.pieces[0].outcome is not :unclear { panic("the definitions should tie") }
  microseconds() - start
}

fn check(name: Str, sentence: Str) {
  short = time_to_label(name, sentence, few)
  long = time_to_label(name, sentence, many)
  Console.print("{name} with \"{sentence}\": {short} us for {few}, and {long} us for {many}")
  if long > most_slowdown * short { panic("time grows faster than the count of definitions") }
}

fn main() {
  check("so_no", "The s* o* (SO).")

  // They may share a word, have words that no guess may use, or be of one word in either way.
  check("so_no", "The sales o* (SO).")
  check("so_no", "The s* order (SO).")
  check("so_no", "Some o* (SO).")
  check("so_no", "The so* (SO).")
  check("so_no", "The s*o* (SO).")

  // The piece beside it may have as many.
  check("so_po", "The sales o* (SO). The purchase o* (PO).")
}
