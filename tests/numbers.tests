// Writes the same digits in a name and in its meaning, with every choice of what's between them.
import spellout { Glossary }

// What's between two digits, and the part of it that belongs to a number.
data Between { text: Text, marks: Text }

const choices: List<Between> = [
  Between { text: "", marks: "" },
  Between { text: ".", marks: "." },
  Between { text: "-", marks: "-" },
  Between { text: "-.", marks: "-." },
  Between { text: "_", marks: "" },
  Between { text: " - ", marks: "" },
  Between { text: "_-", marks: "-" },
  Between { text: " .", marks: "." },
  Between { text: "x", marks: "" },
  Between { text: "_x-", marks: "" },
  Between { text: "+", marks: "" },
  Between { text: "-_", marks: "" },
  Between { text: "+-", marks: "-" },
]

fn Between.ends_number(self) -> Bool { @text != @marks }

fn may_become(written: Between, shown: Between) -> Bool {
  if written.ends_number() == shown.ends_number() { return written.marks == shown.marks }
  has_symbol = written.text.has('+') or written.text == "-_"
  is_separator = written.ends_number() and not written.text.has('x') and not has_symbol
  is_separator and (shown.text == "-{written.marks}" or shown.text == ".{written.marks}")
}

test "a piece is shown after its meaning just when that does more than join numbers" {
  for a in choices {
    for b in choices {
      name = "n1{a.text}2{b.text}3"
      for c in choices {
        for d in choices {
          meaning = "size 1{c.text}2{d.text}3"
          text = spellout.expand([name], Glossary.of([(name, meaning)]))[0].text
          is_alone = may_become(a, c) and may_become(b, d)
          expect (name, text) == (name, if is_alone { meaning } else { "{meaning} ({name})" })
        }
      }
    }
  }
}
