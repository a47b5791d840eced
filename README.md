# spellout
A Stet package that expands clipped field names, such as `cust_addr_ln2`, into readable labels. It
draws on your glossary, on any prose that you have about the subject, and on the other names.

Add it with `stet add DIR scope/spellout`, where DIR is this folder. Then:

```stet
import scope/spellout { Glossary }

fn main() {
  glossary = Glossary.of([("no", "number")])
  prose = "The second line of a customer's address is optional."
  labels = spellout.expand(["cust_addr_ln2", "CUST_NO", "xfr_flg"], glossary, prose)

  for label in labels { Console.print(label.heading()) }
  Console.print(labels[1].explain())
}
```
```text
Customer address line 2
Customer number
Xfr flg
CUST_NO: customer number
  CUST = customer (5 points: a prefix; used 1 time in the prose)
  NO = number (0 points: in the glossary)
    or no (0 points: a whole word)
```
demo/main.stet labels a whole table.

## The calls
| Call | What it gives |
|-|-|
| `Glossary.of(pairs)`, `Glossary.empty()` | A glossary of (abbreviation, meaning) pairs. It fails on a blank abbreviation or meaning. |
| `expand(names, glossary, prose = "", max_alternatives = 5)` | A label for each name, in the same order. Pass a table's names together, since they help each other. |
| `label.text`, `label.heading()` | The label, and the same with a capital at the start. |
| `label.is_complete()` | False if some letters were left as written for want of a winner. |
| `label.explain()` | The choices and their evidence, as above. |
| `label.pieces` | For each piece: `written`, `text`, `outcome`, and `alternatives` from the best down. |
| `piece.outcome` | `:chosen(reading)`, `:verbatim` for a number or a symbol, `:unclear` if no reading clearly wins, or `:unknown` if nothing fits. |
| A reading | Its `words`, `form`, `score` and `evidence`. |

## How it chooses
A name is split at underscores, hyphens, dots, spaces, capitals and digits. Letters that run
together, as in `custaddr`, are one piece, so give those an entry in the glossary.

A piece's readings fall into four ranks, and no score lifts one over a higher rank:
1. Its meanings in the glossary.
2. What the prose defines it as, as in "sales order (SO)".
3. The piece itself, if it's a word of the prose or of a meaning, or a common English word.
4. Other guesses.

Within a rank, a clear winner is at least 2 points ahead of every rival. A guess also needs 4 points
in all. Guesses only use words from the prose, the glossary's meanings and the names.

| Form of a guess | Points, for 3 letters or more | For 2 letters |
|-|-|-|
| A prefix: `cust` | 4, or 0 from 6 letters on | 0 |
| A word without its vowels: `ln`, `msg` | 4 | 3 |
| A contraction: `amt`, `dept` | 3, or 2 if it keeps a vowel | 0 |
| Initials: `dob` | 3 | 2 |

| Evidence | Points |
|-|-|
| It's in the prose | 1, and 1 more each time the count doubles |
| It's in a meaning in the glossary | 1 |
| A name spells it out | 3 |
| It's beside what a neighboring piece could be, in one of those places | 2 more than that place gives, for each neighbor |
| The prose defines it | 4 |
| A neighbor backed it where it won in another name, and there's no winner here otherwise | 3 |

A guess can still be wrong, most of all when the right word is nowhere in what you passed. Words in
any alphabet are matched, but the common words and the plurals that it knows are English.

10,000 names with 1 MB of prose take about 2 seconds. Time grows with both: 100,000 names, many with
two-letter pieces, took about 35 seconds and 600 MB.

## What's proved
These are proved for the calls that return. That none panics is only tested.
- There's one label for each name, in the names' order.
- A name's label and evidence are the same however the names are ordered or repeated.
- A piece that the glossary has a meaning for is never guessed, and if there's just one meaning, it's
  chosen. Looking an entry up, and finding one that spans several pieces, are only tested.
- A chosen guess has the piece's letters in order, ignoring case. That's checked as each guess is
  made. It's proved that the check passes no bad guess, and that no guess skips it.
- Among a piece's readings, one is chosen exactly when it's the clear winner. Otherwise the piece's
  text is exactly as written. Finding the readings and scoring them are only tested.
- A piece that has numbers either keeps the same ones or is shown as written too, in parentheses.
  Picking the numbers out of a text is only tested.

Splitting a name and joining its pieces' texts are only tested, with examples and generated input.
So is the rule that a whole label keeps its name's numbers in order, and loses no part of the name.
