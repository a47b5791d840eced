# spellout
This Stet package turns clipped field names, such as `cust_addr_ln2`, into readable labels, such as
"Customer address line 2". It's for tools that display someone else's database, and need better
headings than its column names. Each label comes with its alternatives and the evidence for them.

There are two things to know before you start:
- **Little is spelled out without prose or a glossary.** The package has no list of abbreviations.
  It takes its words from your glossary, from any writing that you have about the subject, and from
  the other names. With none of those, `cust_addr_ln2` is just "Cust addr ln 2".
- **A complete label can still be wrong.** "Complete" only means that every piece of the name had a
  clear winner. A guess is most often wrong when the right word is nowhere in what you passed. Your
  glossary always beats a guess, so an entry is the way to correct one.

## Labeling a table
Add the package with `stet add DIR scope/spellout`, where DIR is this folder. Then pass all of a
table's names in one call, since they help each other:

```stet
import scope/spellout { Glossary }

fn main() {
  columns: List<Text> = ["cust_addr_ln2", "CUST_NO", "inv_id", "invoice_date", "xfr_flg"]
  glossary = Glossary.of([("no", "number"), ("id", "ID")])
  prose = "The second line of a customer's address is optional."
  labels = spellout.expand(columns, glossary, prose)

  for label in labels {
    mark = if label.is_complete() { "" } else { " (incomplete)" }
    Console.print("{label.name}: {label.heading()}{mark}")
  }

  Console.print("\n{labels[1].explain()}")
}
```
It prints this:
```text
cust_addr_ln2: Customer address line 2
CUST_NO: Customer number
inv_id: Invoice ID
invoice_date: Invoice date
xfr_flg: Xfr flg (incomplete)

CUST_NO: customer number
  CUST = customer (5 points: a prefix; used 1 time in the prose)
  NO = number (0 points: in the glossary)
    or no (0 points: a whole word)
```
Each name is split into *pieces*, such as `CUST` and `NO`, and each thing that a piece could mean is
a *reading*. Here the prose supplied "customer", the glossary supplied "number", and another name
supplied "invoice". Nothing fits `xfr` or `flg`, so they stay as written. demo/main.stet labels a
larger table.

Two options are off unless you ask for them:
- With `cut_apart: true`, letters that run together are cut apart, so `SHIPDATE` is "Ship date".
- With `number_shared: true`, different names never get the same heading, so a second "Customer
  number" becomes "Customer number (2)".

The rest of this page gives the calls, what's proved, the limits, and the time and memory that it
takes. The fine rules come last, starting at [How it chooses](#how-it-chooses).

## The calls
| Call | What it does |
|-|-|
| `Glossary.of(pairs)`, `Glossary.empty()` | These make a glossary, whose entries are (abbreviation, meaning) pairs. `of` fails on a blank abbreviation or meaning. |
| `expand(names, glossary, prose = "", max_alternatives = 5, cut_apart = false, number_shared = false)` | This returns a label for each name, in the same order. |
| `label.name`, `label.text`, `label.heading()` | These are the name, its label, and the label with a capital at the start. |
| `label.is_complete()` | This is false if some letters were left as written for want of a winner. |
| `label.explain()` | This describes the choices and their evidence, as in the example. |
| `label.numbering` | If the label was numbered, this has its `number`, and the `first_name` that kept the plain heading. |
| `label.pieces` | Each piece has its `written` form, its `text` in the label, its `outcome`, and its `alternatives` from the best down. |
| `piece.outcome` | This is `:chosen(reading)`, `:verbatim` for a number or a symbol, `:unclear` if no reading clearly wins, or `:unknown` if nothing fits. |
| `piece.cut_from` | This lists the letters that the piece was cut from, as in `["SHIPDATE"]`. It's empty if there was no cut, and has several if an entry spans parts of several pieces. |
| `piece.ways` | If the piece stayed whole because several ways to cut it were left, this has the parts of each. They're in alphabetical order, and there are at most `max_alternatives`. |
| `reading.words`, `form`, `score`, `evidence` | These say what a reading is, how it fits its piece, how many points it has, and why. |

## What's proved and what's tested
In short, it's proved that no guess is chosen for a piece that your glossary covers, that a name's
digits are kept, that a piece with no clear winner stays as written, and that the order of the names
changes no label. Finding and scoring the readings is only tested, and nothing proves that a guess
is the right word.

The table says just what's proved of the labels that `expand` returns, for any input, with or
without the two options. That it returns, and never panics, is only tested. The claims are in
spellout.stet and proved.stet. The rows on a label's text and its numbers leave out any "(2)" that
was added.

| What's proved | Where the proof stops |
|-|-|
| There's one label for each name, in the names' order. | |
| A name's label and evidence are the same however the names are ordered or repeated. | That the order of the glossary's pairs doesn't matter is only tested. |
| A label's pieces are all of its name, in order, apart from separators, so no cut changes a letter. Its text is the pieces' texts, in order, with at most a hyphen and a space between two. A name with no pieces is its own label. | Where a name is split, where the spaces go, and which hyphens stay are only tested. That includes keeping the minus of `HER2-`, since the proof takes it for a separator. |
| Nothing is cut without `cut_apart`. | |
| A whole word, or a piece that an entry covers, is never cut. | This is proved of a name that has only such pieces. In any other, it's only proved that `cut_from` never lists one, and it's tested that `cut_from` shows every cut. Finding whole words, the other reasons to spare a piece, which way is chosen, and `piece.ways` are only tested. |
| With `number_shared`, no two different names get the same heading, ignoring case. | |
| A label is numbered exactly when you ask for it and a name that sorts before it has the same heading without numbering. It then has a space and a number from 2 up, in parentheses, after the text that it would have had. Its pieces and their alternatives stay as they were. | Which number it gets, and which name it cites, are only tested. |
| A piece's text is its chosen words, perhaps followed by the piece in parentheses. A whole word may differ from those in case. With nothing chosen, it's exactly as written. | That the parentheses only appear when they're needed is only tested, and so is which words keep their capitals. That those differ in nothing but case, and how an accent was typed, is checked as each is kept. |
| A label has every digit, point and sign of its name's numbers, in order. Each number is there unchanged, except that a meaning from the glossary may put one hyphen or one point where the name has only separators between two. It has no other number, unless a chosen meaning from the glossary has one. | A point or a hyphen right after a letter isn't part of a number, so `p.05` is "p 05". Keeping the ending of `1st` in a meaning is only tested. That a guess has no digit is checked as each is made. |
| If an entry covers a piece, no guess is chosen for it. A chosen meaning comes from an entry that counts for the piece, as described under "How it chooses", and whose abbreviation has the piece's numbers. If the entries that count all agree, their meaning is chosen. An entry that's written just like the piece always counts. | That an entry such as `ord_no` or `q1` is found in a name, and joins its pieces into one, is only tested. So are which other spellings an entry covers, such as another case, and tidying a meaning's spaces. |
| A chosen guess has the piece's letters in order, ignoring case. | This is checked as each guess is made. It's proved that the check passes no bad guess, and that no guess skips it. |
| A reading is chosen exactly when it's the clear winner among all that were found for its piece, whether or not they're listed. The alternatives are in order from the best down, and no better one is left out. | Finding and scoring the readings is only tested. That includes finding the prose's words and definitions, and whether a neighbor backs two initials or a word such as "from". So it isn't proved that the evidence is true, or that the winner is the right word. That no alternative is listed twice is only tested too. |

It's also proved that `Glossary.of` keeps every pair, and only fails on a blank abbreviation or
meaning. The proofs rely on how the package tells a digit, a letter or a space, and on its
way of ignoring case. Those, `heading()`, `is_complete()` and `explain()` are only tested.

Most of what's only tested has generated tests as well as examples. They're in tests/:

| File | What it does |
|-|-|
| rules.tests | It tries the rules that always hold on whole labels. |
| lookup.tests | It sets the glossary against a plain search of its pairs. |
| rivals.tests | It works out winners from this page's tables of points. |
| meanings.tests | It sets a meaning's evidence against a plain count of the prose. |
| initials.tests, qualifiers.tests | They set two initials, and words such as "from", against a plain search. |
| definitions.tests | It defines abbreviations among rivals that they fit too. |
| hyphens.tests, numbers.tests, capitals.tests | They try every short case, and every two kinds of piece. |
| plurals.tests | It checks that a name such as `ship_statu` changes no other label. |
| ways.tests | It sets cutting against a model that tries every way. |
| numbering_model.tests | It sets numbering against a model that compares every two headings. |
| limits.tests | It shows the limits below, apart from those on large inputs. |

The scripts in test/ run large inputs, and check how time grows with definitions and what the two
options add to it. Memory was only measured by hand.

## Limits
Many of these give a wrong label that's still called complete. An entry in the glossary is the
surest way to put one right.

### Definitions that are ignored or changed
| Limit | What you can do |
|-|-|
| Initials can't start or end with a word such as "on", "per" or "in". So "on-time delivery (OTD)" and "check in (CI)" define nothing, and a guess may win. | Give the abbreviation an entry. |
| Emphasis, quotation marks, a point or a plural abbreviation undoes a definition, as in `**purchase order** (PO)`, `("PO")`, `(amt.)` and `(POs)`. The "amt" then counts as a whole word. | Write it plainly, as in "purchase order (PO)". |
| A defined plural may become its singular, so "customs (CUST)" makes `cust_duty` "custom duty". A plural in capitals may tie with it, as "PURCHASE ORDERS (PO)" does with "purchase order (PO)". | Give the abbreviation an entry. |

### Prose that's misread
| Limit | What you can do |
|-|-|
| An abbreviation that the prose uses like a word counts as whole, as in "descr: the description", and so isn't spelled out. So do the parts of "cust-addr", and `len` if there's a "lens". | Put it in backticks in the prose, or give it an entry. |
| Code is only skipped between two equal rows of backticks. A block that's fenced with `~~~`, closed by a longer fence or just indented supplies words, and so does the path of a link. | Put those in matching backticks, or take them out. |
| Some words are missed: one whose only vowel is a last y, as in "sky", one after an apostrophe, as in "l'adresse", and one with 'S in prose that's all capitals. So `sky_cover` may be "skyline cover". | Give a word such as "sky" an entry for itself. Use the others once without the apostrophe. |

### Guesses that go wrong
| Limit | What you can do |
|-|-|
| A word that only a name has is offered unless it looks like pieces run together. So `veh_no` beside `vehicleid` is "vehicleid no", and `transaction` isn't offered if some name has `trans`. | Use the real word in the prose, or give the abbreviation an entry. |
| Two initials need no neighbor once the prose has their words too. So `status_cd` beside `created_date` is "status created date" with "The created date is set once." | Add an entry, such as `cd` = "code". |
| A name alone never makes a plural of a word that ends in "us" or "is", but it does of others. So `focal_len` makes "lens" a plural, and `ln_typ` beside it is "len type" with "The lens type is kept." | Give the shortened piece an entry, such as `len` = "length". |
| "After", "before", "from" and "other" are only guessed where they're defined or right beside a neighbor, so `frm_dt` is "form date" with "The form is dated from the start date." Other such words, like "about", "with" and "not", are never guessed, unless the prose defines the piece as one. | Put the two words side by side in the prose, or give the abbreviation an entry. |
| With `cut_apart`, a real word that nothing supplies can be cut wrongly, as `passport` is into "pass port". | Use the word in the prose, or give it an entry. `piece.cut_from` tells you which labels to check. |

### Entries that do too much or too little
| Limit | What you can do |
|-|-|
| An entry that drops or changes a number is followed by the piece, so `q1` = "first quarter" gives "first quarter (q1)". | Keep the digits in the meaning, as in "1st quarter". It may put a hyphen or a point where the name separates two numbers, as `age_18_24` = "age 18-24" does. |
| If an abbreviation has two meanings and nothing chooses between them, the piece stays as written, and no guess takes their place. That goes for "customer" and "Customer" too. A name is no evidence for a meaning that has a number, such as "tier 1". | Drop any copy that only differs in case. Use the phrase in the prose, or add a longer entry such as `order_st`. |
| An entry can swallow a word. `inc` covers the end of `tempInC`, `ValId` covers that of `is_valid`, and `ac_id` covers that of `uric_acid`, since "acid" isn't among the common words. | Add an entry that's divided as the name is, such as `in_c` or `acid`. |
| A hyphen before a number only separates in an entry, so `t-1` = "lag 1" covers the end of `price_t1` too. | Add a longer entry, such as `price_t1`. |
| The glossary joins pieces, but doesn't decide where capitals and digits divide a name. `SKUIsActive` is divided like `APIsUsed`, and `addr1St` has the number `1St`, so entries for `sku` and `st` aren't used there. | Pass the name with an underscore there, as in `SKU_IsActive` or `addr1_St`, or add an entry for the piece as it's divided, such as `SKUIs`. |

### Characters that are lost or changed
| Limit | What you can do |
|-|-|
| A name that's all capitals can't show which of them matter, so `US_SALES` is "Us sales". | Add an entry, such as `us` = "US". |
| A heading's capital can change a unit. That of `µg_per_l` starts with a Greek letter that looks like the M of "Mg per l". | Show `label.text`, or add an entry such as `µg` = "micrograms". |
| A point or a minus right after a letter isn't part of a number, so `p.05` is "p 05" and `delta-.5` is "delta .5". | Pass the name with an underscore there, as in `p_.05`. |
| An invisible character is a symbol, such as the byte order mark before a CSV file's first name. It stays in the heading, which then gets no capital and isn't numbered beside one that looks the same. | Strip it from the name first. |

### Large inputs
| Limit | What you can do |
|-|-|
| If thousands of meanings start with the same word, as "Number of …" does in a codebook, and the prose has them too, time grows with the square of their count. | Leave that list out of the prose, since an entry with one meaning doesn't need it. |
| The words that a piece could mean are never shortened, so a stranger's name can get a huge label by abbreviating one huge word many times. | Limit the length of the names that you accept. |

## Time and memory
Time grows with both the names and the prose.

| Input | What was measured |
|-|-|
| 10,000 names with 1 MB of prose | They take about a second. |
| 100,000 names, many with two-letter pieces | They took about 35 seconds and 600 MB. |
| One name of 81 KB | It takes about 13 MB. Evidence cites a name of more than 200 characters by its first 199 and "…", so memory grows in step with a name's length. |
| 22,500 definitions of one abbreviation | They take about a quarter of a second. |
| Names whose meanings all start alike, and are listed in the prose | 25,000 took 5 seconds, 50,000 took 21, and 100,000 took 116. |
| 10,000 names with 1 MB of prose and `cut_apart` | Names that get cut took 1.2 to 2.8 times as long as the same names with underscores. With hardly any cut, it was about 3 times, since each piece that stays whole is compared with the others as a possible word. |
| 10,000 pieces of 59 letters, built to have 65,536 ways to be cut each | They took about 8 seconds. |
| 20,000 names with one heading and `number_shared` | Numbering added about 10 ms to 60. |

## How it chooses
A name is split at underscores, hyphens, dots, spaces, capitals and digits. An ß right after two
capitals counts as a capital, so `STRAßE` is one piece. Letters that run together, as in
`custaddr`, are one piece too, unless you ask for them to be cut.

A hyphen right after a letter or a digit is a symbol like `+` at the name's end, or before an
underscore, a space, `)` or `]`. That goes for an entry too. So `rating_AA-` is "rating AA-",
`CD4-_count` is "CD 4- count", and an entry for `HER2-` doesn't cover `HER2_status`. Between a
letter and a number, a hyphen stays if the name has an underscore or a space, unless an entry spans
it: `price_t-1` is "price t-1", but `line-5` is "line 5".

An entry covers a piece whatever its case, and `ord_no` covers `ORDNO` too. But an entry with a
separator doesn't cover letters that make a common English word, so `val_id` leaves `is_valid`
alone. If some of the entries that cover a piece are divided just where it is, by separators,
capitals or digits, only those count. So with entries for `mid` and `m_id`, `MID` gets the first and
`mId` the second.

A piece's readings fall into four ranks, and no score lifts one over a higher rank:
1. Its meanings in the glossary come first.
2. Next is what the prose plainly defines it as, as in "sales order (SO)", if that has one of the
   forms below. If the prose has no such definition anywhere, two or more capitals define the word
   just before them, if they start with its first letter and are in it in order. So "database (DB)"
   counts, as a contraction, but "circumference (cm)" doesn't.
3. Then comes the piece itself, if it's a *whole word*. That's a word that was found in the prose or
   in a meaning, or a common English word.
4. Other guesses come last.

Within a rank, a clear winner is at least 2 points ahead of every rival. A guess also needs 4 points
in all. Guesses only use words from the prose, the glossary's meanings and the names. Two initials
that only the names spell out are offered just where a neighboring piece is beside them in such a
name too. So `po_no` can draw on `purchase_order_no`, but `status_cd` can't on `created_date`.

A piece may stand for "after", "before", "from" or "other". Those words are everywhere, so one is
only offered where the prose defines the piece as it, or where the prose or a name has it right
beside what a neighboring piece could be, in the same order. So "the from date" makes `frm_dt` "from
date", but "its id from a clerk" does nothing for `frm_id`.

| Form of a guess | Points, for 3 letters or more | For 2 letters |
|-|-|-|
| A prefix: `cust` | 4, or 0 from 6 letters on | 0 |
| A word without its vowels: `ln`, `msg` | 4 | 3 |
| A contraction: `amt`, `dept` | 3, or 2 if it keeps a vowel | 0 |
| Initials: `dob` | 3 | 2 |

| Evidence | Points |
|-|-|
| It's in the prose | 1, and 1 more each time the count doubles |
| It's in a meaning in the glossary | 1 |
| A name spells it out, unless it's a meaning that has a number | 3 |
| It's beside what a neighboring piece could be, in one of those places | 2 more than that place gives, for each neighbor |
| The prose defines it | 4 |
| A neighbor backed it where it won elsewhere in the names, and there's no winner here otherwise | 3 |

A piece that's read as a whole word keeps its capitals if it's a single capital, as in `TYPE_A`. So
does one of two or three capitals, perhaps with a small s after them, if its name has a small letter
anywhere, as in `US_sales` and `orderIDs`. The parts of a cut don't.

Words in any alphabet are matched, but the common words and the plurals that the package knows are
English.

## Cutting letters that run together
With `cut_apart: true`, a piece of 5 to 64 letters may be cut, unless:
- an entry covers it, alone or with the pieces beside it, or the prose defines it;
- it's a whole word, or abbreviates one. Those are the words of the prose and the meanings, and the
  common ones, with their plurals;
- it's a whole word plus -able, -age, -ed, -er, -est, -ing, -ment, -or or -ship, perhaps with the
  word's last e dropped or its last letter doubled, and perhaps with an s after the ending.

A way to cut it uses all its letters, in parts of at least two. Each part has to be sure or likely.

| A part is | If |
|-|-|
| Sure | An entry covers it, the prose defines it, it's a whole word of three letters or more, it's at, by, is, of or to, or it's a field word. |
| Likely | It has three letters or more, and some name has it as a piece that isn't cut, or it abbreviates a whole word that the prose or a meaning has, or that's a piece of a name before any cutting. |

The field words are addr, address, amount, amt, cd, code, date, desc, dt, flag, id, key, name, nm,
no, num, number, qty, status, time and type. Being one gives a part no meaning.

A way is backed if its last part is a field word or has an entry, or if the prose has two of its
neighboring parts, or words that they could be, beside each other. To choose:
1. Take the ways with the fewest parts, and of those, the ones with the fewest likely parts.
2. If any is backed, drop the rest. If none is, drop those with a likely part.
3. If just one is left, cut there. Otherwise the piece stays whole.

The parts are then pieces like any others, as if capitals had divided them. A cut is a guess, so
`explain()` shows it, as well as any ways that were left:
```text
SHIPNM: ship NM
  SHIP was cut from SHIPNM
  SHIP = ship (0 points: a whole word)
  NM was cut from SHIPNM
  NM fits nothing
TEAMSCORE: TEAMSCORE
  TEAMSCORE fits nothing
  TEAMSCORE could be cut as TEAM + SCORE
  TEAMSCORE could be cut as TEAMS + CORE
```

## Numbering headings that come out the same
With `number_shared: true`, different names get different headings, with or without cutting:
```stet
glossary = Glossary.of([("cust", "customer"), ("no", "number")])
labels = spellout.expand(["cust_no", "customer_number"], glossary, number_shared: true)

for label in labels { Console.print(label.heading()) }
Console.print(labels[1].explain())
```
```text
Customer number
Customer number (2)
customer_number: customer number (2)
  (2) was added, since cust_no kept the plain heading
  customer = customer (0 points: a whole word)
  number = number (0 points: a whole word)
```
Headings are compared ignoring case, as in the glossary. Of the names that share one, the first
keeps its label, and the rest get "(2)", "(3)" and so on. They go in sorted order, by code point,
and not as you list them, so that your order never changes a label. The "(2)" may therefore be on
the earlier column. A name that's listed twice is one name.

A number is skipped if another name has that heading already, so `TOTAL`, `total` and `total (2)`
are "Total", "Total (3)" and "Total (2)".
