# Notes

## Rules that always hold
1. My glossary is never overruled by a guess, and an entry that's written exactly like my piece
   always counts.
2. A guess has all the letters of my abbreviation, in their order.
3. Every number in a name is in its label, digit for digit, with its point and its sign, and in
   order. A meaning may put one hyphen or one point where the name has only separators between two
   numbers. No guess adds a number.
4. A piece with no clear winner is left exactly as I wrote it.
5. I get the same labels whatever order I list the names in.
6. I get one label for each name, and no part of a name goes missing from it.
7. A cut only adds breaks: its parts are my letters, exactly and in order.
8. A whole word, or a piece that my glossary covers, is never cut.
9. Unless I ask for cuts, none is made or listed, and no label depends on one.
10. If I ask for numbering, no two different names get the same heading, ignoring case.
11. Numbering only adds a number at the end, and only to a heading that was shared. The pieces,
    their alternatives and whether the label is complete stay as they were.
12. Unless I ask for numbering, no label is numbered.
13. Of the names that share a heading, the first in sorted order, by code point, keeps it.
14. A minus that ends a word or a number, at the name's end or before an underscore, a space, `)` or
    `]`, is never dropped, unless an entry that has it covers it. Such an entry never covers a name
    without it.
15. Keeping my capitals changes nothing but the case of a label.

## Other rules that a user would notice
README.md gives the rest.

### A name's characters
- A point or a minus sign before a digit is part of the number, unless it follows a letter. So is
  the sign of `-.5`, and the ending of `1st` or `22nd`. Any other sign, such as `+` or `−` (U+2212),
  is a symbol. A symbol stays in the label, against whatever it touched, unless the glossary has it.
- The trailing minus of `HER2-` is a symbol in every way. An entry that ends in one doesn't cover
  `HER2-status`, and it isn't a separator between two numbers, so `t1-_5` = "from 1-5" is followed
  by the piece. A hyphen alone is a blank abbreviation.
- The inner hyphen of `price_t-1` never changes a number. After a meaning that doesn't end in a
  letter, it's followed by a space, so with `t` = "tier 2", that name is "price tier 2- 1".
- A letter and its accents count as one letter, both for keeping capitals and for cutting, which
  never parts them.
- An ß that counts as a capital never starts a piece, so `MAßnahme` is one, and it isn't a small
  letter of its name, as the s of `IDs` is. In the prose, an ß is always a small letter.

### The case of a label
- A chosen guess is in lower case, and so is a whole word unless it keeps its capitals. Even then,
  its reading's `words` are. A meaning keeps the glossary's capitals, and a piece with no winner
  keeps its own. `heading()` adds no capital if the first word of the first piece has one, as "pH"
  does.

### The glossary
- Case is ignored letter for letter, so `Σ` matches `σ` and `ς`, but `SS` doesn't match `ß`. A name
  can't add a separator to an entry, so `mid` doesn't cover `m_id`. It has to have the entry's
  numbers, so `q1_1` doesn't cover `q11`. Where entries overlap in a name, the one that starts first
  is taken, and then the longest.
- An entry's separator doesn't divide a common word even in a longer piece, so `is_val_id` doesn't
  cover `is_valid`. Words such as "us" and "am" are common, but a plural such as "pages" isn't
  unless it's listed. A separator at an entry's start or end divides nothing.
- A meaning is also followed by the piece if it drops or adds a number's point or sign, or drops the
  ending of `1st`. It may add an ending, and it may add digits if the abbreviation has none, as
  `sqm` = "m2" does.
- One of several meanings is only counted where the prose or a name has all of it.

### The prose
- Besides the words that README.md's limits say are missed, these aren't taken for words: one with
  an underscore, a dot or a digit in it, and an ASCII one without a vowel. Nor is one with a capital
  after its first letter, unless the prose has no lower case at all. They still count as part of a
  meaning, and those that are all letters can be part of what initials are defined as. What's
  between equal rows of backticks counts for nothing.
- For "database (DB)" to define a word, all the abbreviation's letters have to be capitals, so
  "(DBs)" doesn't. The word has to be one that the prose is taken to have, so "JavaScript (JS)"
  doesn't either. No word is defined by itself or by its singular.

### Guesses
- A single letter is never guessed.
- A plural counts toward its singular, apart from README.md's limits, and the singular is offered if
  it's a known word that fits. The only word of two letters that has a plural is `id`, so `ups` and
  `nos` aren't whole words.
- A name's piece is only offered as a word if it's known from elsewhere, or else has at least five
  letters, has a vowel, abbreviates no other word, and isn't known words or pieces run together.
- A truncated piece is never offered. That's one that only the names have, and that's one s short of
  a word in "us" or "is", even just a common one. If the prose, a meaning or a name has the word,
  the piece's neighbors are read by it, so "the ship status" makes `shp_statu` "ship statu".
- Initials may count or skip a word such as "of" in the middle of a phrase, and both ways are
  offered. Two initials that only fit one place in the prose aren't offered, unless it defines them.

### Neighbors
- Neighbors count in either order, and across numbers and words such as "of". What one makes of a
  two-letter piece doesn't carry over to another name.
- Two initials that only the names spell out need a neighbor right beside their words in one such
  name, so `purchase_order_id` and `order_no` do nothing for `po_no`. Two such pieces back each
  other if one name spells out both, as `business_unit_cost_center` does `bu_cc`. Where they aren't
  offered, their words are no evidence for the piece beside them.
- To offer "after", "before", "from" or "other", nothing may come between it and the neighbor's
  nearest word, so "from the date" doesn't count. In a name, a number or a symbol may. A meaning
  adds points, but offers nothing. Only such pairs give points for a neighbor, and they give them to
  both pieces. Such a word doesn't back two initials that only the names spell out.

### Cutting
- What an entry joins is one piece before any cutting, and stays whole beside a cut. So an entry for
  `vehicle_no` keeps that name from making `vehicle` a likely part, and with entries for `date_key`
  and `key_id`, `SHIPDATE_KEY_ID` keeps `KEY_ID`, though `ShipDate_KEY_ID` uses the first. An entry
  may take a part and all of such a piece. One that loses to an overlapping entry spares nothing.
- A part is only sure by an entry that covers it alone, so `ln1` doesn't make the `LN` of `ADDRLN1`
  sure. It's only likely by a word that a guess could use anywhere, so not by "from", or by a plural
  that nothing has.
- For backing a way, the words that a part could be are itself, and the first and last words of its
  readings of the highest rank.
- A part may become the ending of the number before it, so with an entry for `st`, `1STNAME` is
  "1ST name", as `1StName` is "1St name".

### Numbering
- Names share a heading if `heading()` gives the same for them, ignoring case and how an accent was
  typed. Spaces and symbols count. The explanation shortens a long name, just as evidence does.
