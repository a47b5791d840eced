# Notes

## Rules that always hold
1. My glossary is never overruled by a guess, and an entry that's written exactly like my piece
   always counts.
2. A guess has all the letters of my abbreviation, in their order.
3. Every number in a name is in its label, digit for digit, with its point and its sign, and in
   order. A meaning may put one hyphen or one point where the name has only separators between two
   numbers. No guess adds a number.
4. A piece with no clear winner is left exactly as I wrote it.
5. I get the same labels whatever order I list the names in.
6. I get one label for each name, and no part of a name goes missing from it.
7. A cut only adds breaks: its parts are my letters, exactly and in order.
8. A whole word, or a piece that my glossary covers, is never cut.
9. Unless I ask for cuts, none is made or listed, and no label depends on one.
10. If I ask for numbering, no two different names get the same heading, ignoring case.
11. Numbering only adds a number at the end, and only to a heading that was shared. The pieces,
    their alternatives and whether the label is complete stay as they were.
12. Unless I ask for numbering, no label is numbered.
13. Of the names that share a heading, the first in sorted order, by code point, keeps it.
14. A minus that ends a word or a number, at the name's end or before an underscore, a space, `)` or
    `]`, is never dropped, unless an entry that has it covers it. Such an entry never covers a name
    without it.
15. Keeping my capitals changes nothing but the case of a label.

## Other rules that a user would notice
- A chosen guess is in lower case, and so is a whole word unless it keeps its capitals. Even then,
  its reading's `words` are. A meaning keeps the glossary's capitals. A piece with no winner keeps
  its own case, and only `heading()` may give it a capital.
- For keeping capitals, a letter and its accents count as one. The s of `IDs` is a small letter of
  its name, but an ß that counts as a capital isn't.
- The glossary ignores case, letter for letter, so `Σ` matches `σ` and `ς`, but `SS` doesn't match
  `ß`. A name may leave out an entry's separators but not add any: `ord_no` covers `OrdNo`, and
  `mid` doesn't cover `m_id`. It has to have the entry's numbers, so `q1_1` doesn't cover `q11`.
- An entry's separator never divides a common English word, even in a longer piece, so `is_val_id`
  doesn't cover `is_valid`. Words such as "us" and "am" are common, but a plural such as "pages"
  isn't unless it's listed. A separator at an entry's start or end divides nothing.
- Where entries overlap in a name, the one that starts first is taken, and then the longest.
- An ß that counts as a capital never starts a piece, so `MAßnahme` is one. In the prose, an ß is
  always a small letter.
- A single letter is never guessed.
- A point or a minus sign before a digit is part of the number, unless it follows a letter. So is
  the sign of `-.5`, and the ending of `1st` or `22nd`. Any other sign, such as `+` or `−` (U+2212),
  is a symbol.
- A meaning that drops or adds a number's point or sign is followed by the piece, as one that drops
  digits is. An entry for an abbreviation with no digits may add some, as `sqm` = "m2" does.
- A meaning may give a number an ending, as `q1` = "1st quarter" does. If it drops one, the piece is
  shown in parentheses too.
- A symbol such as `%` stays in the label, against whatever it touched, unless the glossary has it.
- An entry that ends in a minus, as `AA-` and `HER2-` do, only covers a name in which that hyphen is
  a symbol too, so not `HER2-status`. A hyphen alone is still a blank abbreviation.
- A minus that's a symbol isn't a separator between two numbers, so `t1-_5` = "from 1-5" is followed
  by the piece, as it would be with a `+`.
- `heading()` adds no capital if the first word of the first piece has one, as "pH" does.
- A name that has only separators is its own label.
- In the prose, these aren't taken for words: anything between equal rows of backticks, a word with
  an underscore, a dot or a digit in it, and an ASCII word without a vowel. Nor is one with a
  capital after its first letter, unless the prose has no lower case at all. Apart from what's in
  backticks, they still count as part of a glossary's meaning, and those that are all letters can be
  part of what initials are defined as.
- For "database (DB)" to define a word, all the abbreviation's letters have to be capitals, so
  "(DBs)" doesn't. The word has to be one that the prose is taken to have, so "JavaScript (JS)"
  doesn't either. No word is defined by itself or by its singular.
- One of several meanings is only counted where the prose or a name has all of it.
- A plural counts toward its singular, and the singular is offered if it's a known word that fits.
  The only word of two letters that has a plural is `id`, so `ups` and `nos` aren't whole words.
- A piece that only the names have, and that's one s short of a word in "us" or "is", is never
  offered, even if that's just a common word. If the prose, a meaning or a name has the word, the
  piece's own neighbors are still read by it.
- Initials may count or skip a word such as "of", and both ways are offered. Two initials that only
  fit one place in the prose aren't offered, unless the prose defines them.
- Where two initials aren't offered, their words are no evidence for the piece beside them. Two such
  pieces back each other if one name spells out both, as `business_unit_cost_center` does `bu_cc`.
- A name's piece is only offered as a word if it's known from elsewhere, or else has at least five
  letters, has a vowel, abbreviates no other word, and isn't known words or pieces run together.
- Neighbors count in either order, and across numbers and words such as "of".
- To offer "after", "before", "from" or "other", nothing may come between it and the neighbor's
  nearest word, so "from the date" doesn't count. In a name, a number or a symbol may. A meaning
  adds points, but offers nothing. Only such pairs give points for a neighbor, and they give them to
  both pieces. Such a word doesn't back two initials that only the names spell out.
- What a two-letter piece means in one name doesn't carry over to another.
- A hyphen that stays never changes a number. After a meaning that doesn't end in a letter, it's
  followed by a space, so with `t` = "tier 2", `price_t-1` is "price tier 2- 1".
- A neighbor only backs two initials if it's right beside their words, in a name that spells them
  out. So `po_no` is "purchase order no" beside `purchase_order_no`, but not beside
  `purchase_order_id` and `order_no`.
- If the prose has a usual definition of an abbreviation anywhere, those that only its capitals
  would make, as in "database (DB)", are ignored.
- In cutting, a letter and its accents count as one letter, and are never parted.
- What an entry joins is one piece before any cutting. So with an entry for `vehicle_no`, that name
  doesn't make `vehicle` a likely part. An entry that loses to an overlapping one spares nothing.
- A part is only sure by an entry that covers it alone, so `ln1` doesn't make the `LN` of `ADDRLN1`
  sure.
- A piece is spared if it abbreviates any whole word or its plural. A part is only likely by a word
  that a guess could use anywhere, so not by "from", or by a plural that nothing has.
- The words that a part could be are those that it would show to a neighbor: itself, and the first
  and last words of its readings of the highest rank. Only the prose backs a way, and not a meaning
  or a name.
- A part may become the ending of the number before it, so with an entry for `st`, `1STNAME` is
  "1ST name", as `1StName` is "1St name".
- A piece that an entry covers stays whole beside a cut. With entries for `date_key` and `key_id`,
  `ShipDate_KEY_ID` uses the first, but `SHIPDATE_KEY_ID` keeps `KEY_ID`. An entry may still take a
  part and all of such a piece.
- A piece that's spared for its ending is also spared with an s after it, as `payables` is. So is
  `TRACKSHIPS`.
- Names share a heading if `heading()` gives the same for them, ignoring case and how an accent was
  typed, as the glossary does. Spaces and symbols count.
- After the first, the names that share a heading get " (2)", " (3)" and so on. A number is skipped
  if it would give a heading that some name has before any numbering. A name that's listed more than
  once is one name.
- A numbered label's explanation cites the name that kept the plain heading, and shortens one of
  more than 200 characters as evidence does.
