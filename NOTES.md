# Notes

## Open questions about the spec
- **What if a glossary entry drops or changes a number, as `q1` = "first quarter" does?** The spec
  wants both the entry to win and the digits kept. The label has both: "first quarter (q1)". The same
  goes for a point or a sign that's dropped or added, so `pm2_5` = "PM2.5" gives "PM2.5 (pm2_5)". An
  entry for an abbreviation with no digits may add some, as `sqm` = "m2" does.
- **What if the glossary gives one abbreviation two meanings?** The context chooses between them. If
  it can't, the piece stays as written, and no guess takes their place.

## Rules that always hold
1. My glossary is never overruled by a guess.
2. A guess has all the letters of my abbreviation, in their order.
3. Every number in a name is in its label, digit for digit, with its point and its sign, and in
   order. No guess adds one.
4. A piece with no clear winner is left exactly as I wrote it.
5. I get the same labels whatever order I list the names in.
6. I get one label for each name, and no part of a name goes missing from it.

## Other rules that a user would notice
- A chosen whole word or guess is in lower case, and a meaning keeps the glossary's capitals. A
  piece with no winner keeps its own case, and only `heading()` may give it a capital.
- The glossary ignores case, letter for letter, so `Σ` matches `σ` and `ς`, but `SS` doesn't match
  `ß`. A name may leave out an entry's separators but not add any: `ord_no` covers `OrdNo`, and `mid`
  doesn't cover `m_id`. It has to have the entry's numbers, so `q1_1` doesn't cover `q11`.
- Where entries overlap in a name, the one that starts first is taken, and then the longest.
- A single letter is never guessed.
- A point or a minus sign before a digit is part of the number, unless it follows a letter. So is
  the sign of `-.5`, and the ending of `1st` or `22nd`. Any other sign, such as `+` or `−` (U+2212),
  is a symbol.
- A meaning may give a number an ending, as `q1` = "1st quarter" does. If it drops one, the piece is
  shown in parentheses too.
- A symbol such as `%` stays in the label, against whatever it touched, unless the glossary has it.
- A name that has only separators is its own label.
- The prose's field names, words in backticks and words in capitals aren't taken for words, unless
  the prose has no lower case at all. Nor are ASCII words without a vowel.
- A plural counts toward its singular, and the singular is offered if it's a known word that fits.
- Initials may count or skip a word such as "of". Two initials that only fit one place in the prose
  aren't offered, unless the prose defines them.
- A name's piece is only offered as a word if it's known from elsewhere, or else has at least five
  letters, has a vowel, abbreviates no other word, and isn't known words or pieces run together.
- Neighbors count in either order, and across numbers and words such as "of".
- What a two-letter piece means in one name doesn't carry over to another.
