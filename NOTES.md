# Notes

## Open questions about the spec
- **What if a glossary entry drops digits, as `q1` = "first quarter" does?** The spec wants both the
  entry to win and the digits kept. The label has both: "first quarter (q1)". An entry for an
  abbreviation with no digits may add some, as `sqm` = "m2" does.
- **What if the glossary gives one abbreviation two meanings?** The context chooses between them. If
  it can't, the piece stays as written, and no guess takes their place.

## Rules that always hold
1. My glossary is never overruled by a guess.
2. A guess has all the letters of my abbreviation, in their order.
3. Every number in a name is in its label, digit for digit and in order, and no guess adds one.
4. A piece with no clear winner is left exactly as I wrote it.
5. I get the same labels whatever order I list the names in.
6. I get one label for each name, and no part of a name goes missing from it.
