// Laws that compare two calls. This file is only here for its proofs.
import ./inner/labeling
import ./spellout { Glossary }

// A name gets the same label, evidence included, from any two lists that have the same names.
pub proof fn order_is_ignored(
  a: [Text],
  b: [Text],
  glossary: Glossary,
  prose: Str,
  max_alternatives: Size,
  i: Size,
  j: Size,
) {
  require every name in a { b.has(name) }, every name in b { a.has(name) }
  require i < a.size, j < b.size, a[i] == b[j]

  claim if spellout.expand(a, glossary, prose, max_alternatives) returns first {
    if spellout.expand(b, glossary, prose, max_alternatives) returns second {
      identical(first[i], second[j])
    }
  }

  same_members_sorted(labeling.in_order(a), labeling.in_order(b), (x, y) => x < y)
}
