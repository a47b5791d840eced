// Gives an abbreviation several meanings, and works out the evidence for each by a plain count.
import random
import spellout { Evidence, Glossary }
import ./helpers

// The first three have the initials PS. The rest share words with them, and with each other.
const phrases: List<Text> = [
  "paid stock", "post station", "parcel size", "not paid", "paid", "stock & size", "stock size",
  "parcel ID", "parcel", "size 2", "size 3", "paid (net) stock", "which station", "qty paid",
]

test "a meaning's evidence is how often the prose has it, and whether that defines it" (seed: u32) {
  var rng = random.new(seed), sentences = List<Text>(), defined = Set<Text>()
  for _ in 0..rng.below(30) {
    at = rng.below(phrases.size)
    is_definition = at < 3 and rng.below(3) == 0
    if is_definition { defined.add(phrases[at]) }
    sentences.push(" {phrases[at]} {if is_definition { "(PS)" } else { "" }}.")
  }

  glossary = Glossary.of(phrases.map(phrase => (copy "ps", phrase)))
  piece = spellout.expand(["ps"], glossary, sentences.join(""), max_alternatives: 99)[0].pieces[0]
  meanings = helpers.readings(piece).filter(one => one.form is :glossary)
  expect meanings.size == phrases.size
  for one in meanings {
    times = sentences.count(sentence => sentence.contains(" {one.words} "))
    var expected = List<Evidence>()
    if defined.has(one.words) { expected.push(:defined_in_prose) }
    if times > 0 { expected.push(:used(:prose(times))) }
    expect (one.words, one.evidence) == (one.words, expected)
  }
}
