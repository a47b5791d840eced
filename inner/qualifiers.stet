// Where "after", "before", "from" and "other" have been seen. They're beside almost any word
// somewhere, so unlike in Pairs, the order counts and no word is passed over.
import ./english
import ./forms { Spelling }
import ./glossary { Glossary }
import ./letters
import ./lexicon { Fit, Lexicon, Sightings }
import ./pairs
import ./passages { Origin, Passage }
import ./prose
import ./reading { Evidence, Reading }

// Each pair has a qualifier in it, and is filed under its singulars, in their order.
pub type Qualifiers { words: Map<Text, Sightings>, pairs: Map<(Text, Text), Sightings> }

// Where a neighbor is, as seen from the piece.
pub type Side = left | right

pub fn Side.opposite(self) -> Side {
  if self is :left { :right } else { :left }
}

// Takes the cased wording of the prose, and the names' pieces.
pub fn Qualifiers.of(
  wording: [Text],
  glossary: Glossary,
  pieces: [Passage],
  lexicon: Lexicon,
) -> Qualifiers {
  var found = Qualifiers { words: Map(), pairs: Map() }
  found.add(:prose, wording, lexicon)
  for meaning in glossary.all_meanings() {
    found.add(:glossary, prose.cased_wording(meaning), lexicon)
  }

  for name in pieces { found.add(name.origin, name.words, lexicon) }
  found
}

fn Qualifiers.add(edit self, origin: Origin, words: [Text], lexicon: Lexicon) {
  has_lower_case = words.any(word => prose.has_lower_case(word))
  var was_qualifier = false
  for at, word in words {
    is_qualifier =
      english.is_qualifier(word) and not prose.is_marked_by_capitals(word, has_lower_case)
    if is_qualifier {
      @words.get_or_insert(letters.fold(word), Sightings {}).add(origin)
    }

    if at > 0 and (is_qualifier or was_qualifier) {
      pair = (lexicon.singular(letters.fold(words[at - 1])), lexicon.singular(letters.fold(word)))
      @pairs.get_or_insert(pair, Sightings {}).add(origin)
    }

    was_qualifier = is_qualifier
  }
}

// The qualifiers that a piece abbreviates.
pub fn Qualifiers.fits(self, piece: Str) -> List<Fit> {
  @words.filter_map((word, sightings) => {
    if not word.starts_with(piece.first_chars(1)) { return none }
    form = try forms.shortening(Spelling.of(piece), Spelling.of(word))
    Fit { words: [word], form, sightings }
  })
}

pub fn is_guess_of_one(one: Reading) -> Bool {
  one.form.is_guess() and english.is_qualifier(one.words)
}

// Whether the prose or a name has any of some partners on that side of a word.
pub fn Qualifiers.is_backed(self, word: Str, side: Side, partners: [Text]) -> Bool {
  partners.any(partner => {
    @pair(word, side, partner) is some(seen)
      and seen.sources().any(source => source is not :glossary)
  })
}

// The strongest evidence that any of some partners goes on that side of a word.
pub fn Qualifiers.evidence(self, word: Str, side: Side, partners: [Text]) -> Evidence? {
  links = partners.filter_map(partner => pairs.Link.of(partner, try @pair(word, side, partner)))
  links.min_by(link => link.order())?.evidence
}

fn Qualifiers.pair(self, word: Str, side: Side, partner: Str) -> Sightings? {
  in_order: (Text, Text) = if side is :left { (partner, word) } else { (word, partner) }
  @pairs.get(in_order)
}
