// Which words have been seen side by side, in either order.
import ./english
import ./lexicon { Lexicon, Sightings }
import ./passages { Passage }
import ./reading { Evidence }

// Each pair is filed under the singulars of both its words.
pub type Pairs { partners: Map<Text, Map<Text, Sightings>> }

// Linking words are passed over, so that "date of birth" pairs "date" with "birth".
pub fn Pairs.of(passages: [Passage], lexicon: Lexicon) -> Pairs {
  var partners = Map<Text, Map<Text, Sightings>>()
  for passage in passages {
    words = lexicon.singulars_of(passage.words).filter(word => not english.is_linking(word))
    for at in 1..words.size {
      for (word, partner) in [(words[at - 1], words[at]), (words[at], words[at - 1])] {
        partners.get_or_insert(word, Map()).get_or_insert(partner, Sightings {}).add(passage.origin)
      }
    }
  }

  Pairs { partners }
}

// The words that a piece could be in any name, and those that it could only be where it is.
pub data Senses { anywhere: read Set<Text>, here: Set<Text> }

// The strongest evidence that a reading, which begins and ends with the given words, goes with any
// of the words that its neighbor could be.
pub fn Pairs.evidence(self, ends: [Text], neighbor: Senses) -> Evidence? {
  var found = List<(Text, Evidence)>()
  for end in ends {
    partners = @partners.get(end) else continue
    for partner in shared_keys(partners, neighbor.anywhere) + shared_keys(partners, neighbor.here) {
      // A phrase would otherwise vouch for itself.
      if ends.has(partner) { continue }
      for source in partners[partner].sources() { found.push((partner, :beside(partner, source))) }
    }
  }

  (_, best) = try found.min_by(((partner, evidence)) => (-evidence.points(), partner[..]))
  best
}

// Either side can have thousands of words, so this goes through the smaller.
pub fn shared_keys<T>(partners: Map<Text, T>, words: Set<Text>) -> List<Text> {
  if words.size < partners.size {
    words.keys().filter(word => partners.has(word))
  } else {
    partners.keys().filter(word => words.has(word))
  }
}
