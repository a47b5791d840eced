// Which words have been seen side by side, in either order.
import ./english
import ./lexicon { Lexicon, Sightings }
import ./passages { Passage }
import ./reading { Evidence }

// Each pair is filed under the singulars of both its words.
pub type Pairs { partners: Map<Text, Map<Text, Sightings>> }

// Linking words are passed over, so that "date of birth" pairs "date" with "birth".
pub fn Pairs.of(passages: [Passage], lexicon: Lexicon) -> Pairs {
  var partners = Map<Text, Map<Text, Sightings>>()
  for passage in passages {
    words = lexicon.singulars_of(passage.words).filter(word => not english.is_linking(word))
    for at in 1..words.size {
      for (word, partner) in [(words[at - 1], words[at]), (words[at], words[at - 1])] {
        partners.get_or_insert(word, Map()).get_or_insert(partner, Sightings {}).add(passage.origin)
      }
    }
  }

  Pairs { partners }
}

// Whether the prose has any of some words beside any of the others.
pub fn Pairs.meet_in_prose(self, words: Set<Text>, others: Set<Text>) -> Bool {
  words.any(word => {
    partners = @partners.get(word) else return false
    shared_keys(partners, others).any(other => partners[other].times_in_prose > 0)
  })
}

// The words that a piece could be in any name, and those that it could only be where it is.
pub data Senses { anywhere: read Set<Text>, here: Set<Text> }

// The evidence that a word goes with this partner.
pub data Link { partner: Text, evidence: Evidence }

pub fn Link.of(partner: Str, sightings: Sightings) -> Link {
  all = sightings.sources().map(source => Evidence.beside(partner, source))
  Link { partner, evidence: all.min_by(one => -one.points()) else panic("a partner has been seen") }
}

// The strongest comes first, and ties go in alphabetical order.
pub fn Link.order(self) -> (Int, Str) { (-@evidence.points(), @partner) }

// For each reading, which begins and ends with the given words, the strongest evidence that it goes
// with any of the words that its neighbor could be.
pub fn Pairs.evidence(self, readings: [[Text]], neighbor: Senses) -> List<Evidence?> {
  // Thousands of readings may share a word that has thousands of partners.
  var links = Map<Str, List<Link>>(), best = List<Evidence?>()
  for ends in readings {
    var found = List<Link>()
    for end in ends {
      partners = @partners.get(end) else continue
      strongest = links.get_or_insert_by(end, () => strongest_links(partners, neighbor))

      // A phrase would otherwise vouch for itself.
      if strongest.first_where(link => not ends.has(link.partner)) is some(link) {
        found.push(link)
      }
    }

    best.push(found.min_by(link => link.order())?.evidence)
  }

  best
}

// The best three are enough, since a reading can only rule out its own two ends.
fn strongest_links(partners: Map<Text, Sightings>, neighbor: Senses) -> List<Link> {
  only_here = shared_keys(partners, neighbor.here).filter(word => not neighbor.anywhere.has(word))
  var links = List<Link>()
  for partner in shared_keys(partners, neighbor.anywhere) + only_here {
    links.push(Link.of(partner, partners[partner]))
  }

  links.sort_by(link => link.order())
  links.truncate(3)
  links
}

// Either side can have thousands of words, so this goes through the smaller.
pub fn shared_keys<T>(partners: Map<Text, T>, words: Set<Text>) -> List<Text> {
  if words.size < partners.size {
    words.keys().filter(word => partners.has(word))
  } else {
    partners.keys().filter(word => words.has(word))
  }
}
