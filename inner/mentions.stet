// Where a given phrase appears. The lexicon can't say, since it only has what a guess may use.
import ./lexicon { Lexicon, Sightings }
import ./passages { Passage }

// The passages have each word's singular, and the places are filed under those.
pub type Mentions { passages: List<Passage>, places: Map<Text, List<Place>> }

type Place { passage: Size, word: Size }

pub fn Mentions.of(written: [Passage], lexicon: Lexicon) -> Mentions {
  passages =
    written.map(one => Passage { origin: one.origin, words: lexicon.singulars_of(one.words) })
  var places = Map<Text, List<Place>>()
  for at, passage in passages {
    for position, word in passage.words {
      places.get_or_insert(word, []).push(Place { passage: at, word: position })
    }
  }

  Mentions { passages, places }
}

// Where some singulars have been seen one after another.
pub fn Mentions.sightings(self, singulars: [Text]) -> Sightings {
  var sightings = Sightings {}
  first = singulars.first() else return sightings
  for place in @places.get(first) else return sightings {
    passage = @passages[place.passage]
    if passage.words[place.word..].first_items(singulars.size) == singulars {
      sightings.add(passage.origin)
    }
  }

  sightings
}
