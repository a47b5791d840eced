// Where a given phrase appears. The lexicon can't say, since it only has what a guess may use.
import ./english
import ./letters
import ./lexicon { Lexicon, Sightings }
import ./passages { Passage, Place }

// The passages have each word's singular, and the places are filed under those.
pub type Mentions { passages: List<Passage>, places: Map<Text, List<Place>> }

// Takes the cased wording of the prose, and the names' pieces.
pub fn Mentions.of(wording: [Text], pieces: [Passage], lexicon: Lexicon) -> Mentions {
  words = wording.map(word => lexicon.singular(letters.fold(word)))
  var passages: List<Passage> = [Passage { origin: :prose, words }]
  for name in pieces {
    passages.push(Passage { origin: name.origin, words: lexicon.singulars_of(name.words) })
  }

  var places = Map<Text, List<Place>>()
  for at, passage in passages {
    for position, word in passage.words {
      places.get_or_insert(word, []).push(Place { passage: at, word: position })
    }
  }

  Mentions { passages, places }
}

// Where each of some phrases of singulars has been seen.
pub fn Mentions.sightings(self, phrases: [List<Text>]) -> List<Sightings> {
  found = @find(phrases)
  phrases.map(phrase => {
    var sightings = Sightings {}
    for place in found[phrase] { sightings.add(@passages[place.passage].origin) }
    sightings
  })
}

// What the names have right beside each of some phrases of singulars: the nearest word on either
// side, and the nearest two together, as in "cost center". Linking words are passed over.
pub fn Mentions.beside_in_names(self, phrases: [List<Text>]) -> List<Set<Text>> {
  found = @find(phrases)
  phrases.map(phrase => {
    var beside = Set<Text>()
    for place in found[phrase] {
      passage = @passages[place.passage]
      if passage.origin is not :name(_) { continue }
      beside.extend(nearest_before(passage.words[..place.word]))
      beside.extend(nearest_after(passage.words[place.word + phrase.size..]))
    }

    beside
  })
}

fn nearest_before(words: [Text]) -> List<Text> {
  at = words.find_last_where(is_not_linking) else return []
  next = words[..at].last_where(is_not_linking) else return [words[at]]
  [words[at], "{next} {words[at]}"]
}

fn nearest_after(words: [Text]) -> List<Text> {
  at = words.find_where(is_not_linking) else return []
  next = words[at + 1..].first_where(is_not_linking) else return [words[at]]
  [words[at], "{words[at]} {next}"]
}

fn is_not_linking(word: Text) -> Bool { not english.is_linking(word) }

// Where each phrase starts. Thousands may share a first word, so they share a pass over its places.
fn Mentions.find(self, phrases: [List<Text>]) -> Map<List<Text>, List<Place>> {
  var found = Map.of(phrases, phrase => (phrase, List<Place>()))
  for (first, size) in Set.of(
    phrases.filter_map(phrase => (copy try phrase.first(), phrase.size))
  ) {
    for place in @places.get(first) else continue {
      rest = @passages[place.passage].words[place.word..]
      if rest.size >= size and edit found.get(rest[..size]) is some(places) { places.push(place) }
    }
  }

  found
}
