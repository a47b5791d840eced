// An index of the words in the passages. It counts a plural together with its singular.
import ./english
import ./forms { Form, Spelling }
import ./letters { initial }
import ./passages { Origin, Passage }
import ./reading { Source }

// Where a word or a phrase has been seen.
pub type Sightings { times_in_prose: Int = 0, is_in_glossary: Bool = false }

fn Sightings.add(edit self, origin: Origin) {
  match origin {
    :prose => @times_in_prose += 1
    :glossary => @is_in_glossary = true
  }
}

pub fn Sightings.sources(self) -> List<Source> {
  var sources = List<Source>()
  if @times_in_prose > 0 { sources.push(:prose(@times_in_prose)) }
  if @is_in_glossary { sources.push(:glossary) }
  sources
}

// A word or a phrase that a piece could stand for.
pub data Fit { words: Text, form: Form, sightings: Sightings }

// A singular and its plurals.
type Family { spellings: List<(Text, Spelling)>, sightings: Sightings, places: List<Place> }

type Place { passage: Size, word: Size }

pub type Lexicon {
  passages: List<Passage>,
  singulars: Map<Text, Text>,
  // The families are filed by their first letter, and then by their singular.
  families: Map<Char, Map<Text, Family>>,
  whole_words: Set<Text>,
}

pub fn Lexicon.of(take passages: List<Passage>) -> Lexicon {
  var words = Set<Text>()
  for passage in passages { words.extend(passage.words) }

  var singulars = Map<Text, Text>(), whole_words = Set<Text>()
  for word in words {
    possible = english.possible_singulars(word)
    if possible.first_where(stem => words.has(stem) or english.is_common(stem)) is some(stem) {
      singulars[word] = stem
    }

    whole_words.add(word)
    whole_words.extend(possible)
  }

  var families = Map<Char, Map<Text, Family>>()
  for at, passage in passages {
    for position, word in passage.words {
      singular = singulars.get(word) else word
      edit family = families.get_or_insert(initial(word), Map())
        .get_or_insert_by(singular, () => Family(singular))
      if not family.spellings.any(((text, _)) => text == word) {
        family.spellings.push((word, Spelling.of(word)))
      }

      family.sightings.add(passage.origin)
      family.places.push(Place { passage: at, word: position })
    }
  }

  Lexicon { passages, singulars, families, whole_words }
}

fn Family.new(singular: Str) -> Family {
  Family { spellings: [(singular, Spelling.of(singular))], sightings: Sightings {}, places: [] }
}

fn Lexicon.singular(self, word: Str) -> Text { @singulars.get(word) else word }

// Whether a piece is a word as it stands.
pub fn Lexicon.is_whole_word(self, piece: Str) -> Bool {
  @is_listed(piece) or english.possible_singulars(piece).any(stem => @is_listed(stem))
}

fn Lexicon.is_listed(self, word: Str) -> Bool { @whole_words.has(word) or english.is_common(word) }

// The single words that a piece abbreviates. A plural is only offered if its singular doesn't fit.
pub fn Lexicon.longer_words(self, piece: Str) -> List<Fit> {
  spelling = Spelling.of(piece)
  var fits = List<Fit>()
  for singular, family in @families.get(initial(piece)) else return [] {
    if singular == piece or english.is_linking(singular) { continue }
    for (word, longer) in family.spellings {
      form = forms.shortening(spelling, longer) else continue
      fits.push(Fit { words: word, form, sightings: family.sightings })
      break
    }
  }

  fits
}

// The phrases that a piece is the initials of. Those that differ only by plurals count as one.
pub fn Lexicon.phrases(self, piece: Str) -> List<Fit> {
  wanted = piece.char_list()
  var fits = Map<List<Text>, Fit>()
  for _, family in @families.get(initial(piece)) else return [] {
    for place in family.places {
      passage = @passages[place.passage]
      rest = passage.words[place.word..]
      phrase = rest[..forms.initials_span(wanted, rest) else continue]
      words = phrase.join(" ")
      edit fit = fits.get_or_insert(phrase.map(word => @singular(word)), Fit {
        words,
        form: :initials,
        sightings: Sightings {},
      })

      if (words.size, words[..]) < (fit.words.size, fit.words[..]) { fit.words = words }
      fit.sightings.add(passage.origin)
    }
  }

  // Some pair of words in the prose has almost any two initials, so one sighting means nothing.
  fits.values().filter(fit => wanted.size > 2 or fit.sightings != Sightings { times_in_prose: 1 })
}

// Where some words have been seen one after another.
pub fn Lexicon.sightings(self, phrase: [Text]) -> Sightings {
  var sightings = Sightings {}
  wanted = phrase.map(word => @singular(word))
  first = wanted.first() else return sightings
  family = @families.get(initial(first))?.get(first) else return sightings
  for place in family.places {
    passage = @passages[place.passage]
    seen = passage.words[place.word..].first_items(wanted.size)
    if seen.map(word => @singular(word)) == wanted { sightings.add(passage.origin) }
  }

  sightings
}
