// An index of the words in the passages. It counts a plural together with its singular.
import ./english
import ./forms { Form, Spelling }
import ./letters { initial }
import ./passages { Origin, Passage, Place }
import ./reading { CitedName, Source }
import ./truncation { Truncations }

// Where a word or a phrase has been seen.
pub data Sightings {
  times_in_prose: Int = 0,
  is_in_glossary: Bool = false,
  first_name: CitedName? = none,
}

pub fn Sightings.add(edit self, origin: Origin) {
  match origin {
    :prose => @times_in_prose += 1
    :glossary => @is_in_glossary = true
    :name(name) => if @first_name is none { @first_name = name }
  }
}

pub fn Sightings.is_once_in_prose(self) -> Bool { self == Sightings { times_in_prose: 1 } }

pub fn Sightings.is_only_in_names(self) -> Bool { @times_in_prose == 0 and not @is_in_glossary }

pub fn Sightings.sources(self) -> List<Source> {
  var sources = List<Source>()
  if @times_in_prose > 0 { sources.push(:prose(@times_in_prose)) }
  if @is_in_glossary { sources.push(:glossary) }
  if @first_name is some(name) { sources.push(:name(name)) }
  sources
}

// A word or a phrase that a piece could stand for.
pub data Fit { words: List<Text>, form: Form, sightings: Sightings } where form.is_guess()

// A singular and its plurals.
type Family { spellings: List<(Text, Spelling)>, sightings: Sightings, places: List<Place> }

// They're filed by their first letter, and then by their singular.
type Families = Map<Char, Map<Text, Family>>

pub type Lexicon {
  passages: List<Passage>,
  singulars: Map<Text, Text>,
  // The pieces that were dropped from the passages.
  pub readonly truncations: Truncations,
  families: Families,
  whole_words: Set<Text>,
  // Where a phrase could start, by its first two initials, and in the order of the families.
  starts: Map<(Char, Char), List<Place>>,
}

pub fn Lexicon.of(take all: List<Passage>) -> Lexicon {
  var words = Set<Text>(), written = Set<Text>()
  for passage in all {
    words.extend(passage.words)
    if passage.origin is not :name(_) { written.extend(passage.words) }
  }

  truncations = Truncations.among(words, written)
  if not truncations.is_empty() {
    all = passages.without(all, word => truncations.has(word))
    words.retain(word => not truncations.has(word))
  }

  singulars = singulars_among(words)
  families = families_in(all, singulars)
  starts = by_initials(families, all)

  // A name is no proof that its own pieces are whole.
  whole_words = with_possible_singulars(written)
  Lexicon { passages: all, singulars, truncations, families, whole_words, starts }
}

// The singular of each word that's the plural of another, or of a common word.
fn singulars_among(words: Set<Text>) -> Map<Text, Text> {
  var singulars = Map<Text, Text>()
  for word in words {
    possible = english.possible_singulars(word)
    if possible.first_where(stem => words.has(stem) or english.is_common(stem)) is some(stem) {
      singulars[word] = stem
    }
  }

  singulars
}

fn with_possible_singulars(take words: Set<Text>) -> Set<Text> {
  var singulars = List<Text>()
  for word in words { singulars += english.possible_singulars(word) }
  words.extend(singulars)
  words
}

fn families_in(all: [Passage], singulars: Map<Text, Text>) -> Families {
  var families: Families = Map()
  for at, passage in all {
    for position, word in passage.words {
      singular = singulars.get(word) else word
      edit family = families.get_or_insert(initial(word), Map())
        .get_or_insert_by(singular, () => Family(singular))
      if not family.spellings.any(((text, _)) => text == word) {
        family.spellings.push((word, Spelling.of(word)))
      }

      family.sightings.add(passage.origin)
      family.places.push(Place { passage: at, word: position })
    }
  }

  families
}

fn by_initials(families: Families, all: [Passage]) -> Map<(Char, Char), List<Place>> {
  var starts = Map<(Char, Char), List<Place>>()
  for first, alike in families {
    for _, family in alike {
      for place in family.places {
        for second in forms.second_initials(all[place.passage].words[place.word..]) {
          starts.get_or_insert((first, second), []).push(place)
        }
      }
    }
  }

  starts
}

fn Family.new(singular: Str) -> Family {
  Family { spellings: [(singular, Spelling.of(singular))], sightings: Sightings {}, places: [] }
}

pub fn Lexicon.singular(self, word: Str) -> Text { @singulars.get(word) else word }

pub fn Lexicon.singulars_of(self, words: [Text]) -> List<Text> {
  words.map(word => @singular(word))
}

// Whether a piece is a word as it stands.
pub fn Lexicon.is_whole_word(self, piece: Str) -> Bool {
  @is_listed(piece) or english.possible_singulars(piece).any(stem => @is_listed(stem))
}

// Every piece that's a word as it stands.
pub fn Lexicon.all_whole_words(self) -> List<Text> {
  listed = @whole_words.keys() + english.all_common()
  listed + listed.flat_map(word => english.plurals(word))
}

fn Lexicon.is_listed(self, word: Str) -> Bool { @whole_words.has(word) or english.is_common(word) }

// Every word that `longer_words` could offer.
pub fn Lexicon.all_offered(self) -> List<Text> {
  var words = List<Text>()
  for _, families in @families {
    for singular, family in families {
      if not english.is_linking(singular) { words += family.spellings.map(((word, _)) => word) }
    }
  }

  words
}

// The single words that a piece abbreviates. A plural is only offered if its singular doesn't fit.
pub fn Lexicon.longer_words(self, piece: Str) -> List<Fit> {
  spelling = Spelling.of(piece)
  var fits = List<Fit>()
  for singular, family in @families.get(initial(piece)) else return [] {
    for (word, longer) in family.spellings {
      form = forms.shortening(spelling, longer) else continue
      if singular == piece or english.is_linking(singular) { break }
      if english.possible_singulars(word).has(piece) { break }
      fits.push(Fit { words: [word], form, sightings: family.sightings })
      break
    }
  }

  fits
}

// The phrases that a piece is the initials of. Those that differ only by plurals count as one.
pub fn Lexicon.phrases(self, piece: Str) -> List<Fit> {
  wanted = letters.to_match(piece)
  var fits = Map<List<Text>, Fit>()
  [first, second, ..] = wanted else return []
  for place in @starts.get((first, second)) else return [] {
    passage = @passages[place.passage]
    rest = passage.words[place.word..]
    for span in forms.initials_spans(wanted, rest) {
      phrase = rest[..span]
      edit fit = fits.get_or_insert(@singulars_of(phrase), Fit {
        words: phrase,
        form: :initials,
        sightings: Sightings {},
      })

      if brevity(phrase) < brevity(fit.words) { fit.words = phrase }
      fit.sightings.add(passage.origin)
    }
  }

  fits.values()
}

// The shortest way of writing a phrase is the one with the fewest plurals.
fn brevity(phrase: [Text]) -> (Int, Text) { (phrase.sum(word => word.size), phrase.join(" ")) }
