// All that's known about the names of one call.
import ./cuts { Cuts }
import ./definitions { Definition, Definitions }
import ./glossary { Glossary }
import ./letters
import ./lexicon { Fit, Lexicon }
import ./mentions { Mentions }
import ./pairs { Pairs }
import ./passages { Passage }
import ./prose
import ./qualifiers { Qualifiers, Side }
import ./reading { Reading }
import ./siblings { Trust }

// Each abbreviation's definitions, by their singulars. Of those that share them, it has the first.
pub type Defined = Map<List<Char>, Map<List<Text>, Definition>>

pub type Context {
  pub readonly glossary: Glossary,
  pub readonly pairs: Pairs,
  pub readonly qualifiers: Qualifiers,
  pub readonly defined: Defined,
  pub readonly lexicon: Lexicon,
  pub readonly mentions: Mentions,
}

pub fn Context.new(names: [Text], glossary: Glossary, text: Str, cuts: Cuts) -> Context {
  claim identical(result.glossary, glossary)

  Context.of(siblings.as_passages(names, glossary, cuts), glossary, text, :new_words)
}

// What cuts are decided by. It only has whole words, since any other piece may yet be cut.
pub fn Context.before_cutting(names: [Text], glossary: Glossary, text: Str) -> Context {
  claim identical(result.glossary, glossary)

  Context.of(siblings.as_passages(names, glossary, Cuts.empty()), glossary, text, :known_words)
}

fn Context.of(pieces: [Passage], glossary: Glossary, text: Str, trust: Trust) -> Context {
  claim identical(result.glossary, glossary)

  wording = prose.cased_wording(text)
  runs = prose.runs(text)
  defined = definitions.find(wording, runs)
  written = passages.from_glossary(glossary) + passages.from_prose(runs, glossary, defined)
  lexicon = Lexicon.of(written + siblings.words_in(pieces, glossary, defined, written, trust))
  Context {
    glossary,
    pairs: Pairs.of(written + pieces, lexicon),
    qualifiers: Qualifiers.of(wording, glossary, pieces, lexicon),
    mentions: Mentions.of(wording, pieces, lexicon),
    defined: by_singulars(defined, lexicon),
    lexicon,
  }
}

fn by_singulars(defined: Definitions, lexicon: Lexicon) -> Defined {
  var filed: Defined = Map()
  for key, all in defined {
    edit own = filed.get_or_insert(key, Map())
    for one in all { _ = own.get_or_insert(lexicon.singulars_of(one.words), one) }
  }

  filed
}

// The singulars of a reading's first and last words, to look up in Pairs. Like Pairs, it only goes
// by what the prose would be taken to have as words. So "ZIP code" and "not paid" have just one end
// each, and "after" has none.
pub fn Context.ends(self, one: Reading) -> List<Text> {
  words = prose.runs(one.words).flat_map(run => run.words)
  var ends = @lexicon.singulars_of(words.first_items(1) + words.last_items(1))
  ends.dedup()
  ends
}

// The singular of what a reading really has on one side, to look up in Qualifiers. Unlike an end,
// it passes over nothing, so the left edges of those three are "zip", "not" and "after".
pub fn Context.edge(self, one: Reading, side: Side) -> Text? {
  // A piece may have thousands of guesses, and those are folded words already.
  phrase = if one.form is :glossary {
    prose.phrase_of(one.words)
  } else {
    one.words.split(' ').map(word => copy word)
  }

  @lexicon.singular(try if side is :left { phrase.first() } else { phrase.last() })
}

// The lexicon lacks a definition that has a word which no guess may use, such as "not".
pub fn Context.with_definitions(self, key: Str, take fits: List<Fit>) -> List<Fit> {
  claim every fit in old fits { result.has(fit) }

  defined = @defined.get(letters.to_match(key)) else return fits
  seen = Set.of(fits.map(fit => @lexicon.singulars_of(fit.words)))
  missing = defined.keys().filter(singulars => not seen.has(singulars))
  for at, sightings in @mentions.sightings(missing) {
    one = defined[missing[at]]
    fits.push(Fit { words: one.words, form: one.form, sightings })
  }

  fits
}

// The evidence only matters if the glossary has another meaning for the same piece.
pub fn Context.glossary_reading(self, key: Str, meaning: Str) -> Reading {
  claim result.abbreviation == key and result.words == meaning and result.form is :glossary

  var entry = Reading(key, meaning, :glossary)
  phrase = prose.phrase_of(meaning)
  if @is_defined_as(key, phrase) { entry.support(:defined_in_prose) }
  for source in @mentions.sightings([@lexicon.singulars_of(phrase)])[0].sources() {
    // A name that has the piece doesn't spell it out.
    if source is not :name(_) or phrase != [key] { entry.support(:used(source)) }
  }

  entry
}

pub fn Context.is_defined_as(self, key: Str, words: [Text]) -> Bool {
  @defined.get(letters.to_match(key)) is some(defined) and defined.has(@lexicon.singulars_of(words))
}
