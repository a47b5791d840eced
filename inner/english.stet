// The little that the package knows of English.

// Words that link the parts of a phrase, as in "date of birth".
const linking_words = word_set("a an and at by for from in of on or per the to with")

// Words that end a phrase, and that are seldom abbreviated in a name.
const function_words = word_set("""
  about after again also although always am any are as be because been before being between both
  but can cannot could did do does during each either every had has have he her here him his how
  however i if into is it its may me might must my neither never nor not only onto other our shall
  she should since so some such than that their them then there these they this those though through
  unless until upon us very was we were what when where whether which while who whom whose why will
  within without would yet you your
  """)

// The only linking or function words that a piece is guessed to stand for, as in frm_dt.
const qualifiers: List<Text> = ["after", "before", "from", "other"]

// Words and abbreviations that often end a field's name.
const field_words = word_set("""
  addr address amount amt cd code date desc dt flag id key name nm no num number qty status time type
  """)

// Endings that make one word of another.
const endings = word_set("able age ed er est ing ment or ship")

// Without these, `count` would be taken for "country" whenever the prose didn't use it.
const common_words = word_set(common_words_file)
const common_words_file: Str = embed "common_words.txt"

fn word_set(words: Str) -> Set<Text> {
  var set = Set<Text>()
  for word in words.words() { set.add(word) }
  set
}

pub fn is_linking(word: Str) -> Bool { linking_words.has(word) }

pub fn is_function_word(word: Str) -> Bool { function_words.has(word) }

// The word needn't be folded.
pub fn is_qualifier(word: Str) -> Bool { qualifiers.any(one => word.equals_no_case_ascii(one)) }

pub fn is_field_word(word: Str) -> Bool { field_words.has(word) }

pub fn all_field_words() -> List<Text> { field_words.keys() }

pub fn is_common(word: Str) -> Bool {
  common_words.has(word) or is_linking(word) or is_function_word(word)
}

pub fn all_common() -> List<Text> {
  common_words.keys() + linking_words.keys() + function_words.keys()
}

// The words that would be taken for this one's plural.
pub fn plurals(word: Str) -> List<Text> {
  spellings: List<Text> = ["{word}s", "{word}es", "{word.trim_suffix("y")}ies"]
  spellings.filter(plural => possible_singulars(plural).has(word))
}

// The words that this one could be the plural of. The caller has to find out which are real.
pub fn possible_singulars(word: Str) -> List<Text> {
  var singulars = List<Text>()
  if word.strip_suffix("s") is some(stem) and not stem.ends_with("s") { singulars.push(stem) }
  if word.strip_suffix("ies") is some(stem) { singulars.push("{stem}y") }
  if word.strip_suffix("es") is some(stem) and takes_es(stem) { singulars.push(stem) }

  // "Gas" and "bus" aren't plurals, and nor is pers. The only noun of two letters is id.
  singulars.filter(one => {
    (one.size >= 3 or one == "id") and not is_linking(one) and not is_function_word(one)
  })
}

// Whether this is likely to be a word whose plural adds "es". One that ends in a single s or z is
// more often a word without its last e, as the dos of "doses" is.
fn takes_es(stem: Str) -> Bool {
  if common_words.has(stem) and stem.ends_with("s") { return true }
  ["ss", "us", "x", "zz", "ch", "sh"].any(end => stem.ends_with(end))
    and not common_words.has("{stem}e")
}

// The words that this one could be with an ending added, and perhaps an s, as "storage" is "store"
// and "shippers" is "ship". The caller has to find out which are real.
pub fn possible_stems(word: Str) -> List<Text> {
  var stems = List<Text>()
  for ending in endings {
    stem = word.trim_suffix("s").strip_suffix(ending) else continue
    stems += [stem, "{stem}e"]
    if stem.char_list().last_items(2) is [a, b] and a == b {
      stems.push(stem[..stem.size - b.utf8_size()])
    }
  }

  stems
}
