import ./lexicon { Lexicon }
import ./passages { Passage }

fn plural_of(word: Str) -> Text {
  if ["s", "x", "z", "ch", "sh"].any(end => word.ends_with(end)) { return "{word}es" }
  is_after_consonant = not "aeiou".has(word[word.size - 2])
  if word.strip_suffix("y") is some(stem) and is_after_consonant { "{stem}ies" } else { "{word}s" }
}

test "a plural in the prose makes its singular a whole word, and nothing shorter" {
  silent = Lexicon.of([])
  rare: List<Text> = ["nurse", "prize", "rose", "fox", "wish", "glass", "virus", "berry", "widget"]
  for word in common_words.keys() + rare {
    known = Lexicon.of([Passage { origin: :prose, words: [plural_of(word)] }])
    expect known.is_whole_word(word)
    for end in 1..word.size {
      if known.is_whole_word(word[..end]) { expect silent.is_whole_word(word[..end]) }
    }
  }
}

test "a common word's plural is a whole word, and counts toward it" {
  silent = Lexicon.of([])
  listed = Set.of(silent.all_whole_words())

  // These aren't nouns, and nos and ups are more often abbreviations.
  for word in common_words.difference(Set.of(["no", "up"])) {
    if is_function_word(word) { continue }
    plural = plural_of(word)
    expect Lexicon.of([Passage { origin: :prose, words: [plural] }]).singular(plural) == word
    expect silent.is_whole_word(plural) and listed.has(plural)
  }

  expect not silent.is_whole_word("nos") and not silent.is_whole_word("ups")
}

test "a word such as of or not has no plural" {
  silent = Lexicon.of([])
  for word in linking_words.keys() + function_words.keys() {
    expect silent.is_whole_word("{word}s") == is_common("{word}s")
  }
}
