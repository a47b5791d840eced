// The caller's abbreviations, and how they're found in a name.
import unicode
import ./english
import ./letters
import ./numbers { numbers_in }
import ./split { Token }

// The entries are filed under their abbreviation's folded characters, without any separators.
pub type Glossary { entries: Map<Text, List<Entry>>, longest_key: Size }
  claim every key, _ in @entries { key.size <= @longest_key }

// The breaks are the offsets in the key at which the abbreviation's tokens begin, and the
// separators are those of them that have a gap before them.
type Entry { breaks: List<Int>, separators: List<Int>, numbers: List<List<Char>>, meaning: Text }

// The position counts the pairs from 0.
pub type EntryError = blank_abbreviation(Int) | blank_meaning(Int)

pub EntryError is Shown {
  fn text(self) -> Text {
    match self {
      :blank_abbreviation(at) => "the glossary entry at index {at} has no abbreviation"
      :blank_meaning(at) => "the glossary entry at index {at} has no meaning"
    }
  }
}

pub fn Glossary.empty() -> Glossary { Glossary { entries: Map(), longest_key: 0 } }

// Makes a glossary from pairs of an abbreviation and its meaning. An abbreviation may be listed
// with several meanings. A blank meaning is refused, since it would erase part of a label.
pub fn Glossary.of(pairs: [(Text, Text)]) -> Glossary fails EntryError {
  claim fails == any (abbreviation, meaning) in pairs {
    split.tokens(abbreviation).is_empty() or unicode.words(meaning).is_empty()
  }

  claim if succeeds { result.holds(pairs) }

  var glossary = Glossary.empty()
  for at, (abbreviation, meaning) in pairs {
    invariant glossary.holds(pairs[..at])

    tokens = split.tokens(abbreviation)
    if tokens.is_empty() { fail :blank_abbreviation(at) }
    if unicode.words(meaning).is_empty() { fail :blank_meaning(at) }

    key = key_of(tokens)
    entry = Entry {
      breaks: offsets(tokens),
      separators: separators(tokens),
      numbers: numbers.find(abbreviation),
      meaning: tidied(meaning),
    }

    glossary.longest_key = max(glossary.longest_key, key.size)
    glossary.entries.get_or_insert(key, []).push(entry)
  }

  glossary
}

// A meaning as a label shows it, with one space between its words.
pub fn tidied(meaning: Str) -> Text { unicode.words(meaning).join(" ") }

// Returns the meanings of an abbreviation, in sorted order. Case is ignored, and so are the
// separators of an entry, but not those of a name: `ord_no` covers ORDNO, and `mid` doesn't cover
// m_id. A common word isn't divided, so `val_id` doesn't cover valid. The numbers have to be the
// same, so `q1_1` doesn't cover q11. If some entries are divided just as it is, only those count.
pub fn Glossary.meanings(self, written: Str) -> List<Text> {
  spec filed = @filed_under(key_of(split.tokens(written)))

  claim result.strictly_sorted((a, b) => a < b)
  claim result.is_empty() or is_outlined(written)
  claim every entry in filed {
    if entry.counts_for(written, filed) { result.has(entry.meaning) }
  }

  claim every meaning in result {
    any entry in filed {
      entry.meaning == meaning and entry.counts_for(written, filed)
    }
  }

  tokens = split.tokens(written)
  entries = @entries.get(key_of(tokens)) else return []
  starts = offsets(tokens)
  own_numbers = numbers.find(written)
  inside = inside_common_words(tokens)
  has_closest = entries.any(entry => entry.numbers == own_numbers and entry.breaks == starts)
  counted = entries.filter(entry => {
    entry.numbers == own_numbers
      and if has_closest { entry.breaks == starts } else { entry.allows(tokens, starts, inside) }
  })

  prove every entry in entries {
    entry.allows(tokens, starts, inside) == fits_loosely(entry.breaks, entry.separators, tokens)
  }

  found = sorted_once(counted.map(entry => entry.meaning))
  prove every meaning in found {
    any entry in counted { entry.meaning == meaning }
  }

  found
}

// Whether the entry is divided wherever the tokens, which begin at these offsets, have a gap, and
// has no separator inside one of their common words.
fn Entry.allows(self, tokens: [Token], starts: [Int], inside: [Int]) -> Bool {
  (every at in 0..tokens.size { tokens[at].gap.is_empty() or @breaks.has(starts[at]) })
    and @separators.all(offset => not inside.has(offset))
}

fn sorted_once(take texts: List<Text>) -> List<Text> {
  claim result.strictly_sorted((a, b) => a < b)
  claim (every text in old texts { result.has(text) })
    and every text in result { (old texts).has(text) }

  texts.sort()
  texts.dedup()
  texts
}

pub fn Glossary.has(self, written: Str) -> Bool { not @meanings(written).is_empty() }

// Each abbreviation's folded characters, without any separators.
internal fn Glossary.keys(self) -> List<Text> { @entries.keys() }

// They're sorted, so that nothing that's worked out from them depends on the order of the pairs.
internal fn Glossary.all_meanings(self) -> List<Text> {
  var meanings = List<Text>()
  for _, entries in @entries {
    for entry in entries { meanings.push(entry.meaning) }
  }

  sorted_once(meanings)
}

// Splits a name into its pieces, before any cutting.
internal fn Glossary.split(self, name: Str) -> List<Token> {
  claim split.is_split_into(name, result) and every piece in result { piece.cut_from.is_empty() }

  @rejoin(split.tokens(name))
}

// Rejoins the tokens that one entry covers. The entry that starts first is taken, and then the
// longest.
internal fn Glossary.rejoin(self, tokens: [Token]) -> List<Token> {
  proved require split.splits_no_number(tokens)
  claim split.spelled(result) == split.spelled(tokens) and split.splits_no_number(result)
  claim split.adds_no_source(result, tokens)

  var pieces = List<Token>(), at = 0
  while at < tokens.size {
    invariant split.spelled(pieces) == split.spelled(tokens[..at])
      and split.splits_no_number(pieces)
    decreases tokens.size - at

    spec before = pieces
    count = @longest_entry(tokens[at..])
    pieces.push(split.rejoin(tokens[at..at + count]))
    proof split.pushing(before, pieces)
    at += count
  }

  pieces
}

// How many of the first tokens an entry covers, or 1 if there's no entry.
fn Glossary.longest_entry(self, tokens: [Token]) -> Int {
  require not tokens.is_empty()
  claim 1 <= result <= tokens.size and (result == 1 or not tokens[0].is_trailing_minus())

  // No entry starts with a trailing minus. Without what it ends, it would be read as a separator.
  if tokens[0].is_trailing_minus() { return 1 }

  var key = "", longest = 1
  for at, token in tokens {
    key.add(key_of_piece(token))
    if key.size > @longest_key { break }
    if at > 0 and @entries.has(key) and @has(split.rejoin(tokens[..at + 1]).written) {
      longest = at + 1
    }
  }

  longest
}

fn key_of(tokens: [Token]) -> Text { tokens.map(key_of_token).join("") }

// A piece that has been rejoined may have separators, which a key leaves out.
fn key_of_piece(piece: Token) -> Text {
  is_mixed = piece.kind is :letters and not piece.written.chars.all(c => letters.is_letter(c))
  if is_mixed { key_of(split.tokens(piece.written)) } else { key_of_token(piece) }
}

fn key_of_token(token: Token) -> Text { letters.caseless(token.written) }

fn offsets(tokens: [Token]) -> List<Int> {
  claim result.size == tokens.size

  var starts = List<Int>(), size = 0
  for token in tokens {
    starts.push(size)
    size += key_of_token(token).size
  }

  starts
}

fn separators(tokens: [Token]) -> List<Int> {
  var found = List<Int>()
  for at, start in offsets(tokens) {
    if not tokens[at].gap.is_empty() { found.push(start) }
  }

  found
}

// The offsets that are between two letters of a common English word.
fn inside_common_words(tokens: [Token]) -> List<Int> {
  var found = List<Int>()
  for at, start in offsets(tokens) {
    word = key_of_token(tokens[at])
    if not english.is_common(word) { continue }
    for offset in start + 1..start + word.size { found.push(offset) }
  }

  found
}

// Whether there's an entry for each of the pairs, and no other.
pub spec fn Glossary.holds(self, pairs: [(Text, Text)]) -> Bool {
  (every (abbreviation, meaning) in pairs {
    any entry in @filed_under(key_of(split.tokens(abbreviation))) {
      is_entry_for(entry, abbreviation, meaning)
    }
  })
    and every key, entries in @entries {
      every entry in entries {
        any (abbreviation, meaning) in pairs {
          is_entry_for(entry, abbreviation, meaning) and key_of(split.tokens(abbreviation)) == key
        }
      }
    }
}

spec fn Glossary.filed_under(self, key: Str) -> [Entry] { @entries.get(key) else [] }

spec fn is_entry_for(entry: Entry, abbreviation: Str, meaning: Str) -> Bool {
  is_outlined(abbreviation)
    and tidied(meaning) returns _
    and separators(split.tokens(abbreviation)) returns _
    and entry.breaks == offsets(split.tokens(abbreviation))
    and entry.separators == separators(split.tokens(abbreviation))
    and entry.numbers == numbers_in(abbreviation)
    and entry.meaning == tidied(meaning)
}

// A proof can only use a text's key and offsets where it knows that working them out didn't panic.
spec fn is_outlined(text: Str) -> Bool {
  split.tokens(text) returns _
    and key_of(split.tokens(text)) returns _
    and offsets(split.tokens(text)) returns _
}

// Whether an abbreviation has the same characters and numbers as a piece, and is divided either in
// the same places or in a way that the piece allows.
pub spec fn covers(abbreviation: Str, written: Str) -> Bool {
  spec own = split.tokens(abbreviation)

  key_of(own) == key_of(split.tokens(written))
    and numbers_in(abbreviation) == numbers_in(written)
    and (is_divided_like(abbreviation, written)
      or fits_loosely(offsets(own), separators(own), split.tokens(written)))
}

spec fn is_divided_like(abbreviation: Str, written: Str) -> Bool {
  offsets(split.tokens(abbreviation)) == offsets(split.tokens(written))
}

spec fn fits_loosely(breaks: [Int], separators: [Int], tokens: [Token]) -> Bool {
  (every at, token in tokens { token.gap.is_empty() or breaks.has(offsets(tokens)[at]) })
    and every offset in separators { not inside_common_words(tokens).has(offset) }
}

// Whether an abbreviation covers a piece, and none of the pairs covers it more closely.
pub spec fn counts(abbreviation: Str, written: Str, pairs: [(Text, Text)]) -> Bool {
  claim if abbreviation == written { result }

  covers(abbreviation, written)
    and (is_divided_like(abbreviation, written) or every (rival, _) in pairs {
      not (covers(rival, written) and is_divided_like(rival, written))
    })
}

// The same, of one of the entries that are filed under the piece's key.
spec fn Entry.counts_for(self, written: Str, filed: [Entry]) -> Bool {
  @is_closest_to(written)
    or (@numbers == numbers_in(written)
      and fits_loosely(@breaks, @separators, split.tokens(written))
      and every rival in filed { not rival.is_closest_to(written) })
}

spec fn Entry.is_closest_to(self, written: Str) -> Bool {
  @numbers == numbers_in(written) and @breaks == offsets(split.tokens(written))
}

// A lookup gives the meanings of the pairs that count for a piece, and no others.
pub proof fn lookup_follows_the_pairs(glossary: Glossary, pairs: [(Text, Text)], written: Str) {
  require glossary.holds(pairs), glossary.meanings(written) returns _
  claim every (abbreviation, meaning) in pairs {
    if counts(abbreviation, written, pairs) { glossary.meanings(written).has(tidied(meaning)) }
  }

  claim every found in glossary.meanings(written) {
    any (abbreviation, meaning) in pairs {
      counts(abbreviation, written, pairs) and found == tidied(meaning)
    }
  }
}
