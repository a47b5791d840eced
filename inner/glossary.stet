// The caller's abbreviations, and how they're found in a name.
import unicode
import ./letters
import ./split { Token }

// The entries are filed under their abbreviation's folded characters, without any separators.
pub type Glossary { entries: Map<Text, List<Entry>>, longest_key: Size }

// The breaks are the offsets in the key at which the abbreviation's tokens begin.
type Entry { breaks: List<Int>, meaning: Text }

// The position counts the pairs from 0.
pub type EntryError = blank_abbreviation(Int) | blank_meaning(Int)

pub EntryError is Shown {
  fn text(self) -> Text {
    match self {
      :blank_abbreviation(at) => "the glossary entry at index {at} has no abbreviation"
      :blank_meaning(at) => "the glossary entry at index {at} has no meaning"
    }
  }
}

pub fn Glossary.empty() -> Glossary { Glossary { entries: Map(), longest_key: 0 } }

// Makes a glossary from pairs of an abbreviation and its meaning. An abbreviation may be listed
// with several meanings. A blank meaning is refused, since it would erase part of a label.
pub fn Glossary.of(pairs: [(Text, Text)]) -> Glossary fails EntryError {
  var glossary = Glossary.empty()
  for at, (abbreviation, meaning) in pairs {
    tokens = split.tokens(abbreviation)
    if tokens.is_empty() { fail :blank_abbreviation(at) }
    words = unicode.words(meaning)
    if words.is_empty() { fail :blank_meaning(at) }

    key = key_of(tokens)
    entry = Entry { breaks: offsets(tokens), meaning: words.join(" ") }
    glossary.longest_key = max(glossary.longest_key, key.size)
    glossary.entries.get_or_insert(key, []).push(entry)
  }

  glossary
}

// Returns the meanings of an abbreviation, in sorted order. Case is ignored, and so are the
// separators of an entry, but not those of a name: `ord_no` covers OrdNo, and `mid` doesn't cover
// m_id.
pub fn Glossary.meanings(self, written: Str) -> List<Text> {
  tokens = split.tokens(written)
  entries = @entries.get(key_of(tokens)) else return []
  starts = offsets(tokens)
  var meanings = List<Text>()
  for entry in entries {
    if every at in 0..tokens.size { tokens[at].gap.is_empty() or entry.breaks.has(starts[at]) } {
      meanings.push(entry.meaning)
    }
  }

  meanings.sort()
  meanings.dedup()
  meanings
}

pub fn Glossary.has(self, written: Str) -> Bool { not @meanings(written).is_empty() }

internal fn Glossary.all_meanings(self) -> List<Text> {
  var meanings = List<Text>()
  for _, entries in @entries {
    for entry in entries { meanings.push(entry.meaning) }
  }

  meanings
}

// Splits a name, and rejoins the tokens that one entry covers. The entry that starts first is
// taken, and then the longest.
internal fn Glossary.split(self, name: Str) -> List<Token> {
  tokens = split.tokens(name)
  var pieces = List<Token>(), at = 0
  while at < tokens.size {
    decreases tokens.size - at

    count = @longest_entry(tokens[at..])
    pieces.push(rejoin(tokens[at..at + count]))
    at += count
  }

  pieces
}

// How many of the first tokens an entry covers, or 1 if there's no entry.
fn Glossary.longest_entry(self, tokens: [Token]) -> Int {
  require not tokens.is_empty()
  claim 1 <= result <= tokens.size

  var key = "", longest = 1
  for at, token in tokens {
    key.add(key_part(token))
    if key.size > @longest_key { break }
    if at > 0 and @entries.has(key) and @has(rejoin(tokens[..at + 1]).written) { longest = at + 1 }
  }

  longest
}

// Several tokens together count as letters, since they stand for words.
fn rejoin(tokens: [Token]) -> Token {
  require not tokens.is_empty()

  var whole = copy tokens[0]
  for token in tokens[1..] {
    whole.written.add(token.gap)
    whole.written.add(token.written)
    whole.kind = :letters
  }

  whole
}

fn key_of(tokens: [Token]) -> Text { tokens.map(key_part).join("") }

// Lower case isn't enough for a key, since Σ becomes ς at the end of a token and σ elsewhere.
fn key_part(token: Token) -> Text {
  folded = letters.fold(token.written)
  if folded.bytes.is_ascii() { folded } else { unicode.fold_simple(folded) }
}

fn offsets(tokens: [Token]) -> List<Int> {
  var starts = List<Int>(), size = 0
  for token in tokens {
    starts.push(size)
    size += key_part(token).size
  }

  starts
}
