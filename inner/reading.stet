// One thing that a piece could mean, and the evidence for it.
import ./forms { Form }
import ./letters { chars_of, to_match }
import ./numbers

// Each piece of a name may cite it, so a whole copy would make memory grow with the square of its
// length.
const longest_citation = 200
pub type CitedName = Text where it.char_count() <= longest_citation

pub fn cited(name: Str) -> CitedName {
  is_short = name.first_chars(longest_citation) == name
  if is_short { name } else { "{name.first_chars(longest_citation - 1)}…" }
}

// Where a word or a phrase was seen. The prose says how many times, and a name says which.
pub type Source = prose(Int) | glossary | name(CitedName)

pub type Evidence =
  | used(Source)
  // It was seen next to this word, which a neighboring piece could be.
  | beside(Text, Source)
  // The prose has the words, and then the abbreviation in parentheses.
  | defined_in_prose
  // The same piece was read this way in this name, thanks to a neighbor there.
  | chosen_in(CitedName)

// What a piece of evidence adds to a reading's score.
pub fn Evidence.points(self) -> Int {
  match self {
    :used(source) => source_points(source)
    :beside(_, source) => 2 + source_points(source)
    :defined_in_prose => 4
    :chosen_in(_) => 3
  }
}

fn source_points(source: Source) -> Int {
  match source {
    :prose(times) => 1 + doublings(times)
    :glossary => 1
    :name(_) => 3
  }
}

// A word counts for one more point each time that it's twice as common.
fn doublings(times: Int) -> Int {
  var count = 0, left = times
  while left > 1 {
    decreases left

    left /= 2
    count += 1
  }

  count
}

pub Evidence is Shown {
  fn text(self) -> Text {
    match self {
      :used(source) => "used {place(source)}"
      :beside(word, source) => "beside \"{word}\" {place(source)}"
      :defined_in_prose => "defined in the prose"
      :chosen_in(name) => "chosen in the name {name}"
    }
  }
}

fn place(source: Source) -> Text {
  match source {
    :prose(times) => "{times.with_noun("time", "times")} in the prose"
    :glossary => "in a meaning in the glossary"
    :name(name) => "in the name {name}"
  }
}

pub type Reading {
  // The piece, in lower case.
  pub readonly abbreviation: Text,
  pub readonly words: Text,
  pub readonly form: Form,
  pub readonly evidence: List<Evidence>,
  // The points for the form, plus those for the evidence.
  pub readonly score: Int,
}
  // Only the glossary can give a meaning that lacks the abbreviation's letters.
  claim @form is :glossary or forms.is_scattered_in(to_match(@abbreviation), to_match(@words))
  // Or one that has a number.
  claim @form is :glossary or numbers.has_no_digit(chars_of(@words))

pub Reading is Equal

internal fn Reading.new(abbreviation: Str, words: Str, form: Form) -> Reading {
  require form is :glossary or forms.has_in_order(to_match(words), to_match(abbreviation))
  require form is :glossary or every c in words.chars { not letters.is_digit(c) }

  Reading {
    abbreviation,
    words,
    form,
    evidence: [],
    score: form_points(form, abbreviation.char_list()),
  }
}

internal fn Reading.support(edit self, take evidence: Evidence) {
  claim builds_on(self, old self)

  @score += evidence.points()
  @evidence.push(evidence)
}

// A form is worth less the more often it fits by chance. Two letters fit many words, and a long
// piece, or one with vowels in it, is often a word in its own right.
fn form_points(form: Form, piece: [Char]) -> Int {
  match form {
    :glossary | :whole_word => 0
    :prefix => if 3 <= piece.size <= 5 { 4 } else { 0 }
    :without_vowels => if piece.size <= 2 { 3 } else { 4 }
    :contraction => if piece.size <= 2 { 0 } else if forms.keeps_a_vowel(piece) { 2 } else { 3 }
    :initials => if piece.size <= 2 { 2 } else { 3 }
  }
}

pub Reading is Shown {
  fn text(self) -> Text {
    reasons =
      [@form.description].map(reason => copy reason) + @evidence.map(evidence => "{evidence}")
    "{@words} ({@score.with_noun("point", "points")}: {reasons.join("; ")})"
  }
}

// Whether these are readings of one piece that start with the glossary's meanings for it, and have
// no others that claim to be from the glossary.
internal spec fn are_for(readings: [Reading], key: Str, meanings: [Text]) -> Bool {
  readings.size >= meanings.size and every at, one in readings {
    one.abbreviation == key
      and (one.form is :glossary) == (at < meanings.size)
      and (at >= meanings.size or one.words == meanings[at])
  }
}

// Whether a is the same reading as b, with all its evidence and perhaps more.
internal spec fn builds_on(a: Reading, b: Reading) -> Bool {
  a.abbreviation == b.abbreviation
    and a.words == b.words
    and a.form == b.form
    and b.evidence.is_prefix_of(a.evidence)
    and a.score >= b.score
}

// Whether weighing the readings that were found has lost none of them, and made none up.
internal spec fn all_build_on(weighed: [Reading], found: [Reading]) -> Bool {
  weighed.size == found.size and every at, one in weighed { builds_on(one, found[at]) }
}
