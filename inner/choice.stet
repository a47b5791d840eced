// Decides between the readings of a piece.
import ./reading { Reading }

// A guess with fewer points than this doesn't win, even with no rival.
const least_score = 4

// How many points a winner has to be ahead of each rival.
const least_lead = 2

// Returns the position of the clear winner, if there is one.
pub fn winner(readings: [Reading]) -> Size? {
  claim if result is some(at) { at < readings.size and is_clear_winner(readings, at) }
  claim every at in 0..readings.size {
    if is_clear_winner(readings, at) { result == at }
  }

  // However much evidence a guess has, it never displaces the glossary.
  claim if result is some(at) and readings.any(one => one.form is :glossary) {
    readings[at].form is :glossary
  }

  leader = try readings.find_max_by(each => (rank(each), each.score))
  if readings[leader].form.is_guess() and readings[leader].score < least_score { return none }
  for at, rival in readings {
    if at != leader and not beats(readings[leader], rival) { return none }
  }

  leader
}

fn beats(a: Reading, b: Reading) -> Bool {
  rank(a) > rank(b) or (rank(a) == rank(b) and a.score - b.score >= least_lead)
}

// No amount of evidence lifts a reading over one of a higher rank.
fn rank(each: Reading) -> Int {
  match each.form {
    :glossary => 3
    :whole_word => 1
    :prefix | :without_vowels | :contraction | :initials => if each.evidence.has(
      :defined_in_prose
    ) {
      2
    } else {
      0
    }
  }
}

// Returns up to `most` of the readings, from the best down. Ties go in alphabetical order.
pub fn best(take readings: List<Reading>, most: Size) -> List<Reading> {
  claim are_best_of(result, old readings, most)

  readings.sort_by(each => (-rank(each), -each.score, each.words[..]))
  copy readings.first_items(most)
}

// The readings of the highest rank, which are the only ones that evidence could make the winner.
pub fn contenders(readings: [Reading]) -> List<Reading> {
  highest = readings.map(rank).max()
  readings.filter(each => rank(each) == highest)
}

// Whether one more guess that the prose doesn't define would be a contender.
pub fn are_open_to_a_guess(readings: [Reading]) -> Bool { readings.all(each => rank(each) == 0) }

// The rule as README.md gives it.
pub spec fn is_clear_winner(readings: [Reading], at: Int) -> Bool {
  0 <= at < readings.size
    and (readings[at].form is :glossary | :whole_word or readings[at].score >= 4)
    and every other in 0..readings.size {
      other == at or is_well_ahead(readings[at], readings[other])
    }
}

// Whether as many readings are listed as there's room for, and none is below a worse one or left
// out for one.
pub spec fn are_best_of(listed: [Reading], all: [Reading], most: Size) -> Bool {
  opaque
  listed.size == min(most, all.size)
    and (every one in listed { all.has(one) })
    and (every at in 1..listed.size { not is_ahead(listed[at], listed[at - 1], 1) })
    and every one in all {
      listed.has(one)
        or (listed.size == most and every other in listed { not is_ahead(one, other, 1) })
    }
}

pub spec fn is_well_ahead(a: Reading, b: Reading) -> Bool { is_ahead(a, b, 2) }

spec fn is_ahead(a: Reading, b: Reading, points: Int) -> Bool {
  if (a.form is :glossary) != (b.form is :glossary) { return a.form is :glossary }
  if is_defined(a) != is_defined(b) { return is_defined(a) }
  if (a.form is :whole_word) != (b.form is :whole_word) { return a.form is :whole_word }
  a.score >= b.score + points
}

spec fn is_defined(one: Reading) -> Bool {
  one.form is not :glossary and one.form is not :whole_word and one.evidence.has(:defined_in_prose)
}
