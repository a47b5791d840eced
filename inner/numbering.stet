// Numbers the headings that come out the same.
import ./label { Label, Numbering }
import ./letters
import ./numbers { numbers_in }
import ./reading

// Takes and returns the labels by name.
pub fn add_if(is_wanted: Bool, names: [Text], take labels: Map<Text, Label>) -> Map<Text, Label> {
  proved require names.strictly_sorted((a, b) => a < b)
  proved require every _, found in labels { found.numbering is none }
  claim is_wanted or identical(result, old labels)
  claim every name, found in result {
    (old labels).has(name) and is_at_most_numbered(found, (old labels)[name])
  }

  claim if is_wanted { are_all_different(names, result) }
  claim if is_wanted { are_numbered_if_shared(names, result, old labels) }

  if is_wanted { add(names, edit labels) }
  labels
}

// Of the names that share a heading, the first keeps it, and the rest are numbered in their order.
fn add(names: [Text], edit labels: Map<Text, Label>) {
  proved require names.strictly_sorted((a, b) => a < b)
  proved require every _, found in labels { found.numbering is none }
  claim every name, found in labels {
    (old labels).has(name) and is_at_most_numbered(found, (old labels)[name])
  }

  claim are_all_different(names, labels)
  claim are_numbered_if_shared(names, labels, old labels)

  keys = names.map(name => key_of(labels[name]))

  // The position of the name that has each heading.
  var holders = Map<Text, Size>()
  for at, key in keys {
    invariant every i in 0..at { holders.has(keys[i]) and holders[keys[i]] <= i }
    invariant every held, i in holders { i < at and keys[i] == held }

    _ = holders.get_or_insert(key, at)
  }

  // By the position of a heading's first name, so that no number is tried twice.
  var latest = List.filled(names.size, 1)
  spec firsts = holders
  for at, name in names {
    invariant every i in 0..names.size { holders.get(keys[i]) == firsts[keys[i]] }
    invariant every number in latest { number >= 1 }
    invariant every other, found in labels {
      (old labels).has(other) and is_at_most_numbered(found, (old labels)[other])
    }

    invariant every i in at..names.size {
      identical(labels.get(names[i]), (old labels).get(names[i]))
    }

    invariant every i in 0..at {
      labels.has(names[i])
        and key_of(labels[names[i]]) returns _
        and holders.get(key_of(labels[names[i]])) == i
    }

    invariant every i in 0..at {
      (labels[names[i]].numbering is none) == (firsts[keys[i]] == i)
    }

    first = holders[keys[at]]
    if first == at { continue }

    edit found = labels[name]
    latest[first] = number(edit found, names[first], latest[first], holders)
    holders[key_of(found)] = at
  }
}

// Adds and returns the next number that gives a heading which no name has.
fn number(edit found: Label, first_name: Str, latest: Int, holders: Map<Text, Size>) -> Int {
  proved require latest >= 1
  claim result >= 2 and found.numbering is not none and is_at_most_numbered(found, old found)
  claim key_of(found) returns _ and not holders.has(key_of(found))

  plain = copy found.text
  var next = latest
  loop {
    invariant next >= 1
      and found.name == old found.name
      and identical(found.pieces, old found.pieces)

    next += 1
    found.text = label.with_aside(plain, "{next}")
    found.numbering = Numbering { number: next, first_name: reading.cited(first_name) }
    if not holders.has(key_of(found)) { return next }
  }
}

// The text wouldn't do, since a capital can make two headings the same: both ı and i become I.
fn key_of(found: Label) -> Text { letters.caseless(found.heading()) }

// Whether a label is the plain one, apart from any number that it says was added at the end.
pub spec fn is_at_most_numbered(found: Label, plain: Label) -> Bool {
  added = found.numbering else return identical(found, plain)
  found.name == plain.name
    and identical(found.pieces, plain.pieces)
    and added.number >= 2
    and found.text == "{plain.text} ({added.number})"
    and numbers_in(found.text) == numbers_in(plain.text) + numbers_in("{added.number}")
}

pub spec fn have_same_heading(a: Label, b: Label) -> Bool {
  letters.caseless(a.heading()) == letters.caseless(b.heading())
}

spec fn are_all_different(names: [Text], labels: Map<Text, Label>) -> Bool {
  every a in names {
    labels.has(a) and every b in names {
      labels.has(b) and (a == b or not have_same_heading(labels[a], labels[b]))
    }
  }
}

spec fn are_numbered_if_shared(
  names: [Text],
  labels: Map<Text, Label>,
  plain: Map<Text, Label>,
) -> Bool {
  every name in names {
    labels.has(name)
      and (labels[name].numbering is not none) == repeats_a_heading(name, names, plain)
  }
}

// Whether a name has the same plain heading as one that sorts before it.
pub spec fn repeats_a_heading(name: Str, names: [Text], plain: Map<Text, Label>) -> Bool {
  opaque
  plain.has(name) and any other in names {
    other < name and plain.has(other) and have_same_heading(plain[other], plain[name])
  }
}
