// Numbers the headings that come out the same.
import ./label { Label, Numbering }
import ./letters
import ./reading

// Of the names that share a heading, the first keeps it, and the rest are numbered in their order.
pub fn number_shared(names: [Text], edit labels: Map<Text, Label>) {
  keys = names.map(name => key_of(labels[name]))

  // The position of the name that has each heading.
  var holders = Map<Text, Size>()
  for at, key in keys { _ = holders.get_or_insert(key, at) }

  // By the position of a heading's first name, so that no number is tried twice.
  var latest = List.filled(names.size, 1)
  for at, name in names {
    first = holders[keys[at]]
    if first == at { continue }

    edit found = labels[name]
    plain = copy found.text
    first_name = reading.cited(names[first])
    loop {
      latest[first] += 1
      found.text = "{plain} ({latest[first]})"
      found.numbering = Numbering { number: latest[first], first_name }
      if holders.get_or_insert(key_of(found), at) == at { break }
    }
  }
}

// The text wouldn't do, since a capital can make two headings the same: both ı and i become I.
fn key_of(found: Label) -> Text { letters.caseless(found.heading()) }
