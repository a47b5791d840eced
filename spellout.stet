// Expands clipped field names, such as cust_addr_ln2, into readable labels.

pub module

import ./inner/context { Context }
import ./inner/cutting
import ./inner/forms
import ./inner/glossary as glossaries
import ./inner/label
import ./inner/labeling
import ./inner/numbering
import ./inner/reading

pub type Glossary = glossaries.Glossary
pub type EntryError = glossaries.EntryError
pub type Label = label.Label
pub type Numbering = label.Numbering
pub type Piece = label.Piece
pub type Outcome = label.Outcome
pub type Reading = reading.Reading
pub type Form = forms.Form
pub type Evidence = reading.Evidence
pub type Source = reading.Source
pub type CitedName = reading.CitedName

// Returns a label for each name, in the same order. The prose is any writing about the subject.
// Each piece of a label lists up to max_alternatives of the readings that weren't chosen.
// With cut_apart, letters that run together, as in SHIPDATE, may be cut into several pieces.
// With number_shared, different names that would share a heading get "(2)", "(3)" and so on after
// it, apart from the one that sorts first.
pub fn expand(
  names: [Text],
  glossary: Glossary,
  prose: Str = "",
  max_alternatives: Size = 5,
  cut_apart: Bool = false,
  number_shared: Bool = false,
) -> List<Label> {
  spec made =
    cutting.find_if(cut_apart, labeling.in_order(names), glossary, prose, max_alternatives)
  spec plain = labeling.label_all(labeling.in_order(names), glossary, prose, made, max_alternatives)

  claim result.size == names.size and every at, name in names { result[at].name == name }

  // The pieces make up the name, and their texts make up the label, apart from any number.
  claim every found in result {
    label.has_whole_name(found)
      and label.shows_every_piece(plain[found.name])
      and numbering.is_at_most_numbered(found, plain[found.name])
  }

  claim number_shared or every found in result { found.numbering is none }

  // The glossary beats a guess, and a guess has its piece's letters in order.
  claim every found in result {
    every piece in found.pieces { label.is_faithful(piece, glossary) }
  }

  // A reading is chosen exactly when it's the clear winner among all that fit its piece.
  claim every found in result {
    every piece in found.pieces {
      labeling.is_fairly_chosen(
        piece,
        Context(labeling.in_order(names), glossary, prose, made),
        max_alternatives,
      )
    }
  }

  claim every found in result {
    labeling.are_those_of(found.pieces, made.split(found.name, glossary))
  }

  claim every at, name in names {
    identical(result[at], numbering.add_if(number_shared, labeling.in_order(names), plain)[name])
  }

  sorted = labeling.in_order(names)
  cuts = cutting.find_if(cut_apart, sorted, glossary, prose, max_alternatives)
  unnumbered = labeling.label_all(sorted, glossary, prose, cuts, max_alternatives)
  labels = numbering.add_if(number_shared, sorted, unnumbered)
  names.map(name => labels[name])
}
