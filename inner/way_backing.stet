// What backs a way to cut a piece: its last part, or two parts that the prose has side by side.
import ./context { Context }
import ./english
import ./letters
import ./offers { Options }

// The words that each part could be are kept, since they're slow to find.
pub type WayBacking { context: read Context, senses: Map<Text, Set<Text>> }

pub fn WayBacking.new(context: read Context) -> WayBacking { WayBacking { context, senses: Map() } }

pub fn WayBacking.is_for_last(self, part: Str) -> Bool {
  english.is_field_word(letters.fold(part)) or @context.glossary.has(part)
}

pub fn WayBacking.is_for_neighbors(edit self, before: Str, after: Str) -> Bool {
  for part in [before, after] {
    if not @senses.has(part) { @senses[part] = senses_of(part, @context) }
  }

  @context.pairs.meet_in_prose(@senses[before], @senses[after])
}

// The lexicon only files a plural with its singular if it has met both, and it hasn't met the part.
fn senses_of(part: Str, context: Context) -> Set<Text> {
  key = letters.fold(part)
  var senses = Options.of(context, part).senses
  senses.extend(english.possible_singulars(key) + english.plurals(key))
  senses
}
