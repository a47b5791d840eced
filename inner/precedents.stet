// What a piece's neighbors made of it in one name, for use in names where it has no such help.
import ./label { Label }
import ./letters { to_match }
import ./reading { CitedName, Evidence, Reading }

// The first name in which an abbreviation was read as some words.
pub type Precedents { names: Map<(List<Char>, Text), CitedName> }

pub fn Precedents.empty() -> Precedents { Precedents { names: Map() } }

pub fn Precedents.of(labels: [Label]) -> Precedents {
  var names = Map<(List<Char>, Text), CitedName>()
  for one in labels {
    for piece in one.pieces {
      if piece.outcome is :chosen(winner) and sets_precedent(winner) {
        _ = names.get_or_insert(
          (to_match(winner.abbreviation), winner.words),
          reading.cited(one.name),
        )
      }
    }
  }

  Precedents { names }
}

// Two letters too often mean different things in one table, as in st_addr and ord_st.
fn sets_precedent(winner: Reading) -> Bool {
  winner.abbreviation.char_count() > 2 and winner.evidence.any(one => one is :beside(_, _))
}

pub fn Precedents.evidence(self, candidate: Reading) -> Evidence? {
  :chosen_in(try @names.get((to_match(candidate.abbreviation), candidate.words)))
}
