// Gives one piece many rivals, and works out from README.md's tables which of them should win.
import random
import spellout { Glossary }
import ./helpers { prose_points }

// A word that starts with "cab", and how often the prose has it alone and beside "zuxel".
data Rival { word: Text, alone: Int, beside: Int }

fn Rival.score(self) -> Int {
  4 + prose_points(@alone + @beside) + if @beside == 0 { 0 } else { 2 + prose_points(@beside) }
}

fn word_at(at: Int) -> Text { "cabo" + "l".repeat(1 + at) }

fn expect_the_right_winner(rivals: [Rival]) {
  prose = rivals
    .map(
      rival => "{rival.word}. ".repeat(rival.alone) + "{rival.word} zuxel. ".repeat(rival.beside)
    )
    .join("")
  ranked = rivals
    .map(rival => (rival.word, rival.score()))
    .sorted_by(((word, score)) => (-score, word[..]))
  has_winner = ranked.size == 1 or ranked[0].1 >= ranked[1].1 + 2

  for max_alternatives in [0, 1, 5, rivals.size] {
    piece = spellout.expand(["Cab_zuxel"], Glossary.empty(), prose, max_alternatives)[0].pieces[0]
    expect piece.text == if has_winner { ranked[0].0 } else { "Cab" }
    expect helpers.readings(piece).map(one => (one.words, one.score))
      == ranked.first_items(max_alternatives + if has_winner { 1 } else { 0 })
  }
}

test "the winner is the one that the tables give" (seed: u32) {
  var rng = random.new(seed), rivals = List<Rival>()
  for at in 0..1 + rng.below(40) {
    beside = if rng.below(8) == 0 { 1 + rng.below(8) } else { 0 }
    rivals.push(Rival { word: word_at(at), alone: 1 + rng.below(16), beside })
  }

  rng.shuffle(edit rivals)
  expect_the_right_winner(rivals)
}

test "a tied rival is noticed wherever it is among many" {
  count = each(2, 9, 70)
  for tied in 1..count {
    expect_the_right_winner(List.filled_by(count, at => Rival {
      word: word_at(at),
      alone: if at == 0 or at == tied { 8 } else { 1 },
      beside: 0,
    }))
  }
}
