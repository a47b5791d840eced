import ./forms { Form }

// A reading of `cus` that the prose uses some number of times.
fn seen(words: Str, times: Int, form: Form = :prefix) -> Reading {
  var result = Reading("cus", words, form)
  if times > 0 { result.support(:used(:prose(times))) }
  result
}

test "a word wins by being four times as common" {
  expect winner([seen("custom", 2), seen("customer", 8)]) == 1
  expect winner([seen("custom", 2), seen("customer", each(1, 2, 7))]) is none
  expect winner([seen("cushion", 1), seen("custom", 4), seen("customer", 8)]) is none
}

test "a weak guess doesn't win by being alone" {
  expect winner([]) is none
  expect winner([seen("census", 1, :contraction)]) is none
  expect winner([seen("census", 2, :contraction)]) == 0
}

test "the glossary beats a whole word, which beats any guess" {
  guess = seen("customer", 1_000_000)
  whole = seen("cus", 0, :whole_word)
  expect winner([guess, whole, seen("client", 0, :glossary)]) == 2
  expect winner([guess, whole]) == 1
}

test "a guess doesn't slip in between two meanings in the glossary" {
  expect winner([seen("client", 0, :glossary), seen("patron", 0, :glossary), seen("customer", 99)])
    is none
}

test "readings are listed from the best down" {
  var readings: List<Reading> = [
    seen("custom", 1),
    seen("cushion", 1),
    seen("customer", 2),
    seen("client", 0, :glossary),
  ]
  readings = best(readings, 4)
  expect readings.map(one => one.words) == ["client", "customer", "cushion", "custom"]
  expect "{readings[1]}" == "customer (6 points: a prefix; used 2 times in the prose)"
}
