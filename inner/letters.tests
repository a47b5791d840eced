test "ASCII is classed as Unicode classes it" {
  for byte in 0..128 {
    c = Char(u8(byte))
    category = unicode.category(c).label
    expect is_letter(c) == category.starts_with("L")
    expect is_small(c) == (category == "Ll")
    expect is_digit(c) == category.starts_with("N")
    expect is_space(c) == (category.starts_with("Z") or category == "Cc")
  }
}

// A guess is made of folded letters, and making one that has a digit is a panic.
test "no letter is a digit, or folds to one" {
  for code in 0..=0x10_ffff {
    c = Char.of(u32(code)) else continue
    if is_letter(c) { expect not "{c}{fold("{c}")}".char_list().any(is_digit) }
  }
}

test "case is ignored letter for letter, and so is how an accent was typed" {
  expect caseless("ΟΔΟΣ") == caseless("οδοσ") and caseless("οδος") == caseless("οδοσ")
  expect caseless("CAFÉ") == caseless("cafe\u{301}")
  expect caseless("STRASSE") != caseless("straße")
}
