// Shows each piece of a name, and what it was cut from, when SHIPDATE and a few others are cut.
fn pieces(name: Str, abbreviations: [Text] = []) -> Text {
  cuts = Cuts {
    ways: Map.of_pairs([
      ("SHIPDATE", [[4]]),
      ("KEYNAME", [[3]]),
      ("STNAME", [[2]]),
      ("étéofnuit", [[5, 7]]),
      ("TEAMSCORE", [[4], [5]]),
    ]),
  }

  glossary = Glossary.of(abbreviations.map(one => (one, "a meaning")))
  cuts.split(name, glossary).map(piece => ([piece.written] + piece.cut_from).join("<")).join(" ")
}

test "a piece is cut if it has just one way" {
  expect pieces("l_SHIPDATE2") == "l SHIP<SHIPDATE DATE<SHIPDATE 2"
  expect pieces("étéofnuit") == "été<étéofnuit of<étéofnuit nuit<étéofnuit"
  expect pieces("TEAMSCORE_ORDERLINE") == "TEAMSCORE ORDERLINE"
}

test "an entry may span a part and what's beside it" {
  expect pieces("SHIPDATE1", ["date1"]) == "SHIP<SHIPDATE DATE1<SHIPDATE"
  expect pieces("l_SHIPDATE", ["l_ship"]) == "l_SHIP<SHIPDATE DATE<SHIPDATE"
  expect pieces("SHIPDATE_KEYNAME", ["date_key"])
    == "SHIP<SHIPDATE DATE_KEY<SHIPDATE<KEYNAME NAME<KEYNAME"
}

test "it takes all of a piece that another entry covers, or none" {
  expect pieces("SHIPDATE_KEY_ID", ["date_key", "key_id"]) == "SHIP<SHIPDATE DATE<SHIPDATE KEY_ID"
  expect pieces("SHIPDATE_KEY_ID", ["date_key_id", "key_id"])
    == "SHIP<SHIPDATE DATE_KEY_ID<SHIPDATE"
}

test "a part may be the ending of a number" {
  expect pieces("1STNAME") == "1ST<STNAME NAME<STNAME"
  expect pieces("2STNAME") == "2 ST<STNAME NAME<STNAME"
}
