// Cutting apart the letters that run together.
import spellout { Glossary }
import ./helpers { first_label, headings, labels }

// The pieces of the first name after any cutting, as they're written.
fn pieces(names: Str, prose: Str = "", entries: [(Text, Text)] = []) -> Text {
  first_label(names, prose, entries, cut_apart: true).pieces.map(piece => piece.written).join("|")
}

test "words that run together are cut apart, if the caller asks" {
  expect headings("SHIPDATE l_linenumber dateofbirth isactive ORDERLINE2", cut_apart: true)
    == ["Ship date", "L line number", "Date of birth", "Is active", "Order line 2"]
  expect headings("SHIPDATE") == ["SHIPDATE"]
}

test "ids is a sure part" {
  expect headings("ORDERIDS", cut_apart: true) == ["Order ids"]
}

test "a whole word isn't cut, and nor is a short piece or one with an unknown part" {
  names = "password mileage membership ordered invalid IDNO EXTENDEDPRICE"
  expect labels(names, "Each order is kept.", cut_apart: true).all(label => label.pieces.size == 1)
  expect headings("passport", cut_apart: true) == ["Pass port"]
  expect headings("passport", "Bring a passport.", cut_apart: true) == ["Passport"]
  expect pieces("passports", "", [("pp", "passport")]) == "passports"
}

test "nor is a whole word with an ending, or with an s after that" {
  ending = each("able", "age", "ed", "er", "est", "ing", "ment", "or", "ship") + each("", "s")
  entries: List<(Text, Text)> = [(ending, "x"), ("zon", "x"), ("stopp", "x"), ("stopz", "x")]
  name = each("zone", "zon", "stop", "stopp") + ending
  expect pieces(name, "", entries) == name
  expect pieces("stopz{ending}", "", entries) == "stopz|{ending}"
}

test "nor is a piece that abbreviates a whole word, or its plural" {
  expect pieces("PASSPORT", "The passportation.") == "PASSPORT"
  expect pieces("PASSPORT", "", [("x", "passportal")]) == "PASSPORT"
  expect pieces("PASSPORT passportal") == "PASS|PORT"

  // These abbreviate the common word "password", and the last one only its plural.
  entries: List<(Text, Text)> = [("wo", "x"), ("wd", "x"), ("pss", "x"), ("ws", "x")]
  name = each("PASSWO", "PASSWD", "PSSWD", "PASSWS")
  expect pieces(name, "", entries) == name
  expect pieces("PSSWO", "", entries) == "PSS|WO"
}

test "a plural is spared if its singular is spared for its ending" {
  names = "payables percentages memberships TOTALORDERS HOMEPAGES"
  found = labels(names, cut_apart: true, number_shared: each(false, true))
  expect found.map(label => label.heading())
    == ["Payables", "Percentages", "Memberships", "Total orders", "Home pages"]
  expect found[..3].all(label => label.pieces.size == 1 and not label.is_complete())
  expect pieces("payabless", "", [("abless", "x")]) == "pay|abless"
}

test "entries spare a piece, cover its parts and span them" {
  entries: List<(Text, Text)> = [
    ("shipdate", "day sent"),
    ("ord_no", "order number"),
    ("val_id", "value ID"),
    ("line1", "first line"),
  ]

  expect headings("SHIPDATE LASTORDNO VALIDFROM ADDRESSLINE1", "", entries, cut_apart: true)
    == ["Day sent", "Last order number", "Valid from", "Address first line (LINE1)"]
  expect pieces("l_shipdate", "", [("l_shipdate", "day sent")]) == "l_shipdate"
}

test "a definition spares a piece, and makes a part sure" {
  expect pieces("CARDID", "A cab and rail day in dock (CARDID).") == "CARDID"
  expect headings("POTOTAL", "A purchase order (PO).", cut_apart: true) == ["Purchase order total"]
}

test "a field word is sure, but gets no meaning" {
  expect headings("SHIPQTY SHIPNM TODATE", cut_apart: true) == ["Ship QTY", "Ship NM", "To date"]
  expect not first_label("SHIPQTY", cut_apart: true).is_complete()
}

test "the way with the fewest parts is taken" { expect pieces("PASSWORDHASH") == "PASSWORD|HASH" }

test "if two ways are as good, the prose has to back one" {
  expect headings("TEAMSCORE", cut_apart: true) == ["TEAMSCORE"]
    and not first_label("TEAMSCORE", cut_apart: true).is_complete()
  label = first_label("TEAMSCORE", "The team score is kept.", cut_apart: true)
  expect label.heading() == "Team score"
  expect label.pieces.map(piece => piece.cut_from) == [["TEAMSCORE"], ["TEAMSCORE"]]
  expect pieces("TEAMSCORE", "The team score is kept by the core team.") == "TEAMSCORE"
}

test "neighbors count in either order, as plurals and across words such as of" {
  expect pieces("TEAMSCORE", "The scores of the teams.") == "TEAM|SCORE"
  expect pieces("TEAMSCORE", "The core team.") == "TEAMS|CORE"
  expect pieces("WIDGETSCORE", "The widgets score.") == "WIDGET|SCORE"
  expect pieces("TEAMSCOREOFGAME", "A game score.") == "TEAM|SCORE|OF|GAME"
  expect pieces("TEAMSCOREISGAME", "A game score.") == "TEAMSCOREISGAME"
  expect pieces("TEAMSCORE", "The team has a score.") == "TEAMSCORE"
}

test "a name or a meaning backs nothing, but a meaning's words do in the prose" {
  expect pieces("TEAMSCORE team_score", "", [("ts", "team score")]) == "TEAMSCORE"
  expect pieces("TEAMSCORE", "The squad score.", [("team", "youth squad")]) == "TEAM|SCORE"
}

test "a last part backs its way if it's a field word or has an entry" {
  expect pieces("TEAMSCORE", "", [("core", "center")]) == "TEAMS|CORE"
  expect pieces("TEAMSCORE", "", [("team", "squad")]) == "TEAMSCORE"
  expect pieces("PLANETIME", "A planet. An ime.") == "PLANE|TIME"
  expect pieces("TEAMSCOREID") == "TEAMSCOREID"
}

const no: List<(Text, Text)> = [("no", "number")]

test "a part that abbreviates a word of the prose is likely, and needs backing" {
  prose = "Each employee has an account balance, a department and a hire date."
  found = labels("ACCTBAL EMPNO HIREDT DEPTNO EMPBAL", prose, no, cut_apart: true)
  expect found.map(label => label.heading())
    == ["Account balance", "Employee number", "Hire date", "DEPT number", "EMPBAL"]
  expect found.map(label => label.is_complete()) == [true, true, true, false, false]
}

test "a piece isn't spared for abbreviating another that runs together" {
  prose = "Each employee note is kept."
  expect headings("EMPNO EMPNOTE", prose, no, cut_apart: true)
    == ["Employee number", "Employee note"]
  expect headings("EMPNOTE EMPNO", prose, no, cut_apart: true)
    == ["Employee note", "Employee number"]
  expect headings("EMPNO EMPNOTE", prose, no)[0] == "Empnote"
}

test "a part is likely by a whole word that a meaning or a name has, but by no other word" {
  expect headings("CUSTNO customer_name", cut_apart: true)[0] == "Customer no"
  expect headings("CUSTNO", "", [("c", "customer")], cut_apart: true) == ["Customer no"]
  expect pieces("CUSTNO") == "CUSTNO"
  expect pieces("VEHNO vehicle_id") == "VEHNO"
  expect pieces("CUSTNO CUSTOMERNAME") == "CUSTNO"
  expect pieces("CUNAME customer cu_id") == "CUNAME"
}

test "a part is likely if a name has it as a piece that isn't cut" {
  expect headings("vehicleid vehicle_no", cut_apart: true)[0] == "Vehicle id"
  expect headings("ORDERLINENO ORDERLINE", cut_apart: true)[0] == "Order line no"
  expect pieces("TEAMSCOREID teamscore") == "TEAMSCORE|ID"
  expect pieces("vehicleid vehicle_no", "", [("vehicle_no", "plate")]) == "vehicleid"
}

test "fewer parts come before fewer likely ones, and both come before backing" {
  expect pieces("CARDAYNO", "A cardayon.") == "CARDAY|NO"
  expect pieces("CARDAYFEE", "A cardayon.") == "CARDAYFEE"
  expect pieces("TEAMSCAR", "The team scarcity.") == "TEAMS|CAR"
}

test "a piece of up to 64 letters is cut" {
  expect first_label("date".repeat(16), cut_apart: true).pieces.size == 16
  expect first_label("date".repeat(17), cut_apart: true).pieces.size == 1
  expect first_label("date".repeat(15) + "count", cut_apart: true).pieces.size == 1
  expect pieces("TAXID") == "TAX|ID"
}

test "an accent stays with its letter" {
  expect pieces("cafe\u{301}name", "A café.") == "cafe\u{301}|name"
  expect pieces("date\u{301}name", "", [("\u{301}name", "x")]) == "date\u{301}name"
  expect pieces("ΟΔΟΣΠΟΛΗΣ", "Η οδος της πολης.") == "ΟΔΟΣ|ΠΟΛΗΣ"
}

test "the parts are evidence for other names, and the uncut letters aren't" {
  expect headings("po_no PURCHASEORDERNO", cut_apart: true)[0] == "Purchase order no"
  expect headings("isa isactive")[0] == "Isactive"
  expect headings("isa isactive", cut_apart: true)[0] == "Isa"
}

test "a part says which letters it was cut from" {
  label = first_label("l_SHIPNM", cut_apart: true)
  expect label.pieces.map(piece => piece.cut_from) == [[], ["SHIPNM"], ["SHIPNM"]]
  expect label.explain() == """
    l_SHIPNM: l ship NM
      l fits nothing
      SHIP was cut from SHIPNM
      SHIP = ship (0 points: a whole word)
      NM was cut from SHIPNM
      NM fits nothing
    """
}

test "the ways that were left are listed, in alphabetical order" {
  label = first_label("TEAMSCORE", cut_apart: true)
  expect label.pieces[0].ways == [["TEAM", "SCORE"], ["TEAMS", "CORE"]]
  expect label.explain() == """
    TEAMSCORE: TEAMSCORE
      TEAMSCORE fits nothing
      TEAMSCORE could be cut as TEAM + SCORE
      TEAMSCORE could be cut as TEAMS + CORE
    """
}

test "a way that was dropped or taken isn't listed" {
  expect first_label("TEAMSCORETEAMSCORE", "A team score.", cut_apart: true).pieces[0].ways
      .map(way => way.join("|"))
    == ["TEAM|SCORE|TEAM|SCORE", "TEAM|SCORE|TEAMS|CORE", "TEAMS|CORE|TEAM|SCORE"]
  found = labels("EMPBAL SHIPDATE", "An employee. A balance.", cut_apart: true)
  expect found.all(label => label.pieces.all(piece => piece.ways.is_empty()))
}

test "a part lists its own ways" {
  expect first_label("TEAMSCOREID teamscore", cut_apart: true).pieces[0].ways
    == [["TEAM", "SCORE"], ["TEAMS", "CORE"]]
}

test "the limit on alternatives shortens the list of ways, and decides nothing" {
  most = each(0, 1, 2, 5, 128, 1_000)
  name = "TEAMSCORE".repeat(7)
  label = spellout.expand([name], Glossary.empty(), "", most, cut_apart: true)[0]
  expect label.text == name and label.pieces[0].ways.size == min(most, 128)
  expect label.pieces[0].ways.is_sorted()
}
