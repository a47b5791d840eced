fn split_up(name: Str) -> Text { tokens(name).map(token => token.written).join("|") }

test "separators, capitals and digits divide a name" {
  expect split_up("cust_addr_ln2") == "cust|addr|ln|2"
  expect split_up("CUST-ADDR.LN 02") == "CUST|ADDR|LN|02"
  expect split_up("custAddrLn2b") == "cust|Addr|Ln|2|b"
  expect split_up("__id__") == "id"
  expect tokens("").is_empty() and tokens("_ -").is_empty()
}

test "a run of capitals stays together" {
  expect split_up("XMLFileID") == "XML|File|ID"
  expect split_up("imgURLs") == "img|URLs"
  expect split_up("IDsByDBUser") == "IDs|By|DB|User"
}

test "a number keeps its point, its sign and its ordinal ending" {
  expect split_up("pm2.5_avg") == "pm|2.5|avg"
  expect split_up("temp_-40") == "temp|-40"
  expect split_up("lat_-.5") == "lat|-.5"
  expect split_up("col-5") == "col|5"
  expect split_up("fy2024-01") == "fy|2024-01"
  expect split_up("1st_22ND_3rd_11th_4thQtr") == "1st|22ND|3rd|11th|4th|Qtr"
  expect split_up("addr2st_1_st_11st") == "addr|2|st|1|st|11|st"
}

test "a numeral that's also a capital doesn't divide a number" {
  expect split_up("1Ⅷ_-Ⅷ") == "1Ⅷ|-Ⅷ"
}

test "a symbol is a token" {
  expect split_up("disc%_cust#") == "disc|%|cust|#"
  expect tokens("a_€2").map(token => token.kind) == [:letters, :symbol, :number]
}

test "other alphabets are split in the same way" {
  expect split_up("größeÄnd_m²") == "größe|Änd|m|²"
  expect split_up("датаРожд٣") == "дата|Рожд|٣"
  expect split_up("E\u{301}TAT_cafe\u{301}Nm") == "E\u{301}TAT|cafe\u{301}|Nm"
}

test "only separators are left out" (name: Text) {
  found = tokens(name)
  rebuilt = found.map(token => token.gap + token.written).join("")
  rest = name.strip_prefix(rebuilt) else panic("the tokens aren't the start of the name")
  dropped = found.map(token => token.gap).join("") + rest
  expect dropped.char_list().all(c => c is '_' | '-' | '.' or letters.is_space(c))
  expect found.all(token => not token.written.is_empty())
}

test "an ß right after two capitals is like another capital, but never starts a word" {
  var names: List<Text> = [""]
  for _ in 0..6 {
    names =
      names.flat_map(name => ["A", "U\u{308}", "ß", "e", "s", "_"].map(next => "{name}{next}"))
    for name in names {
      // A Z stands in for each such ß.
      var like = copy name
      for _ in 0..4 {
        for first in ["A", "U\u{308}", "Z"] {
          for second in ["A", "U\u{308}", "Z"] {
            like = like.replace("{first}{second}ß", "{first}{second}Z")
          }
        }
      }

      if like == name { continue }
      expect (name, split_up(name)) == (name, split_up(like).replace("|Z", "Z").replace("Z", "ß"))
    }
  }
}

test "any other ß is a small letter" {
  expect split_up("AßE_maßID_FUßBall") == "Aß|E|maß|ID|FUß|Ball"
}
