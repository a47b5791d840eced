test without_code {
  "a `b c` d `e`s"         => "a ` d `s"
  "a ``b ` c`` d"          => "a ` d"
  "a `b\nc` d"             => "a ` d"
  "a\n```\nb\n\nc\n```\nd" => "a\n`\nd"
  "é`ü`é"                  => "é`é"
}

test "a stray backtick hides nothing" {
  text = each("", "`", "a ` b", "a ` b\r\n\r\nc ` d", "a `` b ` c", "Ann`s and Bob`s")
  expect without_code(text) == text
}
