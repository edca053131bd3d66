fn texts(text: Str) -> Text { tokens(text, 0).map(token => token.text).join("|") }

// Returns the mistake as "LINE:COLUMN: message".
fn mistake(text: Str) -> Text {
  _ = tokens(text, 0) catch e { return "{e.at.line}:{e.at.column}: {e.message}" }
  "no mistake"
}

test texts {
  ""                      => ""
  "a_1.b(12,c);"          => "a_1|.|b|(|12|,|c|)|;|"
  "a // use camera;\r\nb" => "a|b|"
  "\u{feff}a"             => "a|"
  `x = "a \" // b\\" y`   => `x|=|"a \" // b\\"|y|`
}

test "columns count characters, and start again on each line" {
  positions = tokens("a\r\n  \"é\" b\n", 3).map(token => token.at)
  expect positions.map(at => (at.line, at.column)) == [(1, 1), (2, 3), (2, 7), (3, 1)]
  expect positions.all(at => at.file == 3)
}

test mistake {
  "a + b"                => "1:3: unexpected character `+`"
  "\ncaméra"             => "2:4: unexpected character U+00E9"
  "// note\ruse camera;" => "1:8: unexpected character U+000D"
  "x = \"open\ny\""      => "1:5: this string isn't closed on its line"
  "\"open\\"             => "1:1: this string isn't closed on its line"
}
