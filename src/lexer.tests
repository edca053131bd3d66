fn texts(text: Str) -> Text { tokens(text, 0).map(token => token.text).join("|") }

// Returns the mistake as "LINE:COLUMN: message".
fn mistake(text: Str) -> Text {
  _ = tokens(text, 0) catch e { return "{e.at.line}:{e.at.column}: {e.message}" }
  "no mistake"
}

test texts {
  ""                      => ""
  "a_1.b(12,c);"          => "a_1|.|b|(|12|,|c|)|;|"
  "a // use camera;\r\nb" => "a|b|"
  "\u{feff}a"             => "a|"
  `x = "a \" // b\\" y`   => `x|=|"a \" // b\\"|y|`
}

test "columns count characters, and start again on each line" {
  positions = tokens("a\r\n  \"é\" b\n", 3).map(token => token.at)
  expect positions.map(at => (at.line, at.column)) == [(1, 1), (2, 3), (2, 7), (3, 1)]
  expect positions.all(at => at.file == 3)
}

test mistake {
  "a + b"                => "1:3: unexpected character `+`"
  "\ncaméra"             => "2:4: unexpected character U+00E9"
  "// note\ruse camera;" => "1:8: unexpected character U+000D"
  "x = \"open\ny\""      => "1:5: this string isn't closed on its line"
  "\"a\rb\""             => "1:1: this string isn't closed on its line"
  "\"a\\\rb\""           => "1:1: this string isn't closed on its line"
  "\"open\u{85}\n"       => "1:6: unexpected character U+0085"
  "\"open\\"             => "1:1: this string isn't closed on its line"
}

// README.md's list, without the line ends.
fn is_listed(code: Int) -> Bool {
  is_control = code <= 0x1f or 0x7f <= code <= 0x9f
  (is_control and code != 0x09)
    or code == 0x2028
    or code == 0x2029
    or 0x202a <= code <= 0x202e
    or 0x2066 <= code <= 0x2069
}

test "of all characters, comments and strings refuse just those that could disguise code" {
  set_time_limit(120s)
  (before, after) = each(("//é", ""), ("\"é ", "x\""), ("\"é\\", "x\""))
  for code in 0..=0x10ffff {
    character = Char.of(u32(code)) else continue
    if character is '\n' | '\r' | '"' { continue }

    found = mistake("{before}{character}{after}")
    if is_listed(code) {
      expect found == "1:4: unexpected character U+{code.hex(4).upper_ascii()}"
    } else {
      expect found == "no mistake"
    }
  }
}
