// Each statement on a line, with «» around a quoted name, and … for a string.
fn shown(sql: Str) -> List<Text> {
  statements(sql).map(tokens => {
    tokens
      .map(token => match (token.keyword.is_empty(), token.name) {
        (true, some(name)) => "«{name}»"
        (true, none) => "…"
        (false, _) => token.keyword
      })
      .join(" ")
  })
}

expect shown(each("", " ;\n;", "-- a", "\u{feff}/* a */")).is_empty()
expect shown("größe v$a, #tmp.b$c$ (1)") == ["GRößE V$A , #TMP . B$C$ ( 1 )"]

test "a statement ends at a semicolon, or at a line of just GO" {
  expect shown("a;b\n  go \r\nc\nGO") == ["A", "B", "C"]
  expect shown("a GO\nGO b\ngoto\n[GO]\n'\nGO\n' /*\nGO\n*/") == ["A GO GO B GOTO «GO» …"]
}

test "comments are skipped, whatever is in them" {
  expect shown("a -- it's; \"\nb /* it's; -- /* $$ */ **/ c\n # it's;\nd") == ["A B C D"]
  expect shown("a # b\n#> c - -d / *e") == ["A # B # > C - - D / * E"]
}

test "so are strings and dollar-quoted bodies" {
  expect shown("'a'';--' b '/*' c 'C:\\' d") == ["… B … C … D"]
  expect shown("$$ '; $a$ $$ b $fn$ $$; $f$ $fn$ c $1 $2$ d") == ["… B … C $1 $2$ D"]
}

test "a backslash escapes after an E, and once a name has been in backticks" {
  expect shown(`E'it\'s' a e'\\' b date'\' c`) == ["E … A E … B DATE … C"]
  expect shown("`a\\` 'it\\'s' \"b\\\"\" '\\\\' c") == ["«a\\» … «b\"» … C"]
}

test "a quoted name is one token, and may have its own closer twice" {
  expect shown("\"a.b \"\"c\"\";\" `d``--` [Weight [kg]]].[it's]")
    == ["«a.b \"c\";» «d`--» «Weight [kg]» . «it's»"]
}

test "an array's brackets don't swallow what follows" {
  expect shown("ARRAY[[1, ']'], [2]] [a]; b") == ["ARRAY ( ( 1 , … ) , ( 2 ) ) «a»", "B"]
  expect shown("text[][], a[b[1]]; c") == ["TEXT «» «» , A «b[1» ]", "C"]
}

test "what never closes is reported with the line that it opens on" {
  before = "a 'two\nlines';\r\n-- '\n"
  opened: Str = each("'b", "'b''", "\"b", "`b", "[b", "[b]]", "$$b$", "$fn$ $$ $FN$", "E'\\'")
  expect statements("{before}{opened}\nc;") fails Unclosed { opener: :quote, line: 4 }
  expect statements(before + each("/*", "/*/", "/* /* */\n*")) fails Unclosed {
    opener: :comment,
    line: 4,
  }
}
