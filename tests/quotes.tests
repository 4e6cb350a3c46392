import ../dialect { Dialect, Quote, mysql, postgres, sqlite }
import ../splitter { ScriptError, split }
import ./helpers { texts }

test "a terminator inside a string or a quoted name doesn't end the statement" {
  quoted = each("';'", `";"`, "'it''s;'", `'";'`, `"';"`, "''", "'é;\n'")
  expect texts("a {quoted}; b", each(postgres, mysql, sqlite)) == ["a {quoted}", "b"]
}

test "a backslash escapes only where the dialect says so" {
  script = `a '\'; b '\'`
  expect texts(script, postgres) == [`a '\'`, `b '\'`]
  expect split(script, mysql) fails ScriptError { problem: :unclosed_quote, offset: 11, .. }
  expect texts(`a '\';\\'; b`, mysql) == [`a '\';\\'`, "b"]
}

test "a quote's prefix matches in either case, but not at the end of a word" {
  expect texts(`E'\';'; e'''\';'`, postgres) == [`E'\';'`, `e'''\';'`]
  expect texts(`date'\'; b`, postgres) == [`date'\'`, "b"]
}

test "a quote may close with another mark, which is doubled only if the rule says so" {
  expect texts("[a;]]; b", sqlite) == ["[a;]]", "b"]
  doubling = Dialect { rules: sqlite.rules + [:quote(Quote { open: "[", close: "]" })] }
  expect texts("[a]];]; b", doubling) == ["[a]];]", "b"]
}

test "the longest opener wins, wherever it is in the table" {
  triple = Dialect { rules: [:quote(Quote { open: "'''", close: "'''" })] + postgres.rules }
  expect texts("'''it's;'''; b", triple) == ["'''it's;'''", "b"]
}

test "an unclosed quote is an error at its opener" {
  unclosed = each("'", "'b;", "'b''", `"b`, `E'b\'`, `E'b\`)
  expect split("a;\n {unclosed}", postgres) fails ScriptError {
    problem: :unclosed_quote,
    line: 2,
    offset: 4,
  }
}

expect "{ScriptError { problem: :unclosed_quote, line: 2, offset: 4 }}"
  == "line 2: this quote is never closed"
