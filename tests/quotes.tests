import ../dialect { Continuation, Dialect, Quote, TagFrame, TaggedString, mysql, postgres, sqlite }
import ../splitter { ScriptError, split }
import ./helpers { texts }

test "a terminator inside a string or a quoted name doesn't end the statement" {
  quoted = each("';'", `";"`, "'it''s;'", `'";'`, `"';"`, "''", "'é;\n'")
  expect texts("a {quoted}; b", each(postgres, mysql, sqlite)) == ["a {quoted}", "b"]
}

test "a backslash escapes only where the dialect says so" {
  script = `a '\'; b '\'`
  expect texts(script, postgres) == [`a '\'`, `b '\'`]
  expect split(script, mysql) fails ScriptError { problem: :unclosed_quote, offset: 11, .. }
  expect texts(`a '\';\\'; b`, mysql) == [`a '\';\\'`, "b"]
}

test "a quote's prefix matches in either case, but not at the end of a word" {
  expect texts(`E'\';'; e'''\';'`, postgres) == [`E'\';'`, `e'''\';'`]
  expect texts(`date'\'; b`, postgres) == [`date'\'`, "b"]
}

test "an escape string that goes on in a later line still has its backslashes" {
  string = "E'a'{each("\n", " \r\n\t", "\r", " -- it's\n-- more\n ")}" + `'it\'s; :b it\'s'`
  expect split("{string}; c", postgres).map(each => (each.text, each.placeholders.size))
    == [(string, 0), ("c", 0)]
}

test "a string only goes on after a line break, with nothing but line comments between" {
  strings = "E'a'{each(" ", ",\n", "\n/**/", "\n-")}" + `'\'`
  expect texts("{strings}; c", postgres) == [strings, "c"]
  expect texts("E'a' -- b\n; E'c' -- 'd'", postgres) == ["E'a'", "E'c'"]
}

test "a quote may close with another mark, which is doubled only if the rule says so" {
  expect texts("[a;]]; b", sqlite) == ["[a;]]", "b"]
  doubling = Dialect { rules: sqlite.rules + [:quote(Quote { open: "[", close: "]" })] }
  expect texts("[a]];]; b", doubling) == ["[a]];]", "b"]
}

test "the longest opener wins, wherever it is in the table" {
  triple = Dialect { rules: [:quote(Quote { open: "'''", close: "'''" })] + postgres.rules }
  expect texts("'''it's;'''; b", triple) == ["'''it's;'''", "b"]
}

test "a tagged string ends only at its own tag" {
  quoted = each("$$;$$", "$$$$", `$a$ '\ $$; $A$; $ab$; $a$`, "$é_1$ -- /* ;$é_1$", "$a$;$b$a$")
  expect texts("a {quoted}; b", postgres) == ["a {quoted}", "b"]
}

test "a dollar sign in a name, or before a number, opens nothing" {
  expect texts("a$b$; $1$; $x; $ $", postgres) == ["a$b$", "$1$", "$x", "$ $"]
}

test "a tagged string may close differently from how it opens" {
  raw = TaggedString {
    open: TagFrame { before: `R"`, after: "(" },
    close: TagFrame { before: ")", after: `"` },
  }

  dialect = Dialect { rules: postgres.rules + [:tagged_string(raw)] }
  expect texts(`R"x()";)x"; R"a;"`, dialect) == [`R"x()";)x"`, `R"a;"`]
}

test "an unclosed quote is an error at its opener" {
  unclosed = each("'", "'b;", "'b''", `"b`, `E'b\'`, `E'b\`, "$$b;", "$$$", "$a$b$A$")
  expect split("a;\n {unclosed}", postgres) fails ScriptError {
    problem: :unclosed_quote,
    line: 2,
    offset: 4,
  }
}

expect "{ScriptError { problem: :unclosed_quote, line: 2, offset: 4 }}"
  == "line 2: this quote is never closed"

test "a continuation's marks may start with a space" {
  continuation = Continuation { open: " +'", line_comment: " #" }
  dialect = Dialect { rules: [:quote(Quote { open: "<", close: ">", continuation })] }
  expect texts("<a> # b\n +';>; c", dialect) == ["<a> # b\n +';>", "c"]
}

test "a quote beyond ASCII opens straight after a word or a placeholder, unless it's a letter" {
  guillemets = Quote { open: "«", close: "»" }
  letters = Quote { open: "Ж'", close: "'", has_backslashes: true }
  dialect = Dialect { ..postgres, rules: postgres.rules + [:quote(guillemets), :quote(letters)] }
  statement = each("N«a; :b»", "é«;»", ":a«;»", ":«;»", `НОЖ'\'`)
  expect texts("{statement}; c", dialect) == [statement, "c"]
}
