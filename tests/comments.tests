import ../dialect { Dialect, LineComment, mysql, postgres, sqlite }
import ../splitter { ScriptError, split }
import ./helpers { placed, texts }

test "a terminator or a quote inside a comment means nothing" {
  comment = each("-- ; it's\n", "/* ; it's */", "/*/;*/", "/* -- */", "-- /*\n")
  expect texts("a {comment} b; c", each(postgres, mysql, sqlite)) == ["a {comment} b", "c"]
}

test "a comment's opener inside a string means nothing" {
  expect texts("'--'; '/*'; '*/'", postgres) == ["'--'", "'/*'", "'*/'"]
}

test "the comments around a statement are left out, and don't count as its first line" {
  statements = split("-- header\n/* two\nlines */ a -- why\n; /* only this */; -- end", postgres)
  expect statements.map(each => (each.text, each.line)) == [("a", 3)]
}

test "comments nest only where the dialect says so" {
  script = "a /* /* */ ; */ b; c"
  expect texts(script, postgres) == ["a /* /* */ ; */ b", "c"]
  expect texts(script, sqlite) == ["a", "*/ b", "c"]
}

test "MySQL's dashes need a space after them" {
  expect texts("1--1; 2-- ;\n; 3 # ;\n; 4--", mysql) == ["1--1", "2", "3", "4"]
}

test "a carriage return ends a comment only where the dialect says so" {
  expect texts("a -- x\r; b", postgres) == ["a", "b"]
  expect texts("a -- x\r; b", sqlite) == ["a"]
}

test "a comment may open with a word" {
  dialect = Dialect { rules: [:line_comment(LineComment { open: "REM", needs_space: true })] }
  expect texts("rem a;\nREMOVE theorem b; c", dialect) == ["REMOVE theorem b", "c"]
}

test "a comment may open with a space or a line break" {
  open = each("\n*", " #")
  dialect = Dialect { ..mysql, rules: [:line_comment(LineComment { open })] }
  expect texts("a* {open} it; is\nb#; c", dialect) == ["a* {open} it; is\nb#", "c"]
}

test "an executable comment is kept as code" {
  code = each(
    "/*!40101 SET NAMES utf8 */",
    "/*M!100100 a; b */",
    "/*!50001 VIEW v AS SELECT '.*/;' */",
    "/*!50003 BEGIN /* it's */ a; -- it's\n END */",
  )

  expect texts("{code}; b", mysql) == [code, "b"]
}

test "a comment isn't cut by a shorter terminator that starts like it" {
  expect texts("a /* x */ b / c", Dialect { ..postgres, terminator: "/" }) == ["a /* x */ b", "c"]
}

test "a comment isn't cut by a terminator that starts with a line break" {
  oracle = Dialect { ..postgres, terminator: "\n/" }
  delete = "DELETE FROM t\n/* old rows only */\nWHERE a < 1"
  expect placed("{delete}\n/\n", oracle) == [(delete, 1, 0)]
  expect placed("SELECT 1\n/\n/* not yet:\n/\nDELETE FROM t\n/\n*/\n", oracle)
    == [("SELECT 1", 1, 0)]
  expect placed("SELECT 1\n/\n/*+ A */ SELECT 2\n/", oracle)
    == [("SELECT 1", 1, 0), ("/*+ A */ SELECT 2", 3, 11)]
}

test "an unclosed comment is an error at its opener" {
  error = ScriptError { problem: :unclosed_comment, line: 2, offset: 3 }
  expect split("a;\n{each("/*", "/*/", "/* /* */ b;")}", postgres) fails e and e == error
  expect split("a;\n/*! b '*/';", mysql) fails e and e == error
}
