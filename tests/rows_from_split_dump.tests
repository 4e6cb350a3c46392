// `split_dump` returns rows of data with the statement or the client's command that takes them.

import ../dialect { Client, Dialect, RowCommand, RowStatement, mysql, postgres, sqlite }
import ../splitter { Rows, ScriptError, split_dump }
import ./helpers { bom, pieces }

const load = "COPY t FROM stdin"

test "rows may be empty, may look like an end line, and may be left to the driver" {
  script = "COPY a FROM stdin;\r\n\\.\r\nCOPY b FROM stdout;\n\\.x\n \\.\n\\.\nCOPY c FROM stdin;\n"
  expect pieces(script, postgres) == [
    :statement("COPY a FROM stdin", 1, ("", 2)),
    :statement("COPY b FROM stdout", 3, ("\\.x\n \\.\n", 4)),
    :statement("COPY c FROM stdin", 7, none),
  ]
}

test "rows come back as they are, whatever they look like" {
  text = each(
    "x; DROP TABLE t;\n",
    "O'Brien\t:a\t/*\n\\connect shop\n",
    "\n\n",
    "{bom}é\r\n{bom}\\.\n\\.{bom}\n",
    "\\. \n\\.\r\r\n\\.\rx\nx\r\\.\n",
  )

  script = "{load};\n{text}\\.{each("", "\n", "\r\n")}"
  [:statement(statement, rows)] = split_dump(script, postgres) else panic("expected one statement")
  expect statement.placeholders.is_empty()
  expect rows == Rows { text, line: 2, offset: 19 }
}

test "an end line counts even inside a CSV quote" {
  expect pieces("{load} CSV;\n\"a\n\\.\nb", postgres)
    == [:statement("{load} CSV", 1, ("\"a\n", 2)), :statement("b", 4, none)]
}

test "rows start on the line after the terminator, which may have spaces on it" {
  padding = each("", " \t", "\r", " {bom}")
  expect pieces("a; COPY t\nFROM stdin -- c\n;{padding}\n 1\n\\.\n{bom}b", postgres) == [
    :statement("a", 1, none),
    :statement("COPY t\nFROM stdin", 1, (" 1\n", 4)),
    :statement("b", 6, none),
  ]
}

test "more than spaces after the terminator on its line is refused" {
  rest = each(" SELECT 1;\n1\n\\.\n", " -- c\n1\n\\.\n", ";\n\\.\n", "\r1\r\\.", "\\.")
  expect split_dump("{load};{rest}", postgres) fails error
    and error == ScriptError { problem: :rows_follow, line: 1, offset: 0 }
}

test "a statement has no rows if only spaces and byte order marks are left" {
  ending = each("", ";", ";\n", "; \r\n\n\t", ";{bom}\n{bom}\n")
  expect pieces("{load}{ending}", postgres) == [:statement(load, 1, none)]
}

test "rows with no end line are refused at their statement" {
  text = each("1\n2", "1\n", "1\n\\", "1\n\\.\r", "1\\.\n", "-- c\n")
  expect split_dump("SELECT 1;\n{load};\n{text}", postgres) fails error
    and error == ScriptError { problem: :unended_rows, line: 2, offset: 10 }
    and "{error}" == "line 2: the rows of data that follow have no end line"
}

test "a terminator may start or end with a line feed" {
  expect pieces("{load}\n\n1\n\\.\nb", Dialect { ..postgres, terminator: "\n" })
    == [:statement(load, 1, ("\n1\n", 2)), :statement("b", 5, none)]
  expect pieces("{load}\nGO\n1\n\\.\nGO\nb", Dialect { ..postgres, terminator: "\nGO" })
    == [:statement(load, 1, ("1\n", 3)), :statement("b", 6, none)]
}

test "a caller can describe another end line, and without one rows are refused" {
  endless = Dialect { ..mysql, row_statements: [RowStatement { keyword: "LOAD", phrase: "HERE" }] }
  script = "DELIMITER //\nLOAD HERE//\n\\.\neof\nEOF\na; b//"
  expect pieces(script, Dialect { ..endless, end_line: "EOF" })
    == [:statement("LOAD HERE", 2, ("\\.\neof\n", 3)), :statement("a; b", 6, none)]
  expect split_dump(script, endless) fails ScriptError { problem: :unended_rows, line: 2, .. }
}

test "rows after a command, or after a statement that follows one, aren't code" {
  script =
    "\\COPY t (a) from stdin with csv\nx; DROP TABLE t;\n\\.\n\\copy t from 'stdin'\nSELECT 1"
  expect pieces(script, postgres) == [
    :command("COPY", "t (a) from stdin with csv", 1, ("x; DROP TABLE t;\n", 2)),
    :command("copy", "t from 'stdin'", 4, none),
    :statement("SELECT 1", 5, none),
  ]

  expect pieces("\\connect shop\n{load};\nx;\n\\.", postgres)
    == [:command("connect", "shop", 1, none), :statement(load, 2, ("x;\n", 3))]
}

test "a copy command takes rows if its line would as a statement" {
  argument = each(
    "t from stdout",
    "t FROM /* c */ Stdin;",
    "t from stdin; SELECT 1",
    "t (a; b) from stdin",
    "t from stdin (format csv",
    `t from stdin null \N`,
    "t from stdin 'a",
    "t from stdin\tcsv",
    "t from stdin\rcsv",
    "t from stdin.csv from stdin",
    "t from stdout /* a",
    "t from stdin $$",
  )

  expect pieces("\\copy {argument}{each("", "\r")}\n'*/ $$\n\\.\na", postgres)
    == [:command("copy", argument, 1, ("'*/ $$\n", 2)), :statement("a", 4, none)]
}

test "other commands take no rows, and nothing on a later line counts" {
  (name, argument) = each(
    ("copy", "t from"),
    ("copy", "t from /*"),
    ("copy", "t 'a from stdin"),
    ("copy", "t -- from stdin"),
    ("copy", "t from pstdin"),
    ("copy", "(SELECT * FROM stdin) to stdout"),
    ("copy", "t to stdout; SELECT * FROM stdin"),
    ("copyright", "from stdin"),
    ("copy/**/t", "from stdin"),
    ("echo", "copy t from stdin"),
  )

  next = each("stdin", "*/ stdin")
  expect pieces("\\{name} {argument}\n{next}", postgres)
    == [:command(name, argument, 1, none), :statement(next, 2, none)]
}

test "a copy command from stdin.csv names a file, and one before a terminator takes rows" {
  expect pieces("\\copy t from stdin.csv\nSELECT 1;", postgres)
    == [:command("copy", "t from stdin.csv", 1, none), :statement("SELECT 1", 2, none)]
  expect pieces("\\copy t from stdin;\n1\n\\.\n", postgres)
    == [:command("copy", "t from stdin;", 1, ("1\n", 2))]
}

test "a command's phrase needs a space, a tab, the terminator or the line's end after it" {
  next = each("'a", "'a'", "(format csv)", "/**/", "--", ",", "/a", "\u{c}csv", "\u{c}", "\u{b} ")
  argument = "t from {each("stdin", "stdout")}{next}"
  expect pieces("\\copy {argument}\na", postgres) == [
    :command("copy", argument.trim_chars(ascii_set(" \u{b}\u{c}")), 1, none),
    :statement("a", 2, none),
  ]
}

test "only the terminator that's in force ends a command's phrase" {
  slash = Dialect { ..postgres, terminator: "/" }
  (next, has_rows) = each(("/", true), (";", false), ("/**/", false), ("/*", false))
  [:command(_, rows), ..] =
    split_dump("\\copy t from stdin{next}\n'\n\\.\n--'", slash) else panic("expected a command")
  expect (rows is not none) == has_rows
}

test "a statement's phrase needs nothing after it" {
  statement = load + each("(FORMAT csv)", ".csv", "/**/CSV")
  expect pieces("{statement};\n1\n\\.", postgres) == [:statement(statement, 1, ("1\n", 2))]
}

test "a command's rows may be empty or left to the driver, and need their end line" {
  script = "a; \\copy t from stdin"
  expect pieces("{script}\n\\.", postgres).last() == :command("copy", "t from stdin", 1, ("", 2))
  expect pieces("{script}{each("", "\r\n", "\n{bom} ")}", postgres).last()
    == :command("copy", "t from stdin", 1, none)
  expect split_dump("{script}\n1\n", postgres) fails error
    and error == ScriptError { problem: :unended_rows, line: 1, offset: 3 }
}

test "a caller can describe another client's commands that take rows" {
  client = Client {
    mark: "@",
    row_commands: [RowCommand { name: "data" }, RowCommand { name: "import", phrase: "-" }],
  }

  dialect = Dialect { ..sqlite, client, end_line: "@end" }
  expect pieces("@Data\n1\n@end\n@import f\n@import - t\n2\n@end", dialect) == [
    :command("Data", "", 1, ("1\n", 2)),
    :command("import", "f", 4, none),
    :command("import", "- t", 5, ("2\n", 6)),
  ]

  expect split_dump("@end", dialect) fails ScriptError { problem: :stray_end_line, .. }
}
