// The rows of data in a whole dump.

import ../dialect { Dialect, RowStatement, mysql, postgres }
import ../splitter { Rows, ScriptError, split_dump }
import ./helpers { pieces }

const mark = "\u{feff}"
const load = "COPY t FROM stdin"

test "rows may be empty, may look like an end line, and may be left to the driver" {
  script = "COPY a FROM stdin;\r\n\\.\r\nCOPY b FROM stdout;\n\\.x\n \\.\n\\.\nCOPY c FROM stdin;\n"
  expect pieces(script, postgres) == [
    :statement("COPY a FROM stdin", 1, ("", 2)),
    :statement("COPY b FROM stdout", 3, ("\\.x\n \\.\n", 4)),
    :statement("COPY c FROM stdin", 7, none),
  ]
}

test "rows come back as they are, whatever they look like" {
  text = each(
    "x; DROP TABLE t;\n",
    "O'Brien\t:a\t/*\n\\connect shop\n",
    "\n\n",
    "{mark}é\r\n{mark}\\.\n\\.{mark}\n",
    "\\. \n\\.\r\r\n\\.\rx\nx\r\\.\n",
  )

  script = "{load};\n{text}\\.{each("", "\n", "\r\n")}"
  [:statement(statement, rows)] = split_dump(script, postgres) else panic("expected one statement")
  expect statement.placeholders.is_empty()
  expect rows == Rows { text, line: 2, offset: 19 }
}

test "an end line counts even inside a CSV quote" {
  expect pieces("{load} CSV;\n\"a\n\\.\nb", postgres)
    == [:statement("{load} CSV", 1, ("\"a\n", 2)), :statement("b", 4, none)]
}

test "rows start on the line after the terminator, which may have spaces on it" {
  gap = each("", " \t", "\r", " {mark}")
  expect pieces("a; COPY t\nFROM stdin -- c\n;{gap}\n 1\n\\.\n{mark}b", postgres) == [
    :statement("a", 1, none),
    :statement("COPY t\nFROM stdin", 1, (" 1\n", 4)),
    :statement("b", 6, none),
  ]
}

test "more than spaces after the terminator on its line is refused" {
  rest = each(" SELECT 1;\n1\n\\.\n", " -- c\n1\n\\.\n", ";\n\\.\n", "\r1\r\\.", "\\.")
  expect split_dump("{load};{rest}", postgres) fails error
    and error == ScriptError { problem: :rows_follow, line: 1, offset: 0 }
}

test "a statement has no rows if only spaces and marks are left" {
  ending = each("", ";", ";\n", "; \r\n\n\t", ";{mark}\n{mark}\n")
  expect pieces("{load}{ending}", postgres) == [:statement(load, 1, none)]
}

test "rows with no end line are refused at their statement" {
  text = each("1\n2", "1\n", "1\n\\", "1\n\\.\r", "1\\.\n", "-- c\n")
  expect split_dump("SELECT 1;\n{load};\n{text}", postgres) fails error
    and error == ScriptError { problem: :unended_rows, line: 2, offset: 10 }
    and "{error}" == "line 2: the rows of data that follow have no end line"
}

test "a terminator may start or end with a line feed" {
  expect pieces("{load}\n\n1\n\\.\nb", Dialect { ..postgres, terminator: "\n" })
    == [:statement(load, 1, ("\n1\n", 2)), :statement("b", 5, none)]
  expect pieces("{load}\nGO\n1\n\\.\nGO\nb", Dialect { ..postgres, terminator: "\nGO" })
    == [:statement(load, 1, ("1\n", 3)), :statement("b", 6, none)]
}

test "a caller can describe another end line, and without one rows are refused" {
  endless = Dialect { ..mysql, row_statements: [RowStatement { keyword: "LOAD", phrase: "HERE" }] }
  script = "DELIMITER //\nLOAD HERE//\n\\.\neof\nEOF\na; b//"
  expect pieces(script, Dialect { ..endless, end_line: "EOF" })
    == [:statement("LOAD HERE", 2, ("\\.\neof\n", 3)), :statement("a; b", 6, none)]
  expect split_dump(script, endless) fails ScriptError { problem: :unended_rows, line: 2, .. }
}
