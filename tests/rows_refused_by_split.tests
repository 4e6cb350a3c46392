// `split` refuses a script that has rows of data, and accepts one that only looks as if it had.

import ../dialect { Dialect, RowStatement, mysql, postgres, sqlite }
import ../splitter { ScriptError, split }
import ./helpers { texts }

const at_start = ScriptError { problem: :rows_follow, line: 1, offset: 0 }

test "a script with a dump's rows is refused at their statement" {
  expect split("SELECT 1;\nCOPY t (a) FROM stdin;\nx; DROP TABLE t;\n\\.\n", postgres) fails error
    and error == ScriptError { problem: :rows_follow, line: 2, offset: 10 }
    and "{error}" == "line 2: rows of data follow this statement"
}

test "the rows aren't read, whatever they look like" {
  script = each(
    "copy t from /* c */ STDIN with (format csv);\nO'Brien\n\\.\n",
    "COPY t FROM stdin;\n-- a row\n",
    "COPY t FROM stdin;/* a row",
    "COPY t FROM stdin;;",
    "COPY t FROM stdin -- c\n;\n\\.\n",
  )

  expect split(script, postgres) fails error and error == at_start
}

test "FROM STDOUT takes rows too" {
  expect split("COPY t FROM stdout;\n1\n\\.\n", postgres) fails error and error == at_start
  expect texts("COPY t TO stdout;\n1", postgres) == ["COPY t TO stdout", "1"]
}

test "an earlier error comes first" {
  expect split("/* a; COPY t FROM stdin;\nx", postgres) fails ScriptError {
    problem: :unclosed_comment,
    ..,
  }

  expect split("COPY t FROM stdin 'a;\nx", postgres) fails ScriptError {
    problem: :unclosed_quote,
    ..,
  }
}

test "the statement is returned if no rows follow it" {
  ending = each(";\n", "", ";", " -- c\n; \t\r\n", " -- c")
  expect texts("SELECT 1; COPY t FROM stdin{ending}", postgres) == ["SELECT 1", "COPY t FROM stdin"]
}

test "other statements with those words take no rows" {
  statements: List<Text> = [
    "COPY (SELECT * FROM stdin) TO stdout",
    "COPY t FROM 'stdin'",
    "SELECT * FROM stdin",
    "SELECT 1",
  ]
  expect texts(statements.join("; "), postgres) == statements
}

test "MySQL and SQLite have no such statement" {
  expect texts("COPY t FROM stdin; a", each(mysql, sqlite)) == ["COPY t FROM stdin", "a"]
}

test "parentheses count even if they aren't among the table's blocks" {
  dialect = Dialect { ..postgres, blocks: [] }
  expect texts("COPY (SELECT * FROM stdin) TO stdout; a", dialect).size == 2
  expect split("COPY t (a) FROM stdin; a", dialect) fails error and error == at_start
}

test "a caller can describe another such statement" {
  load = RowStatement { keyword: "LOAD DATA", phrase: "INLINE" }
  dialect = Dialect { ..mysql, row_statements: [load] }
  expect split("DELIMITER //\nload data inline INTO t//\nDELIMITER ;", dialect) fails error
    and error == ScriptError { problem: :rows_follow, line: 2, offset: 13 }
  expect texts("LOAD XML INLINE; DELIMITER //\nLOAD DATA INLINE//\n", dialect)
    == ["LOAD XML INLINE", "LOAD DATA INLINE"]
}
