// Files that are joined end to end may each start with a byte order mark.

import ../dialect { Dialect, TerminatorCommand, mysql, postgres, sqlite }
import ../splitter { ScriptError, split }
import ./helpers { bom, only_statement, texts }

test "a trigger after a byte order mark stays whole" {
  trigger = "CREATE TRIGGER g AFTER INSERT ON t BEGIN SELECT 1; DELETE FROM t; END"
  statements = split("CREATE TABLE t (a);\n{bom}{trigger};", sqlite)
  expect statements.map(each => each.text) == ["CREATE TABLE t (a)", trigger]
  expect statements.map(each => (each.line, each.offset)) == [(1, 0), (2, 23)]
}

test "a comment and a command count after a byte order mark" {
  statements = split("SELECT 1;\n{bom}-- two\n{bom}DELIMITER //\na; b//\n{bom}", mysql)
  expect statements.map(each => each.text) == ["SELECT 1", "a; b"]
  expect statements.map(each => each.line) == [1, 4]
}

test "any number of byte order marks are skipped, and a placeholder may come next" {
  boms = each("{bom}{bom}", "{bom} {bom}/**/{bom};{bom}")
  statements = split("{boms}:a;{boms}:b;{boms}", postgres)
  expect statements.map(each => each.rewrite().text) == ["$1", "$1"]
}

test "a byte order mark inside a statement is part of it" {
  statement = each("SELECT '{bom}' AS a{bom}b", "SELECT 1 {bom}")
  expect only_statement("{statement};", sqlite).text == statement
  expect only_statement("a {bom}:b", postgres).placeholders.is_empty()
}

test "a file may end with a terminator that's a word, and no line break" {
  expect texts("a\nGO{bom}b", Dialect { ..sqlite, terminator: each("GO", "\nGO") }) == ["a", "b"]
}

test "a file may end with a command, and no line break" {
  new = each(";", "GO")
  expect texts("DELIMITER //\na//\nDELIMITER {new}{bom}b {new} c", mysql) == ["a", "b", "c"]
}

test "a byte order mark beside a command's argument is like a space" {
  set_term = TerminatorCommand { keyword: "SET TERM", is_terminated: true }
  dialect = Dialect { ..sqlite, terminator_commands: [set_term] }
  expect texts("SET TERM {bom}^{bom};a; b^c", dialect) == ["a; b", "c"]
  expect split("DELIMITER {bom}\na", mysql) fails ScriptError { problem: :malformed_command, .. }
}

test "a byte order mark doesn't hide a statement that takes rows, and isn't a row" {
  expect split("a;\n{bom}COPY t FROM stdin;\n{bom}x; DROP TABLE t;", postgres) fails error
    and error == ScriptError { problem: :rows_follow, line: 2, offset: 6 }
  expect texts("COPY t FROM stdin;\n{bom}\n", postgres) == ["COPY t FROM stdin"]
}
