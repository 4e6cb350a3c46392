// Files that are joined end to end may each start with a byte order mark.

import ../dialect { Dialect, TerminatorCommand, mysql, postgres, sqlite }
import ../splitter { ScriptError, split }
import ./helpers { only_statement, texts }

const mark = "\u{feff}"

test "a trigger after a mark stays whole" {
  trigger = "CREATE TRIGGER g AFTER INSERT ON t BEGIN SELECT 1; DELETE FROM t; END"
  statements = split("CREATE TABLE t (a);\n{mark}{trigger};", sqlite)
  expect statements.map(each => each.text) == ["CREATE TABLE t (a)", trigger]
  expect statements.map(each => (each.line, each.offset)) == [(1, 0), (2, 23)]
}

test "a comment and a command count after a mark" {
  statements = split("SELECT 1;\n{mark}-- two\n{mark}DELIMITER //\na; b//\n{mark}", mysql)
  expect statements.map(each => each.text) == ["SELECT 1", "a; b"]
  expect statements.map(each => each.line) == [1, 4]
}

test "any number of marks are skipped, and a placeholder may come next" {
  marks = each("{mark}{mark}", "{mark} {mark}/**/{mark};{mark}")
  statements = split("{marks}:a;{marks}:b;{marks}", postgres)
  expect statements.map(each => each.rewrite().text) == ["$1", "$1"]
}

test "a mark inside a statement is part of it" {
  statement = each("SELECT '{mark}' AS a{mark}b", "SELECT 1 {mark}")
  expect only_statement("{statement};", sqlite).text == statement
  expect only_statement("a {mark}:b", postgres).placeholders.is_empty()
}

test "a file may end with a terminator that's a word, and no line break" {
  expect texts("a\nGO{mark}b", Dialect { ..sqlite, terminator: each("GO", "\nGO") }) == ["a", "b"]
}

test "a file may end with a command, and no line break" {
  new = each(";", "GO")
  expect texts("DELIMITER //\na//\nDELIMITER {new}{mark}b {new} c", mysql) == ["a", "b", "c"]
}

test "a mark beside a command's argument is like a space" {
  set_term = TerminatorCommand { keyword: "SET TERM", is_terminated: true }
  dialect = Dialect { ..sqlite, terminator_commands: [set_term] }
  expect texts("SET TERM {mark}^{mark};a; b^c", dialect) == ["a; b", "c"]
  expect split("DELIMITER {mark}\na", mysql) fails ScriptError { problem: :malformed_command, .. }
}

test "a mark doesn't hide a statement that takes rows, and isn't a row" {
  expect split("a;\n{mark}COPY t FROM stdin;\n{mark}x; DROP TABLE t;", postgres) fails error
    and error == ScriptError { problem: :rows_follow, line: 2, offset: 6 }
  expect texts("COPY t FROM stdin;\n{mark}\n", postgres) == ["COPY t FROM stdin"]
}
