// The comments that a database's client only finds where a statement could start.

import ../dialect { Dialect, LineComment, mysql, postgres, sqlite }
import ../splitter { Binding, ScriptError, split, split_dump }
import ./helpers { bom, only_statement, placed, split_both_ways, texts }

const procedure = "CREATE PROCEDURE p() BEGIN SELECT 1; DELETE FROM t; END"

test "MySQL's dashes hide no DELIMITER line, even with no space after them" {
  expect placed("-----\nDELIMITER //\n{procedure}//", mysql) == [(procedure, 3, 19)]
  expect placed("--procs\nDELIMITER //\n{procedure}//", mysql) == [(procedure, 3, 21)]
}

test "those dashes may start in mid-line, and are code inside a statement" {
  expect placed("--don't\nSELECT 1\n--1; --x; y\nSELECT 2", mysql)
    == [("SELECT 1\n--1", 2, 8), ("SELECT 2", 4, 29)]
}

test "SQLite's hash opens a comment where a statement could start" {
  expect placed("# old: SELECT 1; DELETE FROM t;\nSELECT 2;", sqlite) == [("SELECT 2", 2, 32)]
}

test "that hash hides no command, and starts a placeholder inside a statement" {
  script = "# don't edit\n.mode csv\nSELECT\n#a; #b; c"
  [:command(command, none), :statement(statement, none)] =
    split_dump(script, sqlite) else panic("expected a command and a statement")
  expect (command.name, command.line, command.offset) == ("mode", 2, 13)
  expect statement.text == "SELECT\n#a" and statement.rewrite().text == "SELECT\n?"
  expect split(script, sqlite) fails error
    and error == ScriptError { problem: :misplaced_command, line: 2, offset: 13 }
}

test "such a comment runs to the next line feed, wherever a statement could start" {
  (open, dialect) = each(("--x", mysql), ("#x", sqlite))
  before = each("", ";", "/**/", "-- a\n", bom, "{open}\n\t")
  expect texts("{before}{open}\r a; /* '\nb;{open}", dialect) == ["b"]
}

test "such a comment drops the hint before it, and an ordinary one doesn't" {
  (open, base) = each(("--", mysql), ("#", sqlite))
  dialect = Dialect { ..base, hint_openers: ["/*+", "{open}+"] }
  expect texts("/*+ A */ {open}why\nb", dialect) == ["b"]
  expect texts("/*+ A */ {open}+ B\n/*+ C */ b", dialect) == ["/*+ C */ b"]
  expect placed("/*+ A */ -- why\nb", dialect) == [("/*+ A */ -- why\nb", 1, 0)]
}

test "such a comment wins over a shorter terminator, and loses a tie" {
  expect texts("DELIMITER -\n--a-b\nc--d", mysql) == ["c", "d"]
  expect texts("DELIMITER --\n--a--b", mysql) == ["a", "b"]
  expect texts("\n--a\n-b\nc", Dialect { ..mysql, terminator: "\n-" }) == ["b\nc"]
}

test "a caller can describe such a comment, which changes nothing inside a statement" {
  open = each("%", "\n%", "¶")
  comment = LineComment { open, only_between_statements: true }
  dialect = Dialect { ..postgres, rules: postgres.rules + [:line_comment(comment)] }
  expect texts("/*+ A */ {open} it's;\na{open}b; {open}c", dialect) == ["a{open}b"]
  expect only_statement("a :b{open}c, :d", dialect).rewrite().text
    == only_statement("a :b{open}c, :d", postgres).rewrite().text
}

test "an executable comment is inside its statement, even as its first code" {
  expect placed("/*!50000 SELECT 1--1 */; b", mysql)
    == [("/*!50000 SELECT 1--1 */", 1, 0), ("b", 1, 25)]
}

test "such comments mix with DELIMITER lines, a byte order mark and an executable comment" {
  code = "/*!50003 a; 1--1 */"
  script = "-----\nDELIMITER // ;\n{bom}{code} :x// --y\nDELIMITER ; //\nb"
  expect placed(script, mysql) == [("{code} :x", 3, 24), ("b", 5, 68)]
  rewritten = split_both_ways(script, mysql)[0].rewrite()
  expect rewritten.text == "{code} ?" and rewritten.bindings == [Binding { name: "x" }]
}
