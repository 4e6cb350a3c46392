// The lines that change the terminator, such as DELIMITER and SET TERM.

import ../dialect { Dialect, TerminatorCommand, mysql, postgres, sqlite }
import ../splitter { ScriptError, split }
import ./helpers { bom, placed, texts }

const firebird: Dialect = Dialect {
  rules: sqlite.rules,
  terminator_commands: [TerminatorCommand { keyword: "SET TERM", is_terminated: true }],
}

test "a DELIMITER line changes the terminator until the next one" {
  new = each("$$", "//", ";;", "#", "§")
  line_break = each("\n", "\r\n")
  script = ["a;", "DELIMITER {new}", "BEGIN b; '{new}'; END{new}", "-- back", "delimiter ;", "c; d"]
  statements = split(script.join(line_break), mysql)
  expect statements.map(each => each.text) == ["a", "BEGIN b; '{new}'; END", "c", "d"]
  expect statements.map(each => each.line) == [1, 3, 6, 6]
}

test "the keyword means nothing in a statement, a string or a comment" {
  statement = each(
    "CREATE TABLE t (\ndelimiter text)",
    "'\nDELIMITER //\n'",
    "a /*\nDELIMITER //\n*/ b",
    "DELIMITERS //",
  )
  expect texts("{statement}; z", mysql) == [statement, "z"]
}

test "USE needs its terminator, like any other statement" {
  expect texts("USE shop\nSELECT 1;", mysql) == ["USE shop\nSELECT 1"]
}

test "a dialect without the command takes it for a statement" {
  expect texts("DELIMITER //\na; b", postgres) == ["DELIMITER //\na", "b"]
}

test "the new terminator may be quoted, or attached to the keyword" {
  command = each("DELIMITER '//'", "DELIMITER `//`", "DELIMITER//", "DELIMITER\t// -- why")
  expect texts("{command}\na; b// c", mysql) == ["a; b", "c"]
}

test "code after the command on its line isn't lost" {
  expect texts("DELIMITER // a; b// c", mysql) == ["a; b", "c"]
}

test "the old terminator is part of the command if it comes next on the line, and stands apart" {
  expect placed("DELIMITER // ;\nSELECT 1//", mysql) == [("SELECT 1", 2, 15)]
  expect placed("DELIMITER // ;\na; b//\nDELIMITER ; // -- back\nc;", mysql)
    == [("a; b", 2, 15), ("c", 4, 45)]
  expect placed("DELIMITER {each("// ;", "'//';", "//\t; ")}", mysql).is_empty()
  expect texts("DELIMITER // ;{each(" ", "\t", "\r\n", bom)}a//", mysql) == ["a"]
}

test "anything else after the new terminator is read as more of the script" {
  (script, expected) = each<(Text, List<Text>)>(
    ("DELIMITER // a; b// c", ["a; b", "c"]),
    ("DELIMITER ;; ;;\na;;", ["a"]),
    ("DELIMITER // ;a//", [";a"]),
    ("DELIMITER // ; ; a//", ["; a"]),
    ("DELIMITER //\n; a//", ["; a"]),
    ("DELIMITER // /**/ ; a//", ["; a"]),
  )

  expect texts(script, mysql) == expected
}

test "an old terminator that opens a comment is that comment's opener" {
  (old_terminator, rest) =
    each(("#", "back"), ("--", "back"), ("--x", "back"), ("/*", "a; */"), ("' #'", "back"))
  spelled = old_terminator.trim_chars("'")
  script = "DELIMITER {old_terminator}\na{spelled}\nDELIMITER ; {spelled} {rest}\nb;"
  expect texts(script, mysql) == ["a", "b"]
  expect texts("DELIMITER /*!\nDELIMITER ; /*! a; b */;", mysql) == ["/*! a; b */"]
}

test "an old terminator that starts with a line break isn't on the command's line" {
  expect texts("DELIMITER //\nGO\na//", Dialect { ..mysql, terminator: "\nGO" }) == ["GO\na"]
  expect texts("DELIMITER //  GO\na//", Dialect { ..mysql, terminator: " GO" }) == ["a"]
}

test "a command counts straight after any terminator" {
  expect texts("DELIMITER @@\na@@DELIMITER ;\nb; c", mysql) == ["a", "b", "c"]
  expect texts("SET TERM @;\nSET TERM ^ @SET TERM ; ^ a; b", firebird) == ["a", "b"]
}

test "a new terminator wins over a quote that it looks like" {
  dialect = Dialect { ..postgres, terminator_commands: mysql.terminator_commands }
  expect texts("DELIMITER $$\na $x$ $$ $x$ $$ b $$", dialect) == ["a $x$ $$ $x$", "b"]
}

test "a command may end with the old terminator" {
  padding = each("", " ")
  expect texts("SET TERM ^{padding};\na; b^\nset  term ;{padding}^\nSET x; c", firebird)
    == ["a; b", "SET x", "c"]
}

test "a command ends at the old terminator, whatever comes straight after that" {
  expect texts("SET TERM ^;a;\nb^SET TERM ;^c; d", firebird) == ["a;\nb", "c", "d"]
  expect texts("SET TERM ^;{each("-- why", "/* why */", " ;a^")}\nb^", firebird).last() == "b"
  expect texts("SET TERM ;; ; a; b;; c", firebird) == ["a; b", "c"]
}

test "an old terminator that's a word only ends a command as a whole word" {
  dialect = Dialect { ..firebird, terminator: "GO" }
  expect texts("SET TERM CARGO GO a CARGO SET TERM ^CARGO b^", dialect) == ["a", "b"]
  expect split(each("SET TERM ^ GOTO a^", "SET TERM CARGO"), dialect) fails ScriptError {
    problem: :malformed_command,
    ..,
  }
}

test "an old terminator doesn't end a command by cutting a comment's opener in two" {
  (terminator, padding) = each(("\n/", "\n"), ("/", " "), ("/", ""))
  dialect = Dialect { ..firebird, terminator }
  expect texts("SET TERM ^{padding}/ a^", dialect) == ["a"]
  expect split("SET TERM ^{padding}/* a^ DELETE FROM t^ */", dialect) fails ScriptError {
    problem: :malformed_command,
    ..,
  }
}

test "a quoted terminator runs to its closer, which has to be on the same line" {
  expect texts("DELIMITER 'a b'\nx a b y", mysql) == ["x", "y"]
  expect texts("DELIMITER '//'-- why\nx; y// z", mysql) == ["x; y", "z"]
  expect texts("SET TERM '^;';x; y^; z", firebird) == ["x; y", "z"]
  expect split(each("DELIMITER '//\na//b//", "DELIMITER '//\n'"), mysql) fails ScriptError {
    problem: :malformed_command,
    line: 1,
    offset: 0,
  }
}

test "a command without a new terminator is an error" {
  expect split(
    "a;\n{each("DELIMITER", "DELIMITER \n//", "DELIMITER ''")}",
    mysql,
  ) fails ScriptError { problem: :malformed_command, line: 2, offset: 3 }
  expect split(each("SET TERM ;", "SET TERM ^\na^"), firebird) fails ScriptError {
    problem: :malformed_command,
    line: 1,
    offset: 0,
  }
}

test "a terminator that would make splitting crawl is refused" {
  huge = "/".repeat(500_000) + "!"
  expect split("a;\nDELIMITER {huge}\nb", mysql) fails ScriptError {
    problem: :long_terminator,
    line: 2,
    offset: 3,
  }
}

test "a terminator may be as long as the command allows, which is 64 bytes unless it says" {
  longest = "/".repeat(64)
  expect texts("DELIMITER {longest}\na{longest}b", mysql) == ["a", "b"]
  expect split("DELIMITER {longest}/", mysql) fails ScriptError { problem: :long_terminator, .. }
  roomy = TerminatorCommand { keyword: "DELIMITER", max_size: 65 }
  expect texts("DELIMITER {longest}/\na", Dialect { ..mysql, terminator_commands: [roomy] })
    == ["a"]
}
