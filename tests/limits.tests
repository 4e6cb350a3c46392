// What the package answers for the scripts that README.md's limits warn about.

import ../dialect { Dialect, TerminatorCommand, mysql, postgres, sqlite }
import ../splitter { Binding, Rows, ScriptError, split, split_dump }
import ./helpers { bom, only_statement, pieces, placed, texts }

fn statement_offsets(dump: Str) -> List<Int> {
  split_dump(dump, postgres).filter_map(piece => {
    :statement(statement, _) = piece else return none
    statement.offset
  })
}

test "a client's commands aren't carried out, so code that psql would skip comes back" {
  dump = "\\if false\nDROP TABLE t;\n\\endif\n\\q\nDROP TABLE u;"
  expect pieces(dump, postgres) == [
    :command("if", "false", 1, none),
    :statement("DROP TABLE t", 2, none),
    :command("endif", "", 3, none),
    :command("q", "", 4, none),
    :statement("DROP TABLE u", 5, none),
  ]

  expect statement_offsets(dump) == [10, 34]
}

test "a second command on a line takes no rows" {
  dump = "\\timing \\copy t from stdin\nx;\n"
  expect pieces(dump, postgres)
    == [:command("timing", `\copy t from stdin`, 1, none), :statement("x", 2, none)]
  expect statement_offsets(dump) == [27]
  expect split_dump("{dump}\\.\n", postgres) fails error
    and error == ScriptError { problem: :stray_end_line, line: 3, offset: 30 }
}

test "a column named stdout after FROM makes a COPY take rows" {
  load = "COPY a FROM 'f' WHERE x IS DISTINCT FROM stdout"
  dump = "{load};\nb;\n\\.\n"
  [:statement(statement, rows)] = split_dump(dump, postgres) else panic("expected one statement")
  expect statement.text == load and rows == Rows { text: "b;\n", line: 2, offset: 49 }
  expect split(dump, postgres) fails error
    and error == ScriptError { problem: :rows_follow, line: 1, offset: 0 }
}

test "a byte order mark straight after DELIMITER hides the command" {
  expect placed("DELIMITER{bom}//\na; b//", mysql)
    == [("DELIMITER{bom}//\na", 1, 0), ("b//", 2, 18)]
}

test "a terminator of underscores is only found as a whole word" {
  expect placed("DELIMITER __\na; END__\nb __ c", mysql) == [("a; END__\nb", 2, 13), ("c", 3, 27)]
}

test "a carriage return alone counts as no line, and a MySQL comment runs past it" {
  script = "-- c\rSELECT 1;\rSELECT 2"
  expect placed(script, mysql).is_empty()
  expect placed(script, postgres) == [("SELECT 1", 1, 5), ("SELECT 2", 1, 15)]
}

test "a terminator that starts with a line break isn't a whole line" {
  expect placed("a\ngo\nb\nGO 5\nc", Dialect { ..sqlite, terminator: "\nGO" })
    == [("a\ngo\nb", 1, 0), ("5\nc", 4, 10)]
}

test "the arguments of a virtual table are read as usual" {
  expect placed("CREATE VIRTUAL TABLE v USING fts4(a;b)", sqlite)
    == [("CREATE VIRTUAL TABLE v USING fts4(a", 1, 0), ("b)", 1, 36)]
}

test "JSON_OBJECT's colon starts a placeholder if it has a space before it" {
  statement = only_statement("SELECT JSON_OBJECT('k' :v)", postgres)
  rewritten = statement.rewrite()
  expect rewritten.text == "SELECT JSON_OBJECT('k' $1)"
  expect rewritten.bindings == [Binding { name: "v" }]
}

test "a colon in the arguments of a virtual table starts a placeholder" {
  expect only_statement("CREATE VIRTUAL TABLE v USING fts4(dc:title)", sqlite).rewrite().text
    == "CREATE VIRTUAL TABLE v USING fts4(dc ?)"
}

test "a client's command and a SQLite comment run past a carriage return" {
  expect pieces(".mode csv\rSELECT 1;", sqlite) == [:command("mode", "csv\rSELECT 1;", 1, none)]
  expect placed("-- c\rSELECT 1;", sqlite).is_empty()
}

test "other ways to end a statement or to change the terminator aren't known" {
  expect texts("a\nGO\nb\n/\nc", sqlite) == ["a\nGO\nb\n/\nc"]
  expect texts("\\d //\na; b//", mysql) == ["\\d //\na", "b//"]

  db2 = Dialect {
    ..sqlite,
    terminator_commands: [TerminatorCommand { keyword: "--#SET TERMINATOR" }],
  }

  expect texts("--#SET TERMINATOR @\na; b@", db2) == ["a", "b@"]
}
