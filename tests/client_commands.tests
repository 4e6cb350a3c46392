// The commands that a script has for the database's own client.

import ../dialect { Client, Dialect, mysql, postgres, sqlite }
import ../splitter { ClientCommand, ScriptError, split, split_dump }
import ./helpers { bom, only_statement, pieces, texts }

fn commands(script: Str, dialect: Dialect) -> List<ClientCommand> {
  split_dump(script, dialect).filter_map(piece => {
    :command(command, _) = piece else return none
    command
  })
}

test "a dump is its commands and its statements, in order" {
  rows = "1\tO'Brien; -- :x\n\n\\N\t\\\\.\n"
  script = "\\restrict k1\nSET x = 1;\nCOPY t (a, b) FROM stdin;\n{rows}\\.\n"
    + "SELECT :a;\n\\unrestrict k1\n"
  expect pieces(script, postgres) == [
    :command("restrict", "k1", 1, none),
    :statement("SET x = 1", 2, none),
    :statement("COPY t (a, b) FROM stdin", 3, (rows, 4)),
    :statement("SELECT :a", 8, none),
    :command("unrestrict", "k1", 9, none),
  ]

  [:command(first, _), _, :statement(load, _), :statement(query, _), _] =
    split_dump(script, postgres) else panic("expected five pieces")
  expect first.offset == 0 and load.placeholders.is_empty() and query.rewrite().text == "SELECT $1"
}

test "a command may start in mid-line, and runs to the line's end whatever it holds" {
  script = "\\echo don't; /* :x \r\nSELECT 1; \\q"
  expect pieces(script, postgres) == [
    :command("echo", "don't; /* :x", 1, none),
    :statement("SELECT 1", 2, none),
    :command("q", "", 2, none),
  ]

  expect commands(script, postgres).map(each => each.offset) == [0, 31]
}

test "a command's name keeps its case, and ends at a space, a tab or the line's end" {
  (text, name, argument) = each(
    ("Connect\t shop  é\t\r", "Connect", "shop  é"),
    ("q\r", "q", ""),
    ("a\rb\rc", "a", "b\rc"),
    ("echo'a b'", "echo'a", "b'"),
    (`\ \q`, `\`, `\q`),
    (" a", "", "a"),
    ("", "", ""),
    (".x", ".x", ""),
  )

  expect commands("/**/{bom}\\{text}{each("", "\n")}", postgres)
    == [ClientCommand { name, argument, line: 1, offset: 7 }]
}

test "an end line with no rows before it is refused" {
  expect split_dump("SELECT 1;\n\\.{each("\n", "", "\r\n", " x")}", postgres) fails error
    and error == ScriptError { problem: :stray_end_line, line: 2, offset: 10 }
    and "{error}" == "line 2: this end line has no rows of data before it"
  expect split_dump("COPY t FROM stdin;\n\\.\n\\.\n", postgres) fails error
    and error == ScriptError { problem: :stray_end_line, line: 3, offset: 22 }
}

test "a dot starts a command between SQLite's statements" {
  expect pieces(".mode csv\nSELECT t\n.a, .5 FROM t;", sqlite)
    == [:command("mode", "csv", 1, none), :statement("SELECT t\n.a, .5 FROM t", 2, none)]
  expect pieces("a; ..\n.5", sqlite)
    == [:statement("a", 1, none), :command(".", "", 1, none), :command("5", "", 2, none)]
}

test "a caller can describe another client's mark" {
  dialect = Dialect { ..mysql, client: Client { mark: "!!" } }
  expect pieces("!!ls 'a\n! b !! c;", dialect)
    == [:command("ls", "'a", 1, none), :statement("! b !! c", 2, none)]
}

test "split refuses a command between statements, at its mark" {
  (command, dialect) = each((`\connect shop`, postgres), (`\.`, postgres), (".mode 'csv", sqlite))
  expect split("SELECT 1;\n{command}\nSELECT 2;", dialect) fails error
    and error == ScriptError { problem: :misplaced_command, line: 2, offset: 10 }
    and "{error}" == "line 2: a client's command can't be part of a statement"
}

test "a backslash in a Postgres statement is refused, before anything that follows it" {
  script = each(
    "SELECT 1 \\gset\nSELECT 2;",
    `SELECT 1 \echo don't`,
    `SELECT (1\g`,
    `SELECT :a\.`,
    `BEGIN/**/\ ATOMIC`,
  )

  expect split(script, postgres) fails error
    and error == ScriptError { problem: :misplaced_command, line: 1, offset: 9 }
  expect split_dump(script, postgres) fails error
    and error == ScriptError { problem: :misplaced_command, line: 1, offset: 9 }
}

test "a backslash in a string, a quoted name or a comment is no command" {
  statement = "SELECT '\\q', $$\n\\q\n$$ /* \\q */ AS \"\\q\""
  expect texts("{statement};{each("", ` -- \q`, `/*\q*/`)}", postgres) == [statement]
  expect pieces("{statement};", postgres) == [:statement(statement, 1, none)]
}

test "a dot in a SQLite statement is code, and MySQL has no commands" {
  expect texts("SELECT t\n.a, .5 FROM t;", sqlite) == ["SELECT t\n.a, .5 FROM t"]
  expect texts(`SELECT \N;`, mysql) == [`SELECT \N`]
  expect pieces(`SELECT \N;`, mysql) == [:statement(`SELECT \N`, 1, none)]
  expect texts(`\q; .q`, mysql) == [`\q`, ".q"]
}

test "a comment or a terminator wins over the mark, and a placeholder doesn't" {
  slash = Dialect { ..postgres, terminator: "//", client: Client { mark: "/", is_reserved: true } }
  expect texts("/* a */ b /* c */ d// e", slash) == ["b /* c */ d", "e"]

  colon = Dialect { ..postgres, client: Client { mark: ":" } }
  expect split(":r file", colon) fails ScriptError { problem: :misplaced_command, .. }
  expect only_statement("SELECT :r", colon).rewrite().text == "SELECT $1"
}

test "a marker that's spelled like the mark is still written" {
  dialect = Dialect { ..sqlite, client: Client { mark: "?", is_reserved: true } }
  expect only_statement("SELECT :a", dialect).rewrite().text == "SELECT ?"
}
