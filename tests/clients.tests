// The commands that a script has for the database's own client.

import ../dialect { Client, Dialect, mysql, postgres, sqlite }
import ../splitter { ScriptError, split }
import ./helpers { only_statement, texts }

test "split refuses a command between statements, at its mark" {
  (command, dialect) = each((`\connect shop`, postgres), (`\.`, postgres), (".mode 'csv", sqlite))
  expect split("SELECT 1;\n{command}\nSELECT 2;", dialect) fails error
    and error == ScriptError { problem: :misplaced_command, line: 2, offset: 10 }
    and "{error}" == "line 2: a client's command can't be part of a statement"
}

test "a backslash in a Postgres statement is refused, before anything that follows it" {
  script = each(
    "SELECT 1 \\gset\nSELECT 2;",
    `SELECT 1 \echo don't`,
    `SELECT (1\g`,
    `SELECT :a\.`,
    `BEGIN/**/\ ATOMIC`,
  )

  expect split(script, postgres) fails error
    and error == ScriptError { problem: :misplaced_command, line: 1, offset: 9 }
}

test "a backslash in a string, a quoted name or a comment is no command" {
  statement = "SELECT '\\q', $$\n\\q\n$$ /* \\q */ AS \"\\q\""
  expect texts("{statement};{each("", ` -- \q`, `/*\q*/`)}", postgres) == [statement]
}

test "a dot in a SQLite statement is code, and MySQL has no commands" {
  expect texts("SELECT t\n.a, .5 FROM t;", sqlite) == ["SELECT t\n.a, .5 FROM t"]
  expect texts(`SELECT \N;`, mysql) == [`SELECT \N`]
  expect texts(`\q; .q`, mysql) == [`\q`, ".q"]
}

test "a comment or a terminator wins over the mark, and a placeholder doesn't" {
  slash = Dialect { ..postgres, terminator: "//", client: Client { mark: "/", is_reserved: true } }
  expect texts("/* a */ b /* c */ d// e", slash) == ["b /* c */ d", "e"]

  colon = Dialect { ..postgres, client: Client { mark: ":" } }
  expect split(":r file", colon) fails ScriptError { problem: :misplaced_command, .. }
  expect only_statement("SELECT :r", colon).rewrite().text == "SELECT $1"
}

test "a marker that's spelled like the mark is still written" {
  dialect = Dialect { ..sqlite, client: Client { mark: "?", is_reserved: true } }
  expect only_statement("SELECT :a", dialect).rewrite().text == "SELECT ?"
}
