// A hint to the planner stays with the statement that it's in front of.

import ../dialect { BlockComment, Dialect, LineComment, mysql, postgres, sqlite }
import ../splitter { Argument, Placeholder, ScriptError, split, split_dump }
import ./helpers { bom, only_statement, pieces, placed }

test "a hint in front of a statement is its start" {
  expect placed("SELECT 1;\n/*+ SeqScan(t) */\nSELECT a FROM t;", postgres)
    == [("SELECT 1", 1, 0), ("/*+ SeqScan(t) */\nSELECT a FROM t", 2, 10)]
}

test "a statement starts at its first hint, and the comments before that are dropped" {
  expect placed("-- report\n/* slow */ /*+ A */ -- why\n/*+ B */ SELECT 1;", postgres)
    == [("/*+ A */ -- why\n/*+ B */ SELECT 1", 2, 21)]
}

test "placeholders count from the hint, which rewriting and binding keep" {
  statement = only_statement("/*+ A */ SELECT :a, :ids", postgres)
  expect statement.placeholders[0] == Placeholder { name: "a", start: 16, end: 18 }
  expect statement.rewrite(Map.of_pairs([("ids", 2)])).text == "/*+ A */ SELECT $1, $2, $3"

  arguments: Map<Text, Argument<Int>> = Map.of_pairs([("a", :one(7)), ("ids", :list([4, 8]))])
  bound = statement.bind(arguments)
  expect bound.text == "/*+ A */ SELECT $1, $2, $3" and bound.values == [7, 4, 8]
}

test "nothing inside a hint is code" {
  hint = "/*+ :a $1 ; ( ' \\q é\n*/"
  statement = only_statement("{hint}:b", postgres)
  expect statement.rewrite().text == "{hint}$1"
}

test "a hint that's in front of no statement is dropped" {
  expect placed("/*+ A */; SELECT 1 /*+ B */; /*+ C */", postgres) == [("SELECT 1", 1, 10)]
}

test "a hint opens exactly so, and ends where any comment would" {
  expect placed("/* + A */ SELECT 1", postgres) == [("SELECT 1", 1, 10)]
  expect placed("/* /*+ A */ */ --+ /*+ B */\nSELECT 1", postgres) == [("SELECT 1", 2, 28)]
  expect placed("/*+ A /* b */ */ SELECT 1", postgres) == [("/*+ A /* b */ */ SELECT 1", 1, 0)]
  expect placed("/*+*/a", postgres) == [("/*+*/a", 1, 0)]

  unclosed = ScriptError { problem: :unclosed_comment, line: 1, offset: 10 }
  expect split("SELECT 1; /*+ A", postgres) fails error and error == unclosed
  expect split_dump("SELECT 1; /*+ A", postgres) fails error and error == unclosed
}

test "MySQL and SQLite have no hints" {
  expect placed("/*+ A */ SELECT /*+ B */ 1", each(mysql, sqlite)) == [("SELECT /*+ B */ 1", 1, 9)]
}

test "a caller can describe hints with other openers" {
  dialect = Dialect {
    ..sqlite,
    rules: sqlite.rules + [:block_comment(BlockComment { open: "<<", close: ">>" })],
    hint_openers: ["/*plan", "--+", "<<", "/**/ "],
  }

  hint = each("/*PLAN a */", "--+ a\n", "<<a>>")
  expect placed("/*+*/ /**/ {hint} b", dialect) == [("{hint} b", 1, 11)]
}

test "a block's opener counts after a hint" {
  body = "/*+ A */ BEGIN ATOMIC a; END"
  expect placed("{body}; b", postgres) == [(body, 1, 0), ("b", 1, 30)]
}

test "a hint doesn't hide a statement that takes rows, whose errors are at the hint" {
  load = "/*+ A */\n{each("", "/*{bom}*/")}COPY t FROM stdin"
  expect pieces("a;\n{load};\nx; DROP TABLE t;\n\\.\nb", postgres) == [
    :statement("a", 1, none),
    :statement(load, 2, ("x; DROP TABLE t;\n", 4)),
    :statement("b", 6, none),
  ]

  expect split("a;\n{load};\nx;\n\\.\n", postgres) fails error
    and error == ScriptError { problem: :rows_follow, line: 2, offset: 3 }
  expect split_dump("a;\n{load}; x\n\\.\n", postgres) fails error
    and error == ScriptError { problem: :rows_follow, line: 2, offset: 3 }
  expect split_dump("a;\n{load};\nx;\n", postgres) fails error
    and error == ScriptError { problem: :unended_rows, line: 2, offset: 3 }
}

test "a hint doesn't make a client's command part of a statement, and is dropped" {
  (client_mark, dialect) = each((`\`, postgres), (".", Dialect { ..sqlite, hint_openers: ["/*+"] }))
  script = "/*+ A */\n{client_mark}echo /*+ B */\nSELECT 1"
  expect pieces(script, dialect)
    == [:command("echo", "/*+ B */", 2, none), :statement("SELECT 1", 3, none)]
  expect split(script, dialect) fails error
    and error == ScriptError { problem: :misplaced_command, line: 2, offset: 9 }
}

test "a terminator command counts after a hint, and drops it" {
  dialect = Dialect { ..mysql, hint_openers: ["/*+"] }
  expect placed("/*+ A */ DELIMITER //\na; b// /*+ B */ c", dialect)
    == [("a; b", 2, 22), ("/*+ B */ c", 2, 29)]
}

test "a byte order mark before a hint is skipped, and one after it drops the hint" {
  expect placed("a;{bom}/*+ A */ b", postgres) == [("a", 1, 0), ("/*+ A */ b", 1, 5)]
  expect placed("SELECT 1; /*+ C */\n{bom}SELECT 2;", postgres)
    == [("SELECT 1", 1, 0), ("SELECT 2", 2, 22)]
  expect placed("/*+ A */\n{bom}/*+ B */ SELECT 2;", postgres) == [("/*+ B */ SELECT 2", 2, 12)]
  expect placed("/*+ A */{bom}(a; b)", postgres) == [("(a; b)", 1, 11)]
  expect placed("/*+ A */{bom};/*+ B */{bom}", postgres).is_empty()
}

test "a byte order mark inside a comment drops no hint" {
  statement = each("/*+ A */ /* {bom} */ SELECT 2", "/*+ {bom} */ --{bom}\nSELECT 2")
  expect placed(statement, postgres) == [(statement, 1, 0)]
  expect only_statement(statement, postgres).rewrite().text == statement
}

test "a hint and a byte order mark hide no statement that takes rows, whose errors are at its code" {
  script = "/*+ A */\n{bom}COPY t FROM stdin;\nx; DROP TABLE t;\n\\.\n"
  expect pieces(script, postgres) == [:statement("COPY t FROM stdin", 2, ("x; DROP TABLE t;\n", 3))]
  expect split(script, postgres) fails error
    and error == ScriptError { problem: :rows_follow, line: 2, offset: 12 }
}

test "a byte order mark after a hint doesn't change how the markers are read" {
  (code, rewritten) = each(("SELECT 1", "SELECT 1"), ("SELECT :a", "SELECT $1"))
  expect only_statement("/*+ A */{bom}{code}", postgres).rewrite().text == rewritten

  // With the byte order mark as its first letter, $$ would be a name and open no string.
  expect only_statement("/*+ A */{bom}$$ $1 $$", postgres).rewrite().text == "$$ $1 $$"

  odd = Dialect {
    rules: [
      :line_comment(LineComment { open: ";;" }),
      :block_comment(BlockComment { open: "{bom}#", close: ";" }),
    ],
    hint_openers: [";;"],
  }

  expect only_statement(";;\n{bom}#", odd).rewrite().text == "#"
}
