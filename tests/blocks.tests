import ../dialect { Block, Dialect, Phrase, postgres, sqlite }
import ../splitter { ScriptError, split }
import ./helpers { texts }

const procedural: Dialect = Dialect {
  ..postgres,
  blocks: postgres.blocks + [
    Block {
      open: ["BEGIN"],
      close: ["END"],
      lookalikes: ["BEGIN;", "BEGIN TRANSACTION", "END IF"],
    },
    Block { open: ["CASE"], close: ["END", "END CASE"], lookalikes: ["END IF"] },
  ],
}

test "a terminator inside an open block doesn't end the statement" {
  block = each(
    "BEGIN a; b; END",
    "begin begin a; End; b; eNd",
    "BEGIN x = CASE WHEN a THEN b END; c; END",
    "BEGIN CASE x WHEN 1 THEN a; END CASE; b; END",
    "BEGIN IF a THEN b; END /* of */\n IF; c; END",
  )

  expect texts("{block}; z", procedural) == [block, "z"]
}

test "a lookalike opens nothing, and a closer with no block is ordinary code" {
  expect texts("BEGIN; a; END; BEGIN ; BEGIN\nTRANSACTION; b)", procedural)
    == ["BEGIN", "a", "END", "BEGIN", "BEGIN\nTRANSACTION", "b)"]
}

test "a keyword doesn't count in a string, a comment or a name" {
  hidden = each("'END'", `"END"`, "/* END */", "ENDS", "EN D", "APPEND", "END$1", "t.end", "@end")
  expect texts("BEGIN a {hidden}; END; z", procedural) == ["BEGIN a {hidden}; END", "z"]
  expect texts("'BEGIN' t.begin BEGINS; z", procedural).size == 2
}

test "only the innermost block can be closed" {
  expect texts("BEGIN (end; a); END; z", procedural) == ["BEGIN (end; a); END", "z"]
}

test "a closer that ends with the terminator still ends the statement" {
  dialect = Dialect { rules: [], blocks: [Block { open: ["BEGIN"], close: ["END;"] }] }
  expect texts("BEGIN a; END IF; END ; z", dialect) == ["BEGIN a; END IF; END", "z"]
}

test "the tokens of one phrase don't start another, or end the statement" {
  dialect = Dialect { rules: [], blocks: [Block { open: ["LOOP"], close: ["END ; LOOP"] }] }
  expect texts("LOOP a; END; LOOP; z", dialect) == ["LOOP a; END; LOOP", "z"]
}

test "a terminator that's a word doesn't match the start of a longer keyword" {
  blocks = postgres.blocks + [Block { open: ["GOTO"], close: ["END"] }]
  expect texts("(a GO TO b) GO c", Dialect { ..postgres, blocks, terminator: "GO" })
    == ["(a GO TO b)", "c"]
}

test "Postgres's rules and function bodies stay whole" {
  statement = each(
    "CREATE RULE r AS ON INSERT TO t DO (DELETE FROM a; DELETE FROM b)",
    "CREATE FUNCTION f() RETURNS int BEGIN ATOMIC SELECT CASE WHEN a THEN 1 END AS end; END",
    "CREATE PROCEDURE p() BEGIN ATOMIC END",
  )

  expect texts("BEGIN; {statement}; END;", postgres) == ["BEGIN", statement, "END"]
}

test "a column begin with the alias atomic opens a block, unless it's written with AS" {
  expect split("SELECT begin atomic FROM t; a", postgres) fails ScriptError {
    problem: :unclosed_block,
    ..,
  }

  expect texts("SELECT begin AS atomic FROM t; a", postgres)
    == ["SELECT begin AS atomic FROM t", "a"]
}

test "SQLite's triggers stay whole" {
  create = each("CREATE TRIGGER", "create temp trigger", "CREATE\n TEMPORARY /**/ TRIGGER")
  trigger = "{create} t AFTER INSERT ON a BEGIN UPDATE a SET end = begin; SELECT 1; -- c\nEND"
  expect texts("BEGIN; {trigger}; END;", sqlite) == ["BEGIN", trigger, "END"]
}

test "an unclosed block is an error at the innermost opener" {
  expect split("a;\nBEGIN\n(b); (c; END;", procedural) fails ScriptError {
    problem: :unclosed_block,
    line: 3,
    offset: 14,
  }
}

test "a script may end partway through a closing phrase" {
  expect split("CREATE TRIGGER t BEGIN a;", sqlite) fails ScriptError {
    problem: :unclosed_block,
    line: 1,
    offset: 0,
  }
}

test "a phrase can't be empty or padded" {
  expect Phrase.of(each("", " ", " END", "END\n")) is none
}

test "a keyword counts straight after a terminator that ends with a dot or an at sign" {
  end = each("@", ".")
  dialect = Dialect { ..procedural, terminator: end }
  expect texts("a{end}BEGIN b{end} c{end}END{end}z", dialect)
    == ["a", "BEGIN b{end} c{end}END", "z"]
}
