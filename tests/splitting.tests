import ../dialect { Dialect, postgres }
import ../splitter { split }
import ./helpers { bom, texts }

test "statements are trimmed, and the last needs no terminator" {
  expect texts("SELECT 1;  SELECT\n2 ;\nSELECT 3\n", postgres)
    == ["SELECT 1", "SELECT\n2", "SELECT 3"]
}

test "empty statements are left out" {
  expect texts(each("", " \n\t", ";", " ;; ;"), postgres).is_empty()
  expect texts(";a;;b;;", postgres) == ["a", "b"]
}

test "each statement has the line and the offset that it starts at" {
  statements = split("a; é\n;\r\n\r\n  'x\ny';\nd", postgres)
  expect statements.map(each => (each.line, each.offset)) == [(1, 0), (1, 3), (4, 13), (6, 20)]
}

test "a byte order mark isn't part of the first statement" {
  expect texts("{bom}a;b", postgres) == ["a", "b"]
}

test "a terminator may be several characters, and may follow a word directly" {
  terminator = each("$$", "//", "§", ";;")
  dialect = Dialect { ..postgres, terminator }
  expect texts("a; END{terminator}b", dialect) == ["a; END", "b"]
}

test "a terminator that's a word isn't found inside other words" {
  dialect = Dialect { ..postgres, terminator: "GO" }
  expect texts("GOTO CARGO\nGO\nb\nGO", dialect) == ["GOTO CARGO", "b"]
  expect texts("SELECT GO$x, x$GO GO b", dialect) == ["SELECT GO$x, x$GO", "b"]
}

test "a terminator may start with a line break" {
  dialect = Dialect { ..postgres, terminator: "\nGO" }
  expect texts("SELECT GO, t.GO \r\nGO\r\na\nGOTO b -- c\nGO\n'\nGO'", dialect)
    == ["SELECT GO, t.GO", "a\nGOTO b", "'\nGO'"]
  expect texts("a b\n\n (c\nd) \ne", Dialect { ..postgres, terminator: "\n" })
    == ["a b", "(c\nd)", "e"]
}

test "a terminator beyond ASCII is never the start of a placeholder's name" {
  expect texts("a :§b", Dialect { ..postgres, terminator: "§" }) == ["a :", "b"]
}
