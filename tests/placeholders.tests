import ../dialect { BlockComment, Dialect, PlaceholderPrefix, mysql, postgres, sqlite }
import ../splitter { Placeholder, split }
import ./helpers { bom, only_statement }

fn names(script: Str, dialect: Dialect) -> List<Text> {
  only_statement(script, dialect).placeholders.map(placeholder => placeholder.name)
}

test "each statement has its own placeholders, with their places in its text" {
  expect split("a :x; -- c\n b(:né_1,:x)", postgres).map(each => each.placeholders) == [
    [Placeholder { name: "x", start: 2, end: 4 }],
    [Placeholder { name: "né_1", start: 2, end: 8 }, Placeholder { name: "x", start: 9, end: 11 }],
  ]
}

test "a lookalike in a string or a comment isn't a placeholder" {
  hidden = each("' :a'", `" :a"`, "'''  :a'", "/* :a */", "/*! :a */", "-- :a\n")
  expect names("x {hidden} = :b", each(postgres, mysql, sqlite)) == ["b"]
  expect names("$$ :a $$ $t$ :a $t$ :b", postgres) == ["b"]
}

test "a colon's other uses aren't placeholders" {
  other = each(
    "x::int",
    "x ::int",
    "xs[1:n]",
    "xs[f(i):n]",
    "xs[:2]",
    "xs[:$1]",
    "v := 1",
    "top:LOOP",
    "'k':v",
    ": a",
    ":",
  )
  expect names(other, each(postgres, mysql)).is_empty()
  expect names(":a::int + xs[:b:n]", postgres) == ["a", "b"]
}

test "a reserved prefix starts a placeholder wherever a name follows it" {
  expect names("a$b, :c, @d, $e, :1 LIMIT:f", sqlite) == ["c", "d", "e", "1", "f"]
}

test "each of SQLite's prefixes is reserved" {
  mark = each(":", "@", "$", "#")
  expect names("SELECT {mark}1 f(x){mark}a 'b'{mark}c", sqlite) == ["1", "a", "c"]
}

test "SQLite takes a name after a hash, and one that starts with a dollar sign" {
  expect names("SELECT #a, $$, :$b, @$, :c", sqlite) == ["a", "$", "$b", "$", "c"]
}

test "a caller can choose the prefix" {
  dialect = Dialect { rules: [:placeholder(PlaceholderPrefix { mark: "@" })] }
  expect names("@a + @@version + :b", dialect) == ["a"]
}

test "a placeholder is found inside a block, and is never its keyword" {
  expect names("CREATE TRIGGER t BEGIN a(:a); :end; END", sqlite) == ["a", "end"]
}

test "a terminator cuts a placeholder's name short" {
  expect names("DELIMITER $$\nSELECT :a$$", mysql) == ["a"]
}

test "a byte order mark doesn't hide the placeholder after it" {
  expect names("{bom}:a", each(postgres, mysql, sqlite)) == ["a"]
}

test "a placeholder is found straight after a terminator or a comment" {
  terminator = each("$$", "§", "GO")
  comment = BlockComment { open: "(*", close: "*)" }
  dialect = Dialect { ..mysql, rules: mysql.rules + [:block_comment(comment)], terminator }
  expect names("{terminator}:a, (* why *):b, CARGO:c, f(x):d", dialect) == ["a", "b"]
}

// Asked of SQLite 3.40: `SELECT` and then two characters has a parameter just for these pairs,
// apart from those with a question mark. It refuses a hash before a digit.
test "each pair of characters that SQLite takes for a named parameter is a placeholder" {
  for first in 33..127 {
    for second in 33..127 {
      pair = [u8(first), u8(second)]
      is_name = pair[1].is_letter() or pair[1].is_digit() or pair[1] is '_' | '$'
      found = split("SELECT {pair.utf8_lossy()}", sqlite) catch _ { [] }
      has_placeholder = found.any(statement => not statement.placeholders.is_empty())
      expect has_placeholder == (pair[0] is ':' | '@' | '$' | '#' and is_name)
    }
  }
}
