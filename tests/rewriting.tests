import ../dialect {
  Block, BlockComment, Dialect, LineComment, Marker, Quote, Rule, mysql, postgres, sqlite,
}
import ../splitter { Binding }
import ./helpers { only_statement }

fn rewritten_text(script: Str, dialect: Dialect) -> Text {
  only_statement(script, dialect).rewrite().text
}

test "each marker has one binding, in order, and a list has a marker for each item" {
  statement = only_statement("a = :a AND id IN (:ids) AND b = :a AND c IN (:one)", postgres)
  rewritten = statement.rewrite(Map.of_pairs([("ids", 2), ("one", 1), ("unused", 0)]))
  expect rewritten.text == "a = $1 AND id IN ($2, $3) AND b = $4 AND c IN ($5)"
  expect rewritten.bindings == [
    Binding { name: "a" },
    Binding { name: "ids", item: 0 },
    Binding { name: "ids", item: 1 },
    Binding { name: "a" },
    Binding { name: "one", item: 0 },
  ]
}

test "a placeholder with a long name is rewritten like any other" {
  rewritten = only_statement("SELECT :customer_billing_address_id", postgres).rewrite()
  expect rewritten.text == "SELECT $1"
  expect rewritten.bindings == [Binding { name: "customer_billing_address_id" }]
}

fn with_marker(marker: Marker) -> Text { rewritten_text(":a, :b", Dialect { ..mysql, marker }) }

test with_marker {
  :question_mark   => "?, ?"
  :question_number => "?1, ?2"
  :dollar_number   => "$1, $2"
  :colon_number    => ":1, :2"
  :at_p_number     => "@p1, @p2"
}

test "strings, comments and casts are left untouched" {
  expect rewritten_text("':a $1' /* :a $1 */ é = :a::int -- :a\n|| $$ :a $1 $$", postgres)
    == "':a $1' /* :a $1 */ é = $1::int -- :a\n|| $$ :a $1 $$"
}

test "a statement without placeholders stays as it is" {
  rewritten = only_statement("SELECT '?'", mysql).rewrite()
  expect rewritten.text == "SELECT '?'" and rewritten.bindings.is_empty()
}

test "a marker doesn't join what comes before it" {
  expect rewritten_text("LIMIT:n", Dialect { ..sqlite, marker: :dollar_number }) == "LIMIT $1"
  expect rewritten_text(":a:b", Dialect { ..sqlite, marker: :at_p_number }) == "@p1 @p2"
}

test "a marker gets a space after anything that it could join, and only there" {
  dialect = Dialect { ..sqlite, marker: :dollar_number }
  joining = each("a", "1", "_", "é", "a$", ":", "@")
  expect rewritten_text("{joining}:n", dialect) == "{joining} $1"
  apart = each("(", "=", ",", "'a'", "/**/")
  expect rewritten_text("x {apart}:n", dialect) == "x {apart}$1"
}

test "a marker is refused if the space before it would open a comment" {
  remark = LineComment { open: "REM", needs_space: true }
  dialect = Dialect { ..sqlite, rules: sqlite.rules + [:line_comment(remark)] }
  expect only_statement(each("REM:a", "x rem:a, :b"), dialect).rewrite() fails :marker_in_comment
  expect rewritten_text("THEOREM:a, RAM:b", dialect) == "THEOREM ?, RAM ?"
  expect rewritten_text("1--:a", mysql) == "1--?"
}

test "a marker is refused if it would be part of a comment's or a string's opener" {
  rule = each(
    Rule.line_comment(LineComment { open: "<?" }),
    :block_comment(BlockComment { open: "<?", close: "?>" }),
    :block_comment(BlockComment { open: "<?", close: "?>", form: :executable }),
    :quote(Quote { open: "?!", close: "?>" }),
  )

  dialect = Dialect { ..mysql, rules: mysql.rules + [rule] }
  expect only_statement(each("a<:b!c", "a<:b!c /* ?> ? */"), dialect)
    .rewrite() fails :marker_in_comment
  expect rewritten_text("a < :b !c", dialect) == "a < ? !c"
}

test "an empty list is refused" {
  statement = only_statement(":a NOT IN (:ids)", postgres)
  expect statement.rewrite(Map.of_pairs([("ids", 0)])) fails :empty_list("ids")
}

test "a statement that has markers already is refused" {
  marker = each(Marker.all)
  statement = only_statement("f(:a, {marker.prefix}1)", Dialect { ..postgres, marker })
  expect statement.rewrite() fails :already_positional
  expect only_statement("f(?, :a)", Dialect {
    ..sqlite,
    marker: each(Marker.question_mark, :question_number),
  }).rewrite() fails :already_positional
}

test "a marker is found inside a phrase that opens or closes a block" {
  dialect = Dialect { ..mysql, blocks: [Block { open: ["IF ?", "DO"], close: ["!", "UNTIL ? !"] }] }
  statement = only_statement(each("a IF ? :x !", "IF /**/ ? ; :x !", "DO :x; UNTIL ? !"), dialect)
  expect statement.rewrite() fails :already_positional
  expect rewritten_text("DO :x; !", dialect) == "DO ?; !"
}

test "a marker is found inside an executable comment, which the server reads" {
  comment = each(
    "/*!50000 ?, */",
    "/*!?*/",
    "/*M!100100 'a' /* b */ ?, */",
    "/*! -- a\n ?, */",
    "/*! /*! ?, */ */",
  )

  expect only_statement("SELECT {comment} :a", mysql).rewrite() fails :already_positional
}

test "a lookalike in an executable comment's own string or comment isn't a marker" {
  comment = each("/*!50000 'why?', */", "/*! `?` */", "/*! /* ? */ */", "/*! # ?\n */", "/*! :b */")
  expect rewritten_text("SELECT {comment} :a", mysql) == "SELECT {comment} ?"
}

test "a placeholder that's left in an executable comment may be a marker" {
  dialect = Dialect { ..mysql, rules: mysql.rules + sqlite.rules, marker: :dollar_number }
  expect only_statement("/*! $1, */ :a", dialect).rewrite() fails :already_positional
  expect rewritten_text("/*! $b, */ $7", dialect) == "/*! $b, */ $1"
}

test "a marker is found in a terminator that stays in the statement" {
  terminator = each("?", "!?")
  dialect = Dialect { ..postgres, terminator, marker: :question_mark }
  expect only_statement("f({terminator}, :a)", dialect).rewrite() fails :already_positional
  expect rewritten_text("f(:a){terminator}", dialect) == "f(?)"
}

test "a marker may happen to spell the terminator with its neighbors" {
  statement = only_statement("DELIMITER '{each("=?", "?, ?", ", ?")}'\nf(a=:ids)", mysql)
  expect statement.rewrite(Map.of_pairs([("ids", 2)])).text == "f(a=?, ?)"
}

test "a marker's letter matches in either case" {
  dialect = Dialect { ..postgres, marker: :at_p_number }
  expect only_statement("f(@P1, :a)", dialect).rewrite() fails :already_positional
  expect rewritten_text("f(@Price, :a)", dialect) == "f(@Price, @p1)"
}

test "a variable whose name only starts like a marker isn't one" {
  dialect = Dialect { ..postgres, marker: :at_p_number }
  expect rewritten_text("f(@p1_total, @P12x, :a)", dialect) == "f(@p1_total, @P12x, @p1)"
}

test "what isn't this driver's marker is ordinary code" {
  expect rewritten_text("doc ? :key AND a$1 = $ 1", postgres) == "doc ? $1 AND a$1 = $ 1"
  expect rewritten_text(":a, ?", Dialect { ..sqlite, marker: :dollar_number }) == "$1, ?"
}
