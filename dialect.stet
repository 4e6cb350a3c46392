// The table of rules that describes a dialect, and ready-made tables for common databases.

pub module

// A piece of syntax, such as a quote mark or a terminator.
pub type Mark = Text where not it.is_empty(), "can't be empty"

// Where several rules could start at one place, the longest opener wins. A tie goes to the
// terminator, and then to the later rule, so a rule that's added to a table overrides the table's.
// The letters in an opener match in either case, and never start in the middle of a word.
pub data Dialect { rules: List<Rule>, terminator: Mark = ";" }

pub type Rule = quote(Quote)

// A string or a quoted name.
pub data Quote {
  open: Mark,
  close: Mark,
  // Whether two closers in a row stand for one, as in 'it''s'.
  has_doubling: Bool = true,
  // Whether a backslash escapes the character after it, as in 'it\'s'.
  has_backslashes: Bool = false,
}

pub const postgres: Dialect = Dialect {
  rules: [
    :quote(Quote { open: "'", close: "'" }),
    :quote(Quote { open: "E'", close: "'", has_backslashes: true }),
    :quote(Quote { open: `"`, close: `"` }),
  ],
}

pub const mysql: Dialect = Dialect {
  rules: [
    :quote(Quote { open: "'", close: "'", has_backslashes: true }),
    :quote(Quote { open: `"`, close: `"`, has_backslashes: true }),
    :quote(Quote { open: "`", close: "`" }),
  ],
}

pub const sqlite: Dialect = Dialect {
  rules: [
    :quote(Quote { open: "'", close: "'" }),
    :quote(Quote { open: `"`, close: `"` }),
    :quote(Quote { open: "`", close: "`" }),
    :quote(Quote { open: "[", close: "]", has_doubling: false }),
  ],
}
