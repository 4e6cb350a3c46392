import ../dialect { Dialect }
import ../splitter { Statement }

// A byte order mark.
pub const bom = "\u{feff}"

// Returns the statements from `split`, and expects the same from `split_dump`. The next three
// helpers use this, so each of them tries both ways too.
pub fn split_both_ways(script: Str, dialect: Dialect) -> List<Statement> {
  found = splitter.split(script, dialect)
  as_pieces: List<splitter.Piece> = found.map(statement => :statement(statement, none))
  expect splitter.split_dump(script, dialect) == as_pieces
  found
}

pub fn texts(script: Str, dialect: Dialect) -> List<Text> {
  split_both_ways(script, dialect).map(statement => statement.text)
}

// Each statement's text, line and offset.
pub fn placed(script: Str, dialect: Dialect) -> List<(Text, Int, Int)> {
  split_both_ways(script, dialect).map(each => (each.text, each.line, each.offset))
}

pub fn only_statement(script: Str, dialect: Dialect) -> Statement {
  [statement] = split_both_ways(script, dialect) else panic("expected exactly one statement")
  statement
}

// A piece as a test writes it, with its line. Rows have their text and their line.
pub type Seen = statement(Text, Int, (Text, Int)?) | command(Text, Text, Int, (Text, Int)?)

pub fn pieces(script: Str, dialect: Dialect) -> List<Seen> {
  splitter.split_dump(script, dialect).map(piece => match piece {
    :statement(statement, rows) =>
      :statement(statement.text, statement.line, rows.map(each => (each.text, each.line)))
    :command(command, rows) => :command(
      command.name,
      command.argument,
      command.line,
      rows.map(each => (each.text, each.line)),
    )
  })
}
