import ../dialect { Dialect }
import ../splitter

pub fn texts(script: Str, dialect: Dialect) -> List<Text> {
  splitter.split(script, dialect).map(statement => statement.text)
}

pub fn only_statement(script: Str, dialect: Dialect) -> splitter.Statement {
  [statement] = splitter.split(script, dialect) else panic("expected exactly one statement")
  statement
}

// A test that calls this runs once for each way to split.
pub fn statements(script: Str, dialect: Dialect) -> List<splitter.Statement> {
  if each(true, false) { return splitter.split(script, dialect) }
  splitter.split_dump(script, dialect).map(piece => {
    :statement(statement, none) = piece else panic("expected no rows and no commands")
    statement
  })
}

// Each statement's text, line and offset.
pub fn placed(script: Str, dialect: Dialect) -> List<(Text, Int, Int)> {
  statements(script, dialect).map(each => (each.text, each.line, each.offset))
}

// A piece as a test writes it, with its line. Rows have their text and their line.
pub type Seen = statement(Text, Int, (Text, Int)?) | command(Text, Text, Int, (Text, Int)?)

pub fn pieces(script: Str, dialect: Dialect) -> List<Seen> {
  splitter.split_dump(script, dialect).map(piece => match piece {
    :statement(statement, rows) =>
      :statement(statement.text, statement.line, rows.map(each => (each.text, each.line)))
    :command(command, rows) => :command(
      command.name,
      command.argument,
      command.line,
      rows.map(each => (each.text, each.line)),
    )
  })
}
