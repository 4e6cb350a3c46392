import ../dialect { Dialect }
import ../splitter

pub fn texts(script: Str, dialect: Dialect) -> List<Text> {
  splitter.split(script, dialect).map(statement => statement.text)
}

pub fn only_statement(script: Str, dialect: Dialect) -> splitter.Statement {
  [statement] = splitter.split(script, dialect) else panic("expected exactly one statement")
  statement
}
