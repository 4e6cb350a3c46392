import ../dialect { Dialect }
import ../splitter

pub fn texts(script: Str, dialect: Dialect) -> List<Text> {
  splitter.split(script, dialect).map(statement => statement.text)
}
