// Splits a whole dump, with its rows of data and its client's commands.

part of splitter

// A piece has no rows if it takes none, or if the script ends there and the driver is to send them.
pub type Piece = statement(Statement, Rows?) | command(ClientCommand, Rows?)

// Returns the script's pieces in order. Its statements are read as `split` reads them.
// The whole script is read first, so a caller never loads half of a dump that was cut short.
pub fn split_dump(script: Str, dialect: Dialect) -> List<Piece> fails ScriptError {
  var lexer = first_lexer(script, dialect)
  rules = Frozen.of(dialect.rules)
  var found = List<Piece>()
  var at = 0, line = 1, counted_to = 0
  while at < script.size {
    first = next_start(edit lexer, dialect, at) else break
    line += count_line_breaks(script.bytes[counted_to..first.start])
    counted_to = first.start
    (piece, end) = if dialect.client is some(client) and lexer.starts_command(first) {
      command_piece(lexer, dialect, client, first.start, line)
    } else {
      statement_piece(lexer, dialect, rules, first, line)
    }

    found.push(piece)
    at = end
  }

  found
}

// This and the next also return where the script goes on.
fn statement_piece(
  lexer: Lexer,
  dialect: Dialect,
  rules: Frozen<List<Rule>>,
  first: Token,
  line: Int,
) -> (Piece, Size) fails ScriptError {
  (statement, stop) = read_statement(lexer, rules, dialect.blocks, first.start, line)
  end = if stop < lexer.script.size { lexer.token_at(stop).end } else { stop }
  if not takes_rows(lexer, dialect.row_statements, first, stop) {
    return (:statement(statement, none), end)
  }

  (data_rows, next) = read_rows(lexer.script, dialect.end_line, first.start, line, end)
  (:statement(statement, data_rows), next)
}

fn command_piece(
  lexer: Lexer,
  dialect: Dialect,
  client: Client,
  offset: Size,
  line: Int,
) -> (Piece, Size) fails ScriptError {
  (command, end) = read_client_command(lexer.script, client, dialect.end_line, offset, line)
  if not command_takes_rows(lexer, dialect.blocks, client.row_commands, command) {
    return (:command(command, none), end)
  }

  (data_rows, next) = read_rows(lexer.script, dialect.end_line, offset, line, end)
  (:command(command, data_rows), next)
}
