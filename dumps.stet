// Splits a whole dump, with its rows of data and its client's commands.

part of splitter

// A piece has no rows if it takes none, or if the script ends there and the driver is to send them.
pub type Piece = statement(Statement, Rows?) | command(ClientCommand, Rows?)

// Returns the script's pieces in order. Its statements are read as `split` reads them.
// The whole script is read first, so a caller never loads half of a dump that was cut short.
pub fn split_dump(script: Str, dialect: Dialect) -> List<Piece> fails ScriptError {
  claim never panics
  claim terminates

  // There's a piece wherever code or a command starts, so none is lost. A script is refused if and
  // only if reading it comes upon an error, and that error is the first.
  spec whole = piece_starts_from(script, dialect, 0, first_state(dialect))
  claim if whole returns starts { succeeds and are_pieces_at(script, dialect, starts, result) }
  claim if whole fails error { fails error }

  // Rows are the script's own bytes, and no part of them is in any statement or command.
  claim if succeeds {
    every piece in result { has_own_rows(script, piece) }
  }

  claim if succeeds {
    every i in 1..result.size { reach_of(script, result[i - 1]) <= offset_of(result[i]) }
  }

  var lexer = first_lexer(script, dialect)
  rules = Frozen.of(dialect.rules)
  var found = List<Piece>()
  var at = 0, counter = LineCounter()
  spec var done: [Start] = []
  while at < script.size {
    spec rest = piece_starts_from(script, dialect, at, state_of(lexer))

    invariant lexer == lexer_for(script, dialect, state_of(lexer))
    invariant if whole returns starts { rest returns later and starts == done + later }
    invariant if whole fails error { rest fails error }
    invariant are_pieces_at(script, dialect, done, found)
    invariant counter.offset <= at <= script.size and script.bytes.is_boundary(at)
    invariant counter.is_right_for(script) and found.size <= at
    invariant every piece in found {
      has_own_rows(script, piece) and reach_of(script, piece) <= at
    }

    invariant every i in 1..found.size { reach_of(script, found[i - 1]) <= offset_of(found[i]) }

    Head { offset, first } = next_start(edit lexer, dialect, at) else break
    line = counter.move_to(script, offset)
    (piece, end) = if dialect.client is some(client) and lexer.starts_client_command(first) {
      client_command_piece(lexer, dialect, client, first, line)
    } else {
      statement_piece(lexer, dialect, rules, offset, first, line)
    }

    spec done = done + [Start { offset, code_start: first.start, state: state_of(lexer) }]
    found.push(piece)
    at = end
  }

  found
}

// This and the next also return where the script goes on.
fn statement_piece(
  lexer: Lexer,
  dialect: Dialect,
  rules: Frozen<List<Rule>>,
  offset: Size,
  first: Token,
  line: Int,
) -> (Piece, Size) fails ScriptError {
  proved require can_start_piece(lexer, offset, first, line)
    and not lexer.is_client_command_start(first)
  proved require rules.value == lexer.rules
  claim never panics
  claim terminates
  spec whole = after_piece(lexer, dialect, offset, first.start)
  claim if whole fails error { fails error }
  claim if whole returns end { succeeds and result.1 == end }
  claim if succeeds { is_piece_at(lexer, dialect, offset, first.start, result.0) }
  claim if succeeds { lies_between(lexer.script, offset, result.1, result.0) }

  Passed { statement, end, takes_rows } = pass_statement(lexer, dialect, rules, offset, first, line)
  if not takes_rows { return (:statement(statement, none), end) }
  (data_rows, next) = read_rows(lexer.script, dialect.end_line, offset, line, end)
  (:statement(statement, data_rows), next)
}

fn client_command_piece(
  lexer: Lexer,
  dialect: Dialect,
  client: Client,
  first: Token,
  line: Int,
) -> (Piece, Size) fails ScriptError {
  proved require can_start_piece(lexer, first.start, first, line)
    and lexer.is_client_command_start(first)
  proved require lexer.client == client
  claim never panics
  claim terminates
  spec whole = after_piece(lexer, dialect, first.start, first.start)
  claim if whole fails error { fails error }
  claim if whole returns end { succeeds and result.1 == end }
  claim if succeeds {
    is_piece_at(lexer, dialect, first.start, first.start, result.0)
  }

  claim if succeeds { lies_between(lexer.script, first.start, result.1, result.0) }

  parts = read_client_line(lexer.script, client, dialect.end_line, first.start)
  command = ClientCommand { name: parts.name, argument: parts.argument, line, offset: first.start }
  if not client_command_takes_rows(lexer, dialect.blocks, client.row_commands, parts) {
    return (:command(command, none), parts.end)
  }

  (data_rows, next) = read_rows(lexer.script, dialect.end_line, first.start, line, parts.end)
  (:command(command, data_rows), next)
}

// The starts of the pieces from `at` on.
spec fn piece_starts_from(script: Str, dialect: Dialect, at: Int, state: LexerState) -> [Start]
    fails ScriptError {
  require script.size <= Size.max_items()
  decreases max(script.size - at, 0)

  start = start_from(script, dialect, at, state, none)
  if start.code_start == script.size { return [] }
  next =
    after_piece(lexer_for(script, dialect, start.state), dialect, start.offset, start.code_start)
  [start] + piece_starts_from(script, dialect, next, start.state)
}

// Where the script goes on, after the piece that starts at the offset and any rows that it takes.
spec fn after_piece(lexer: Lexer, dialect: Dialect, offset: Int, code_start: Int) -> Int
    fails ScriptError {
  require 0 <= offset <= code_start < lexer.script.size
  claim if succeeds { code_start < result <= lexer.script.size }

  script = lexer.script
  first = lexer.token_ignoring_client(code_start)
  if lexer.client is some(client) and lexer.is_client_command_start(first) {
    parts = read_client_line(script, client, dialect.end_line, code_start)
    has_rows = client_command_takes_rows(lexer, dialect.blocks, client.row_commands, parts)
    if has_rows { after_rows(script, dialect.end_line, offset, parts.end) } else { parts.end }
  } else {
    stop = stop_of(lexer, dialect.blocks, code_start, [])
    end = after_stop(lexer, stop)
    has_rows = statement_takes_rows(lexer, dialect.row_statements, first, stop)
    if has_rows { after_rows(script, dialect.end_line, offset, end) } else { end }
  }
}

spec fn are_pieces_at(script: Str, dialect: Dialect, starts: [Start], found: [Piece]) -> Bool {
  found.size == starts.size and every i, piece in found {
    is_piece_at(
      lexer_for(script, dialect, starts[i].state),
      dialect,
      starts[i].offset,
      starts[i].code_start,
      piece,
    )
  }
}

// Whether the piece is a command just if its code starts with the client's mark, is all of what
// starts there, and has the rows that it takes.
spec fn is_piece_at(
  lexer: Lexer,
  dialect: Dialect,
  offset: Int,
  code_start: Int,
  piece: Piece,
) -> Bool {
  script = lexer.script
  0 <= offset <= code_start < script.size
    and lexer.token_ignoring_client(code_start) returns first
    and match piece {
      :statement(statement, data_rows) => statement.offset == offset
        and holds_no_client_command(lexer, code_start, statement)
        and is_from(script, statement)
        and is_made_of_tokens(lexer, code_start, statement)
        and ends_at_stop(lexer, dialect.blocks, code_start, statement)
        and stop_of(lexer, dialect.blocks, code_start, []) returns stop
        and statement_takes_rows(lexer, dialect.row_statements, first, stop) returns has_rows
        and if has_rows {
          are_rows_after(script, dialect.end_line, after_stop(lexer, stop), data_rows)
        } else {
          data_rows is none
        }
      :command(command, data_rows) => lexer.is_client_command_start(first)
        and lexer.client is some(client)
        and command.offset == offset == code_start
        and command.line == line_at(script, offset)
        and is_client_command_at(script, client, offset, command.name, command.argument)
        and read_client_line(script, client, dialect.end_line, offset) returns parts
        and if client_command_takes_rows(lexer, dialect.blocks, client.row_commands, parts) {
          are_rows_after(script, dialect.end_line, parts.end, data_rows)
        } else {
          data_rows is none
        }
    }
}

spec fn can_start_piece(lexer: Lexer, offset: Size, first: Token, line: Int) -> Bool {
  offset <= first.start < lexer.script.size
    and lexer.script.bytes.is_boundary(offset)
    and lexer.script.bytes.is_boundary(first.start)
    and lexer.token_ignoring_client(first.start) returns token
    and token == first
    and first.kind is not :space | :comment | :terminator
    and line == line_at(lexer.script, offset)
}

spec fn lies_between(script: [u8], start: Int, end: Int, piece: Piece) -> Bool {
  offset_of(piece) == start
    and has_own_rows(script, piece)
    and start < end <= script.size
    and reach_of(script, piece) <= end
    and script.is_boundary(end)
}

// Whether any rows are an exact part of the script, which comes after the piece's own text.
spec fn has_own_rows(script: [u8], piece: Piece) -> Bool {
  found = rows_of(piece) else return true
  text_end_of(script, piece) <= found.offset
    and end_of_rows(found) <= script.size
    and found.text.bytes == script[found.offset..end_of_rows(found)]
}

spec fn rows_of(piece: Piece) -> Rows? {
  match piece {
    :statement(_, found) | :command(_, found) => found
  }
}

spec fn offset_of(piece: Piece) -> Int {
  match piece {
    :statement(statement, _) => statement.offset
    :command(command, _) => command.offset
  }
}

// A command has the whole of the line that its mark is on.
spec fn text_end_of(script: [u8], piece: Piece) -> Int {
  match piece {
    :statement(statement, _) => end_of(statement)
    :command(command, _) => line_end(script, min(command.offset, script.size))
  }
}

spec fn reach_of(script: [u8], piece: Piece) -> Int {
  if rows_of(piece) is some(found) { end_of_rows(found) } else { text_end_of(script, piece) }
}
