// The terms in which `split`'s claims say what it returns. None of this is built.

part of splitter

// Whether the statement is an exact part of the script, and has the line that it starts on.
spec fn is_from(script: [u8], statement: Statement) -> Bool {
  statement.offset < end_of(statement) <= script.size
    and statement.text.bytes == script[statement.offset..end_of(statement)]
    and statement.line == line_at(script, statement.offset)
}

// The starts of the statements from `at` on.
spec fn starts_from(script: Str, dialect: Dialect, at: Int, state: LexerState) -> [Start]
    fails ScriptError {
  require script.size <= Size.max_items()
  decreases max(script.size - at, 0)

  start = start_from(script, dialect, at, state, none)
  if start.code_start == script.size { return [] }
  lexer = lexer_for(script, dialect, start.state)
  first = lexer.token_ignoring_client(start.code_start)
  if lexer.is_client_command_start(first) {
    fail error_at(script, start.offset, :misplaced_command)
  }

  stop = stop_of(lexer, dialect.blocks, start.code_start, [])
  next = after_stop(lexer, stop)
  if statement_takes_rows(lexer, dialect.row_statements, first, stop)
      and padding_end(script, next, spaces) < script.size {
    fail error_at(script, start.offset, :rows_follow)
  }

  [start] + starts_from(script, dialect, next, start.state)
}

// Whether the statement either takes no rows, or has only padding after its terminator.
spec fn has_no_rows(script: Str, dialect: Dialect, start: Start) -> Bool {
  lexer = lexer_for(script, dialect, start.state)
  0 <= start.code_start < script.size
    and lexer.token_in_statement(start.code_start) returns first
    and stop_of(lexer, dialect.blocks, start.code_start, []) returns stop
    and (statement_takes_rows(lexer, dialect.row_statements, first, stop) returns false
      or padding_end(script, after_stop(lexer, stop), spaces) == script.size)
}

// Just after the terminator that a statement stops at, if it has one.
spec fn after_stop(lexer: Lexer, stop: Int) -> Int {
  min(stop + lexer.terminator.size, lexer.script.size)
}

// Whether there's one statement for each start, and it's all of the code from there to its stop.
spec fn are_read_from(script: Str, dialect: Dialect, starts: [Start], found: [Statement]) -> Bool {
  found.size == starts.size and every i, statement in found {
    lexer = lexer_for(script, dialect, starts[i].state)
    statement.offset == starts[i].offset
      and is_made_of_tokens(lexer, starts[i].code_start, statement)
      and holds_no_client_command(lexer, starts[i].code_start, statement)
      and ends_at_stop(lexer, dialect.blocks, starts[i].code_start, statement)
  }
}
