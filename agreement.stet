// The proof that both ways to split give the same statements. None of this is built.

part of splitter

pub proof fn both_ways_agree(script: Str, dialect: Dialect) {
  require script.size <= Size.max_items()
  claim if split(script, dialect) returns found {
    split_dump(script, dialect) returns pieces
      and pieces.size == found.size
      and every i, piece in pieces { piece is :statement(same, none) and same == found[i] }
  }

  if split(script, dialect) returns found
      and starts_from(script, dialect, 0, first_state(dialect)) returns starts {
    starts_agree(script, dialect, 0, first_state(dialect))
    if split_dump(script, dialect) returns pieces {
      prove every i in 0..found.size {
        pieces[i] is :statement(same, none) and same == found[i]
      } by {
        piece_agrees(script, dialect, starts[i], found[i], pieces[i])
      }
    }
  }
}

proof fn starts_agree(script: Str, dialect: Dialect, at: Int, state: LexerState) {
  require script.size <= Size.max_items()
  claim if starts_from(script, dialect, at, state) returns starts {
    piece_starts_from(script, dialect, at, state) returns same and same == starts
  }

  decreases max(script.size - at, 0)

  if start_from(script, dialect, at, state, none) returns start and start.code_start < script.size {
    lexer = lexer_for(script, dialect, start.state)
    if stop_of(lexer, dialect.blocks, start.code_start, []) returns stop {
      starts_agree(script, dialect, after_stop(lexer, stop), start.state)
    }
  }
}

proof fn piece_agrees(
  script: Str,
  dialect: Dialect,
  start: Start,
  statement: Statement,
  piece: Piece,
) {
  require script.size <= Size.max_items()

  spec lexer = lexer_for(script, dialect, start.state)

  require statement.offset == start.offset and is_from(script, statement)
  require is_made_of_tokens(lexer, start.code_start, statement)
  require ends_at_stop(lexer, dialect.blocks, start.code_start, statement)
  require holds_no_client_command(lexer, start.code_start, statement)
    and has_no_rows(script, dialect, start)
  require is_piece_at(lexer, dialect, start.offset, start.code_start, piece)

  claim piece is :statement(same, none) and same == statement

  if piece is :statement(other, _) {
    is_read_one_way(lexer, dialect.blocks, start.code_start, statement, other)
  }
}
