// What it means that `split` loses no code, and the proof of it. None of this is built.

part of splitter

// Whether the script from `at` on is these statements, each a run of whole tokens, with nothing
// else but spaces, comments, terminators and byte order marks. A statement starts with code or a
// hint, and no hint that's in front of code is left out.
spec fn keeps_all_code(lexer: Lexer, hint_openers: [Mark], at: Int, found: [Statement]) -> Bool {
  claim if result and found.first() is some(next) { at <= next.offset }
  decreases max(lexer.script.size - at, 0)

  if at < 0 or at >= lexer.script.size { return at == lexer.script.size and found.is_empty() }
  if is_order_mark(lexer.script, at) {
    return keeps_all_code(Lexer { ..lexer, origin: at + 3 }, hint_openers, at + 3, found)
  }

  code_start = after_blanks(lexer, at)
  is_at_hint = lexer.token_between_statements(at) returns comment
    and opens_as_hint(lexer.script, hint_openers, comment)
  starts_here = (code_start == at or is_at_hint) and can_start_code(lexer, code_start)
  if starts_here {
    return found.first() is some(next)
      and next.offset == at
      and code_start < end_of(next)
      and lexer.reaches(code_start, end_of(next))
      and any stop in end_of(next)..=lexer.script.size {
        lexer.is_blank_between(end_of(next), stop)
          and lexer.can_stop_at(stop)
          and keeps_all_code(lexer, hint_openers, after_stop(lexer, stop), found[1..])
      }
  }

  lexer.token_between_statements(at) returns token
    and token.is_gap()
    and keeps_all_code(lexer, hint_openers, token.end, found)
}

// Where the spaces and the server's comments from `at` on end. A byte order mark ends them too.
spec fn after_blanks(lexer: Lexer, at: Int) -> Int {
  claim at <= result
  decreases max(lexer.script.size - at, 0)

  if 0 <= at < lexer.script.size
      and not is_order_mark(lexer.script, at)
      and lexer.token_between_statements(at) returns token
      and token.kind is :space | :comment {
    after_blanks(lexer, token.end)
  } else {
    at
  }
}

// Whether there's code here, and not a byte order mark or a client's comment.
spec fn can_start_code(lexer: Lexer, at: Int) -> Bool {
  lexer.has_code_at(at)
    and not is_order_mark(lexer.script, at)
    and lexer.token_between_statements(at) returns token
    and not token.is_gap()
}

proof fn starts_keep_all_code(
  script: Str,
  dialect: Dialect,
  at: Int,
  state: LexerState,
  found: [Statement],
) {
  require dialect.terminator_commands.is_empty(), 0 <= at <= script.size <= Size.max_items()
  require starts_from(script, dialect, at, state) returns starts
    and are_read_from(script, dialect, starts, found)
  claim keeps_all_code(lexer_for(script, dialect, state), dialect.hint_openers, at, found)
  decreases script.size - at

  if at == script.size { return }
  lexer = lexer_for(script, dialect, state)
  if is_order_mark(script, at) {
    starts_keep_all_code(script, dialect, at + 3, LexerState { ..state, origin: at + 3 }, found)
    return
  }

  if lexer.token_between_statements(at) returns token and token.is_gap() {
    is_hint = opens_as_hint(script, dialect.hint_openers, token)
    if is_hint { hint_needs_code(script, dialect, token.end, state, at, none) }

    if not (is_hint and can_start_code(lexer, after_blanks(lexer, at))) {
      starts_keep_all_code(script, dialect, token.end, state, found)
      return
    }
  }

  if stop_of(lexer, dialect.blocks, after_blanks(lexer, at), []) returns stop {
    starts_keep_all_code(script, dialect, after_stop(lexer, stop), state, found[1..])
  }
}

// A hint starts a statement if code comes after the blanks. If not, it makes no difference.
proof fn hint_needs_code(
  script: Str,
  dialect: Dialect,
  at: Int,
  state: LexerState,
  hint: Size,
  other: Size?,
) {
  require dialect.terminator_commands.is_empty(), 0 <= at <= script.size <= Size.max_items()
  claim if start_from(script, dialect, at, state, hint) returns start {
    lexer = lexer_for(script, dialect, state)
    code_start = after_blanks(lexer, at)
    if can_start_code(lexer, code_start) {
      start.code_start == code_start
        and start.state == state
        and lexer.token_in_statement(code_start) returns first
        and (start.offset == hint or lexer.is_client_command_start(first))
    } else {
      start_from(script, dialect, at, state, other) returns same and same == start
    }
  }

  decreases script.size - at

  if at < script.size
      and not is_order_mark(script, at)
      and lexer_for(script, dialect, state).token_between_statements(at) returns token
      and token.kind is :space | :comment {
    hint_needs_code(
      script,
      dialect,
      token.end,
      state,
      hint,
      first_hint(script, dialect, other, token),
    )
  }
}
