// Passes over what comes between a script's statements and its client's commands.

import ./dialect { Dialect, Mark }
import ./problems { ScriptError }
import ./terminator_commands { read_terminator_command }
import ./tokens { Lexer, Token }
import ./words { appears_in_any_case, byte_order_mark, has_order_mark_at, is_order_mark }

pub fn first_lexer(script: Str, dialect: Dialect) -> Lexer {
  claim result == lexer_for(script, dialect, first_state(dialect))

  Lexer {
    script,
    rules: dialect.rules,
    terminator: dialect.terminator,
    origin: 0,
    marker: dialect.marker,
    client: dialect.client,
  }
}

// Where a statement or a client's command starts, and its first token of code. That's at the offset
// too, unless a statement has a hint in front.
pub data Head { offset: Size, first: Token }

// Finds the next statement or client's command, and leaves the lexer with the terminator that's in
// force there. Returns none at the script's end.
pub fn next_start(edit lexer: Lexer, dialect: Dialect, from: Size) -> Head? fails ScriptError {
  spec script = old lexer.script
  require from <= lexer.script.size
  proved require lexer.script.bytes.is_boundary(from)
  proved require lexer == lexer_for(lexer.script, dialect, state_of(lexer))
  claim never panics
  claim terminates

  spec whole = start_from(script, dialect, from, state_of(old lexer), none)
  claim if whole fails error { fails error }
  claim if whole returns start {
    succeeds and lexer == lexer_for(script, dialect, start.state) and match result {
      some(head) => start.code_start < script.size
        and head.offset == start.offset
        and script.bytes.is_boundary(start.offset)
        and script.bytes.is_boundary(start.code_start)
        and lexer.token_ignoring_client(start.code_start) returns token
        and token == head.first
      none => start.code_start == script.size
    }
  }

  var at = from
  var hint: Size? = none
  while at < lexer.script.size {
    spec rest = start_from(script, dialect, at, state_of(lexer), hint)

    invariant lexer == lexer_for(script, dialect, state_of(lexer))
    invariant if whole returns start { rest returns later and later == start }
    invariant if whole fails error { rest fails error }
    invariant at <= script.size and script.bytes.is_boundary(at)
    invariant if hint is some(offset) { script.bytes.is_boundary(offset) }

    // Each of several joined files may start with a mark, and is read as a script's start is.
    if has_order_mark_at(lexer.script, at) {
      at += byte_order_mark.size
      lexer.origin = at
      hint = none
      continue
    }

    first = lexer.token_between_statements(at)
    if first.is_gap() {
      if not first.is_blank() { hint = none }
      if hint is none and is_hint(lexer.script, dialect.hint_openers, first) { hint = at }
      at = first.end
      continue
    }

    if lexer.starts_client_command(first) { return Head { offset: at, first } }
    change = read_terminator_command(lexer, dialect.terminator_commands, first)
      else return Head { offset: hint else at, first }
    lexer.terminator = change.terminator
    lexer.origin = change.end
    at = change.end
    hint = none
  }

  none
}

fn is_hint(script: [u8], openers: [Mark], token: Token) -> Bool {
  require token.start <= token.end <= script.size
  claim result == opens_as_hint(script, openers, token)

  token.kind is :comment
    and openers.any(open => script[token.start..token.end].starts_with_no_case_ascii(open))
}

pub spec fn opens_as_hint(script: [u8], openers: [Mark], token: Token) -> Bool {
  token.kind is :comment and any open in openers {
    appears_in_any_case(script, open, token.start) and token.start + open.size <= token.end
  }
}

// The fields of a lexer that change as a script is read. A terminator command sets both, and a byte
// order mark moves the origin.
pub spec data LexerState { terminator: Mark, origin: Size }

// Where a statement or a client's command starts, where its code does, and the lexer's state there.
pub spec data Start { offset: Int, code_start: Int, state: LexerState }

// The first start from `at` on, or the script's end. Only byte order marks, spaces, comments,
// terminators and the commands that change them are passed over. `hint` is where the first hint is
// that only spaces and the server's comments have followed.
pub spec fn start_from(
  script: Str,
  dialect: Dialect,
  at: Int,
  state: LexerState,
  hint: Size?,
) -> Start fails ScriptError {
  require script.size <= Size.max_items()
  claim if succeeds {
    min(at, script.size) <= result.code_start and 0 <= result.code_start <= script.size
  }

  claim if succeeds and (hint else at) <= at {
    min(hint else at, script.size) <= result.offset and 0 <= result.offset <= result.code_start
  }

  claim if succeeds and result.code_start < script.size {
    lexer = lexer_for(script, dialect, result.state)
    (result.offset == hint or not is_order_mark(script, result.offset))
      and lexer.token_ignoring_client(result.code_start) returns first
      and first.kind is not :space | :comment | :terminator
      and (result.offset == result.code_start or not lexer.is_client_command_start(first))
  }

  // Without hints, a statement starts with its code.
  claim if succeeds and hint is none and dialect.hint_openers.is_empty() {
    result.offset == result.code_start
  }

  decreases max(script.size - at, 0)

  if at < 0 or at >= script.size {
    return Start { offset: script.size, code_start: script.size, state }
  }

  if is_order_mark(script, at) {
    return start_from(script, dialect, at + 3, LexerState { ..state, origin: at + 3 }, none)
  }

  lexer = lexer_for(script, dialect, state)
  token = lexer.token_between_statements(at)
  if token.kind is :space | :comment {
    start_from(script, dialect, token.end, state, first_hint(script, dialect, hint, token))
  } else if token.kind is :client_comment | :terminator {
    start_from(script, dialect, token.end, state, none)
  } else if lexer.is_client_command_start(token) {
    Start { offset: at, code_start: at, state }
  } else if read_terminator_command(lexer, dialect.terminator_commands, token) is some(change) {
    changed = LexerState { terminator: change.terminator, origin: change.end }
    start_from(script, dialect, change.end, changed, none)
  } else {
    Start { offset: hint else at, code_start: at, state }
  }
}

pub spec fn first_hint(script: Str, dialect: Dialect, earlier: Size?, token: Token) -> Size? {
  if earlier is none and opens_as_hint(script, dialect.hint_openers, token) {
    token.start
  } else {
    earlier
  }
}

pub spec fn first_state(dialect: Dialect) -> LexerState {
  LexerState { terminator: dialect.terminator, origin: 0 }
}

pub spec fn state_of(lexer: Lexer) -> LexerState {
  LexerState { terminator: lexer.terminator, origin: lexer.origin }
}

pub spec fn lexer_for(script: Str, dialect: Dialect, state: LexerState) -> Lexer {
  require script.size <= Size.max_items()

  Lexer {
    script,
    rules: dialect.rules,
    terminator: state.terminator,
    origin: state.origin,
    marker: dialect.marker,
    client: dialect.client,
  }
}
