// Splits database scripts into statements and finds their named placeholders, guided by a table of
// rules for the dialect.

pub module

must only panic explicitly

part agreement, dumps

import ./blocks { stop_of }
import ./client_commands { is_client_command_at, read_client_line }
import ./dialect { Client, Dialect, Mark, Rule }
import ./problems { count_line_breaks, error_at, line_at }
import ./rows {
  after_rows, are_rows_after, client_command_takes_rows, end_of_rows, read_rows,
  statement_takes_rows,
}
import ./starts {
  Head, LexerState, Start, first_hint, first_lexer, first_state, lexer_for, next_start,
  opens_as_hint, start_from, state_of,
}
import ./statements {
  end_of, ends_at_stop, holds_no_client_command, is_made_of_tokens, is_read_one_way, read_statement,
}
import ./tokens { Lexer, Token }
import ./words { is_order_mark, line_end, padding_end, skip_padding, spaces }

pub type Statement = statements.Statement
pub type Placeholder = statements.Placeholder
pub type ClientCommand = client_commands.ClientCommand
pub type Rows = rows.Rows
pub type Rewritten = statements.Rewritten
pub type Binding = statements.Binding
pub type Argument<Value: Owned> = statements.Argument<Value>
pub type Bound<Value: Owned> = statements.Bound<Value>
pub type RewriteError = statements.RewriteError
pub type ScriptError = problems.ScriptError
pub type Problem = problems.Problem

// Returns the script's statements in order, leaving out empty ones. The last needs no terminator.
// The whole script is read first, so a caller never runs half of a script that's malformed.
pub fn split(script: Str, dialect: Dialect) -> List<Statement> fails ScriptError {
  claim never panics
  claim terminates
  claim if succeeds {
    every statement in result { is_from(script, statement) }
  }

  claim if succeeds {
    every i in 1..result.size { end_of(result[i - 1]) <= result[i].offset }
  }

  // A byte order mark between statements never becomes the start of one.
  claim if succeeds {
    every statement in result { not is_order_mark(script, statement.offset) }
  }

  // There's a statement wherever code starts, so none is lost. A script is refused if and only if
  // reading it comes upon something unclosed, a malformed terminator command, a client's command or
  // rows of data, and the error is the first.
  spec initial = first_state(dialect)
  spec whole = starts_from(script, dialect, 0, initial)
  claim if whole returns starts { succeeds and are_read_from(script, dialect, starts, result) }
  claim if whole fails error { fails error }

  // A script that has rows of data is never split.
  claim if succeeds {
    whole returns starts and every start in starts { has_no_rows(script, dialect, start) }
  }

  // If the terminator can't change, the tokens are known without any rule for blocks or statements.
  // Then all of them have to be readable, so no quote is unclosed, no code is lost or cut, and no
  // hint in front of code is dropped.
  claim if succeeds and dialect.terminator_commands.is_empty() {
    keeps_all_code(lexer_for(script, dialect, initial), dialect.hint_openers, 0, result)
  } by {
    starts_keep_all_code(script, dialect, 0, initial, result)
  }

  var lexer = first_lexer(script, dialect)
  rules = Frozen.of(dialect.rules)
  var found = List<Statement>()
  var at = 0, line = 1, counted_to = 0
  spec var done: [Start] = []
  while at < script.size {
    spec state = state_of(lexer)
    spec rest = starts_from(script, dialect, at, state)

    invariant lexer == lexer_for(script, dialect, state)
    invariant if whole returns starts { rest returns later and starts == done + later }
    invariant if whole fails error { rest fails error }
    invariant are_read_from(script, dialect, done, found)
    invariant every start in done { has_no_rows(script, dialect, start) }
    invariant every statement in found { not is_order_mark(script, statement.offset) }
    invariant script.bytes.is_boundary(at)
    invariant line == line_at(script, counted_to)
    invariant every statement in found { is_from(script, statement) and end_of(statement) <= at }

    Head { offset, first } = next_start(edit lexer, dialect, at) else break
    at = offset
    if lexer.starts_client_command(first) { fail error_at(script, at, :misplaced_command) }
    line += count_line_breaks(script.bytes[counted_to..at])
    counted_to = at
    (statement, stop) = read_statement(lexer, rules, dialect.blocks, at, first.start, line)
    spec done = done + [Start { offset, code_start: first.start, state: state_of(lexer) }]
    at = if stop < script.size { lexer.token_in_statement(stop).end } else { stop }
    if statement_takes_rows(lexer, dialect.row_statements, first, stop)
        and skip_padding(script, at, spaces) < script.size {
      fail error_at(script, statement.offset, :rows_follow)
    }

    found.push(statement)
  }

  found
}

// Whether the statement is an exact part of the script, and has the line that it starts on.
spec fn is_from(script: [u8], statement: Statement) -> Bool {
  statement.offset < end_of(statement) <= script.size
    and statement.text.bytes == script[statement.offset..end_of(statement)]
    and statement.line == line_at(script, statement.offset)
}

// The starts of the statements from `at` on.
spec fn starts_from(script: Str, dialect: Dialect, at: Int, state: LexerState) -> [Start]
    fails ScriptError {
  require script.size <= Size.max_items()
  decreases max(script.size - at, 0)

  start = start_from(script, dialect, at, state, none)
  if start.code_start == script.size { return [] }
  lexer = lexer_for(script, dialect, start.state)
  first = lexer.token_ignoring_client(start.code_start)
  if lexer.is_client_command_start(first) {
    fail error_at(script, start.offset, :misplaced_command)
  }

  stop = stop_of(lexer, dialect.blocks, start.code_start, [])
  next = after_stop(lexer, stop)
  if statement_takes_rows(lexer, dialect.row_statements, first, stop)
      and padding_end(script, next, spaces) < script.size {
    fail error_at(script, start.offset, :rows_follow)
  }

  [start] + starts_from(script, dialect, next, start.state)
}

// Whether the statement either takes no rows, or has only padding after its terminator.
spec fn has_no_rows(script: Str, dialect: Dialect, start: Start) -> Bool {
  lexer = lexer_for(script, dialect, start.state)
  0 <= start.code_start < script.size
    and lexer.token_in_statement(start.code_start) returns first
    and stop_of(lexer, dialect.blocks, start.code_start, []) returns stop
    and (statement_takes_rows(lexer, dialect.row_statements, first, stop) returns false
      or padding_end(script, after_stop(lexer, stop), spaces) == script.size)
}

// Just after the terminator that a statement stops at, if it has one.
spec fn after_stop(lexer: Lexer, stop: Int) -> Int {
  min(stop + lexer.terminator.size, lexer.script.size)
}

// Whether there's one statement for each start, and it's all of the code from there to its stop.
spec fn are_read_from(script: Str, dialect: Dialect, starts: [Start], found: [Statement]) -> Bool {
  found.size == starts.size and every i, statement in found {
    lexer = lexer_for(script, dialect, starts[i].state)
    statement.offset == starts[i].offset
      and is_made_of_tokens(lexer, starts[i].code_start, statement)
      and holds_no_client_command(lexer, starts[i].code_start, statement)
      and ends_at_stop(lexer, dialect.blocks, starts[i].code_start, statement)
  }
}

// Whether the script from `at` on is these statements, each a run of whole tokens, with nothing
// else but spaces, comments, terminators and byte order marks. A statement starts with code or a
// hint, and no hint that's in front of code is left out.
spec fn keeps_all_code(lexer: Lexer, hint_openers: [Mark], at: Int, found: [Statement]) -> Bool {
  claim if result and found.first() is some(next) { at <= next.offset }
  decreases max(lexer.script.size - at, 0)

  if at < 0 or at >= lexer.script.size { return at == lexer.script.size and found.is_empty() }
  if is_order_mark(lexer.script, at) {
    return keeps_all_code(Lexer { ..lexer, origin: at + 3 }, hint_openers, at + 3, found)
  }

  code_start = after_blanks(lexer, at)
  is_at_hint = lexer.token_between_statements(at) returns comment
    and opens_as_hint(lexer.script, hint_openers, comment)
  starts_here = (code_start == at or is_at_hint) and can_start_code(lexer, code_start)
  if starts_here {
    return found.first() is some(next)
      and next.offset == at
      and code_start < end_of(next)
      and lexer.reaches(code_start, end_of(next))
      and any stop in end_of(next)..=lexer.script.size {
        lexer.is_blank_between(end_of(next), stop)
          and lexer.can_stop_at(stop)
          and keeps_all_code(lexer, hint_openers, after_stop(lexer, stop), found[1..])
      }
  }

  lexer.token_between_statements(at) returns token
    and token.is_gap()
    and keeps_all_code(lexer, hint_openers, token.end, found)
}

// Where the spaces and the server's comments from `at` on end. A byte order mark ends them too.
spec fn after_blanks(lexer: Lexer, at: Int) -> Int {
  claim at <= result
  decreases max(lexer.script.size - at, 0)

  if 0 <= at < lexer.script.size
      and not is_order_mark(lexer.script, at)
      and lexer.token_between_statements(at) returns token
      and token.kind is :space | :comment {
    after_blanks(lexer, token.end)
  } else {
    at
  }
}

// Whether there's code here, and not a byte order mark or a client's comment.
spec fn can_start_code(lexer: Lexer, at: Int) -> Bool {
  lexer.has_code_at(at)
    and not is_order_mark(lexer.script, at)
    and lexer.token_between_statements(at) returns token
    and not token.is_gap()
}

proof fn starts_keep_all_code(
  script: Str,
  dialect: Dialect,
  at: Int,
  state: LexerState,
  found: [Statement],
) {
  require dialect.terminator_commands.is_empty(), 0 <= at <= script.size <= Size.max_items()
  require starts_from(script, dialect, at, state) returns starts
    and are_read_from(script, dialect, starts, found)
  claim keeps_all_code(lexer_for(script, dialect, state), dialect.hint_openers, at, found)
  decreases script.size - at

  if at == script.size { return }
  lexer = lexer_for(script, dialect, state)
  if is_order_mark(script, at) {
    starts_keep_all_code(script, dialect, at + 3, LexerState { ..state, origin: at + 3 }, found)
    return
  }

  if lexer.token_between_statements(at) returns token and token.is_gap() {
    is_hint = opens_as_hint(script, dialect.hint_openers, token)
    if is_hint { hint_needs_code(script, dialect, token.end, state, at, none) }

    if not (is_hint and can_start_code(lexer, after_blanks(lexer, at))) {
      starts_keep_all_code(script, dialect, token.end, state, found)
      return
    }
  }

  if stop_of(lexer, dialect.blocks, after_blanks(lexer, at), []) returns stop {
    starts_keep_all_code(script, dialect, after_stop(lexer, stop), state, found[1..])
  }
}

// A hint starts a statement if code comes after the blanks. If not, it makes no difference.
proof fn hint_needs_code(
  script: Str,
  dialect: Dialect,
  at: Int,
  state: LexerState,
  hint: Size,
  other: Size?,
) {
  require dialect.terminator_commands.is_empty(), 0 <= at <= script.size <= Size.max_items()
  claim if start_from(script, dialect, at, state, hint) returns start {
    lexer = lexer_for(script, dialect, state)
    code_start = after_blanks(lexer, at)
    if can_start_code(lexer, code_start) {
      start.code_start == code_start
        and start.state == state
        and lexer.token_in_statement(code_start) returns first
        and (start.offset == hint or lexer.is_client_command_start(first))
    } else {
      start_from(script, dialect, at, state, other) returns same and same == start
    }
  }

  decreases script.size - at

  if at < script.size
      and not is_order_mark(script, at)
      and lexer_for(script, dialect, state).token_between_statements(at) returns token
      and token.kind is :space | :comment {
    hint_needs_code(
      script,
      dialect,
      token.end,
      state,
      hint,
      first_hint(script, dialect, other, token),
    )
  }
}
