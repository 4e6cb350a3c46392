// Splits database scripts into statements and finds their named placeholders, guided by a table of
// rules for the dialect.

pub module

must only panic explicitly

import ./blocks { stop_of }
import ./commands { Change, read_command }
import ./dialect { Dialect }
import ./problems { count_line_breaks, error_at, line_at }
import ./rows { takes_rows }
import ./statements { end_of, ends_at_stop, is_made_of_tokens, read_statement }
import ./tokens { Lexer, one_more_token, runs_join }
import ./words { byte_order_mark, spaces }

pub type Statement = statements.Statement
pub type Placeholder = statements.Placeholder
pub type Rewritten = statements.Rewritten
pub type Binding = statements.Binding
pub type Argument<Value: Owned> = statements.Argument<Value>
pub type Bound<Value: Owned> = statements.Bound<Value>
pub type RewriteError = statements.RewriteError
pub type ScriptError = problems.ScriptError
pub type Problem = problems.Problem

// Returns the script's statements in order, leaving out empty ones. The last needs no terminator.
// The whole script is read first, so a caller never runs half of a script that's malformed.
pub fn split(script: Str, dialect: Dialect) -> List<Statement> fails ScriptError {
  claim never panics
  claim terminates
  claim if succeeds {
    every statement in result { is_from(script, statement) }
  }

  claim if succeeds {
    every i in 1..result.size { end_of(result[i - 1]) <= result[i].offset }
  }

  // A byte order mark between statements never becomes the start of one.
  claim if succeeds {
    every statement in result { not has_mark_at(script, statement.offset) }
  }

  // There's a statement wherever code starts, so none is lost. A script is refused if and only if
  // reading it comes upon something unclosed, a malformed command or rows of data, and the error is
  // the first.
  spec opening = Change { terminator: dialect.terminator, end: after_mark(script) }
  spec whole = starts_from(script, dialect, opening.end, opening)
  claim if whole returns starts { succeeds and are_read_from(script, dialect, starts, result) }
  claim if whole fails error { fails error }

  // A script that has rows of data is never split.
  claim if succeeds {
    whole returns starts and every start in starts { has_no_rows(script, dialect, start) }
  }

  // If the terminator can't change, the tokens are known without any rule for blocks or statements.
  // Then all of them have to be readable, so no quote is unclosed, and no code is lost or cut.
  spec is_fixed = dialect.terminator_commands.is_empty()
  spec first_lexer = lexer_for(script, dialect, opening)
  claim if succeeds and is_fixed { keeps_all_code(first_lexer, script.size, result) }

  var at = if script.bytes.starts_with(byte_order_mark) { byte_order_mark.size } else { 0 }
  var lexer = Lexer {
    script,
    rules: dialect.rules,
    terminator: dialect.terminator,
    origin: at,
    marker: dialect.marker,
  }

  rules = Frozen.of(dialect.rules)
  var found = List<Statement>()
  var line = 1, counted_to = 0
  spec var done: [Start] = []
  while at < script.size {
    spec latest = Change { terminator: lexer.terminator, end: lexer.origin }
    spec rest = starts_from(script, dialect, at, latest)

    invariant lexer == lexer_for(script, dialect, latest)
    invariant if whole returns starts { rest returns later and starts == done + later }
    invariant if whole fails error { rest fails error }
    invariant are_read_from(script, dialect, done, found)
    invariant every start in done { has_no_rows(script, dialect, start) }
    invariant if is_fixed {
      lexer == first_lexer and keeps_all_code(first_lexer, at, found)
    }

    invariant script.bytes.is_boundary(at)
    invariant line == line_at(script, counted_to)
    invariant every statement in found { is_from(script, statement) and end_of(statement) <= at }

    first = lexer.token_at(at)
    if first.is_blank() or first.kind is :terminator {
      proof if is_fixed { one_more_token(lexer, after_mark(script), first) }
      at = first.end
      continue
    }

    if read_command(lexer, dialect.terminator_commands, first) is some(change) {
      lexer.terminator = change.terminator
      lexer.origin = change.end
      at = change.end
      continue
    }

    line += count_line_breaks(script.bytes[counted_to..at])
    counted_to = at
    (statement, stop) = read_statement(lexer, rules, dialect.blocks, at, line)
    spec done = done + [Start { offset: at, latest }]
    proof if is_fixed { keeps_one_more(lexer, found, statement, stop) }
    at = if stop < script.size { lexer.token_at(stop).end } else { stop }
    if takes_rows(lexer, dialect.row_statements, first, stop)
        and script.bytes.skip(at, spaces) < script.size {
      fail error_at(script, statement.offset, :rows_follow)
    }

    found.push(statement)
  }

  found
}

// Whether the statement is an exact piece of the script, and has the line that the piece starts on.
spec fn is_from(script: [u8], statement: Statement) -> Bool {
  statement.offset < end_of(statement) <= script.size
    and statement.text.bytes == script[statement.offset..end_of(statement)]
    and statement.line == line_at(script, statement.offset)
}

// Where a statement starts, and the change that set the terminator that's in force there.
spec data Start { offset: Int, latest: Change }

// The starts of the statements from `at` on. Only spaces, comments, terminators and the commands
// that change them are passed over.
spec fn starts_from(script: Str, dialect: Dialect, at: Int, latest: Change) -> [Start]
    fails ScriptError {
  decreases max(script.size - at, 0)

  if at < 0 or at >= script.size { return [] }
  lexer = lexer_for(script, dialect, latest)
  token = lexer.token_at(at)
  if token.kind is :space | :comment | :terminator {
    starts_from(script, dialect, token.end, latest)
  } else if read_command(lexer, dialect.terminator_commands, token) is some(change) {
    starts_from(script, dialect, change.end, change)
  } else {
    stop = stop_of(lexer, dialect.blocks, at, [])
    next = after_stop(lexer, stop)
    if takes_rows(lexer, dialect.row_statements, token, stop) and not is_blank_from(script, next) {
      fail error_at(script, at, :rows_follow)
    }

    [Start { offset: at, latest }] + starts_from(script, dialect, next, latest)
  }
}

// Whether the statement either takes no rows, or has only spaces after its terminator.
spec fn has_no_rows(script: Str, dialect: Dialect, start: Start) -> Bool {
  lexer = lexer_for(script, dialect, start.latest)
  0 <= start.offset < script.size
    and lexer.token_at(start.offset) returns first
    and stop_of(lexer, dialect.blocks, start.offset, []) returns stop
    and (takes_rows(lexer, dialect.row_statements, first, stop) returns false
      or is_blank_from(script, after_stop(lexer, stop)))
}

// Just after the terminator that a statement stops at, if it has one.
spec fn after_stop(lexer: Lexer, stop: Int) -> Int {
  min(stop + lexer.terminator.size, lexer.script.size)
}

spec fn is_blank_from(script: [u8], from: Int) -> Bool {
  every at in max(from, 0)..script.size { script[at] is ' ' | 9..=13 }
}

// Whether there's one statement for each start, and it's all of the code from there to its stop.
spec fn are_read_from(script: Str, dialect: Dialect, starts: [Start], found: [Statement]) -> Bool {
  found.size == starts.size and every i, statement in found {
    lexer = lexer_for(script, dialect, starts[i].latest)
    statement.offset == starts[i].offset
      and is_made_of_tokens(lexer, statement)
      and ends_at_stop(lexer, dialect.blocks, statement)
  }
}

// Whether the script is a run of tokens as far as `end`, each statement starts and ends between two
// of them, and each that's code is in a statement.
spec fn keeps_all_code(lexer: Lexer, end: Int, found: [Statement]) -> Bool {
  start = after_mark(lexer.script)
  lexer.reaches(start, end)
    and (every each in found {
      lexer.reaches(start, each.offset) and lexer.reaches(start, end_of(each))
    })
    and every token in lexer.tokens(start, end) {
      token.kind is :space | :comment | :terminator
        or any each in found { each.offset <= token.start and token.end <= end_of(each) }
    }
}

spec fn lexer_for(script: Str, dialect: Dialect, latest: Change) -> Lexer {
  Lexer {
    script,
    rules: dialect.rules,
    terminator: latest.terminator,
    origin: latest.end,
    marker: dialect.marker,
  }
}

spec fn has_mark_at(script: [u8], at: Int) -> Bool { appears_at(script, [0xef, 0xbb, 0xbf], at) }

spec fn after_mark(script: [u8]) -> Int {
  if has_mark_at(script, 0) { 3 } else { 0 }
}

proof fn keeps_one_more(lexer: Lexer, found: [Statement], next: Statement, stop: Int) {
  require keeps_all_code(lexer, next.offset, found), lexer.reaches(next.offset, end_of(next))
  require lexer.is_blank_between(end_of(next), stop), lexer.can_stop_at(stop)
  claim keeps_all_code(lexer, after_stop(lexer, stop), found + [next])

  runs_join(lexer, after_mark(lexer.script), next.offset, end_of(next))
  prove keeps_all_code(lexer, end_of(next), found + [next])
  blanks_are_no_code(lexer, found + [next], end_of(next), stop)
}

proof fn blanks_are_no_code(lexer: Lexer, found: [Statement], from: Int, stop: Int) {
  require keeps_all_code(lexer, from, found)
  require lexer.is_blank_between(from, stop), lexer.can_stop_at(stop)
  claim keeps_all_code(lexer, after_stop(lexer, stop), found)
  decreases max(stop - from, 0)

  if from < lexer.script.size and lexer.token_at(from) returns token {
    one_more_token(lexer, after_mark(lexer.script), token)
    if from != stop { blanks_are_no_code(lexer, found, token.end, stop) }
  }
}
