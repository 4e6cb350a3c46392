// Splits database scripts into statements and finds their named placeholders, guided by a table of
// rules for the dialect.
//
// `split` is here, and `split_dump` is in dumps.stet. The other parts only serve the proofs.

pub module

must only panic explicitly

part agreement, coverage, dumps, split_spec

import ./blocks { stop_of }
import ./client_commands { is_client_command_at, read_client_line }
import ./dialect { Client, Dialect, Mark, Rule }
import ./lines { LineCounter, line_at }
import ./problems { error_at }
import ./row_takers { client_command_takes_rows, statement_takes_rows }
import ./rows { after_rows, are_rows_after, end_of_rows, read_rows }
import ./starts {
  Head, LexerState, Start, first_hint, first_lexer, first_state, lexer_for, next_start,
  opens_as_hint, start_from, state_of,
}
import ./statements {
  end_of, ends_at_stop, holds_no_client_command, is_made_of_tokens, is_read_one_way, read_statement,
}
import ./tokens { Lexer, Token }
import ./words { is_order_mark, line_end, padding_end, skip_padding, spaces }

pub type Statement = statements.Statement
pub type Placeholder = statements.Placeholder
pub type ClientCommand = client_commands.ClientCommand
pub type Rows = rows.Rows
pub type Rewritten = statements.Rewritten
pub type Binding = statements.Binding
pub type Argument<Value: Owned> = statements.Argument<Value>
pub type Bound<Value: Owned> = statements.Bound<Value>
pub type RewriteError = statements.RewriteError
pub type ScriptError = problems.ScriptError
pub type Problem = problems.Problem

// Returns the script's statements in order, leaving out empty ones. The last needs no terminator.
// The whole script is read first, so a caller never runs half of a script that's malformed.
pub fn split(script: Str, dialect: Dialect) -> List<Statement> fails ScriptError {
  claim never panics
  claim terminates
  claim if succeeds {
    every statement in result { is_from(script, statement) }
  }

  claim if succeeds {
    every i in 1..result.size { end_of(result[i - 1]) <= result[i].offset }
  }

  // A byte order mark between statements never becomes the start of one.
  claim if succeeds {
    every statement in result { not is_order_mark(script, statement.offset) }
  }

  // There's a statement wherever code starts, so none is lost. A script is refused if and only if
  // reading it comes upon something unclosed, a malformed terminator command, a client's command or
  // rows of data, and the error is the first.
  spec initial = first_state(dialect)
  spec whole = starts_from(script, dialect, 0, initial)
  claim if whole returns starts { succeeds and are_read_from(script, dialect, starts, result) }
  claim if whole fails error { fails error }

  // A script that has rows of data is never split.
  claim if succeeds {
    whole returns starts and every start in starts { has_no_rows(script, dialect, start) }
  }

  // If the terminator can't change, the tokens are known without any rule for blocks or statements.
  // Then all of them have to be readable, so no quote is unclosed, no code is lost or cut, and no
  // hint in front of code is dropped.
  claim if succeeds and dialect.terminator_commands.is_empty() {
    keeps_all_code(lexer_for(script, dialect, initial), dialect.hint_openers, 0, result)
  } by {
    starts_keep_all_code(script, dialect, 0, initial, result)
  }

  var lexer = first_lexer(script, dialect)
  rules = Frozen.of(dialect.rules)
  var found = List<Statement>()
  var at = 0, counter = LineCounter()
  spec var done: [Start] = []
  while at < script.size {
    spec state = state_of(lexer)
    spec rest = starts_from(script, dialect, at, state)

    invariant lexer == lexer_for(script, dialect, state)
    invariant if whole returns starts { rest returns later and starts == done + later }
    invariant if whole fails error { rest fails error }
    invariant are_read_from(script, dialect, done, found)
    invariant every start in done { has_no_rows(script, dialect, start) }
    invariant every statement in found { not is_order_mark(script, statement.offset) }
    invariant script.bytes.is_boundary(at)
    invariant counter.is_right_for(script) and counter.offset <= at
    invariant every statement in found { is_from(script, statement) and end_of(statement) <= at }

    Head { offset, first } = next_start(edit lexer, dialect, at) else break
    if lexer.starts_client_command(first) { fail error_at(script, offset, :misplaced_command) }
    line = counter.move_to(script, offset)
    Passed { statement, end, takes_rows } =
      pass_statement(lexer, dialect, rules, offset, first, line)
    if takes_rows and skip_padding(script, end, spaces) < script.size {
      fail error_at(script, offset, :rows_follow)
    }

    spec done = done + [Start { offset, code_start: first.start, state: state_of(lexer) }]
    found.push(statement)
    at = end
  }

  found
}

// A statement, the offset just after its terminator, and whether rows of data belong there.
data Passed { statement: Statement, end: Size, takes_rows: Bool }

// Reads a statement and its terminator, for both ways to split.
inline fn pass_statement(
  lexer: Lexer,
  dialect: Dialect,
  rules: Frozen<List<Rule>>,
  offset: Size,
  first: Token,
  line: Int,
) -> Passed fails ScriptError {
  (statement, stop) = read_statement(lexer, rules, dialect.blocks, offset, first.start, line)
  end = if stop < lexer.script.size { lexer.token_in_statement(stop).end } else { stop }
  takes_rows = statement_takes_rows(lexer, dialect.row_statements, first, stop)
  Passed { statement, end, takes_rows }
}
