// Splits database scripts into statements and finds their named placeholders, guided by a table of
// rules for the dialect.

pub module

must only panic explicitly

import ./commands { read_command }
import ./dialect { Dialect }
import ./problems { count_line_breaks, line_at }
import ./statements { read_statement }
import ./tokens { Lexer }
import ./words { byte_order_mark }

pub type Statement = statements.Statement
pub type Placeholder = statements.Placeholder
pub type Rewritten = statements.Rewritten
pub type Binding = statements.Binding
pub type Argument<Value: Owned> = statements.Argument<Value>
pub type Bound<Value: Owned> = statements.Bound<Value>
pub type RewriteError = statements.RewriteError
pub type ScriptError = problems.ScriptError
pub type Problem = problems.Problem

// Returns the script's statements in order, leaving out empty ones. The last needs no terminator.
// The whole script is read first, so a caller never runs half of a script that's malformed.
pub fn split(script: Str, dialect: Dialect) -> List<Statement> fails ScriptError {
  claim never panics
  claim terminates
  claim if succeeds {
    every statement in result { is_from(script, statement) }
  }

  claim if succeeds {
    every i in 1..result.size { end_of(result[i - 1]) <= result[i].offset }
  }

  var lexer = Lexer {
    script,
    rules: dialect.rules,
    terminator: dialect.terminator,
    marker: dialect.marker,
  }

  var found = List<Statement>()
  var at = if script.bytes.starts_with(byte_order_mark) { byte_order_mark.size } else { 0 }
  var line = 1, counted_to = 0
  while at < script.size {
    invariant script.bytes.is_boundary(at)
    invariant line == line_at(script, counted_to)
    invariant every statement in found { is_from(script, statement) and end_of(statement) <= at }

    first = lexer.token_at(at)
    if first.is_blank() or first.kind is :terminator {
      at = first.end
      continue
    }

    if read_command(lexer, dialect.terminator_commands, first) is some(change) {
      lexer.terminator = change.terminator
      at = change.end
      continue
    }

    line += count_line_breaks(script.bytes[counted_to..at])
    counted_to = at
    statement = read_statement(lexer, dialect.blocks, at, line)
    at += statement.text.size
    found.push(statement)
  }

  found
}

// Whether the statement is an exact piece of the script, and has the line that the piece starts on.
spec fn is_from(script: [u8], statement: Statement) -> Bool {
  statement.offset < end_of(statement) <= script.size
    and statement.text.bytes == script[statement.offset..end_of(statement)]
    and statement.line == line_at(script, statement.offset)
}

spec fn end_of(statement: Statement) -> Int { statement.offset + statement.text.size }
