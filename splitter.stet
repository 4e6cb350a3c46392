// Splits database scripts into statements and finds their named placeholders, guided by a table of
// rules for the dialect.

pub module

must only panic explicitly

import ./commands { read_command }
import ./dialect { Dialect }
import ./problems { count_line_breaks }
import ./statements { read_statement }
import ./tokens { Lexer }

pub type Statement = statements.Statement
pub type Placeholder = statements.Placeholder
pub type Rewritten = statements.Rewritten
pub type Binding = statements.Binding
pub type Argument<Value: Owned> = statements.Argument<Value>
pub type Bound<Value: Owned> = statements.Bound<Value>
pub type RewriteError = statements.RewriteError
pub type ScriptError = problems.ScriptError
pub type Problem = problems.Problem

const byte_order_mark = "\u{feff}"

// Returns the script's statements in order, leaving out empty ones. The last needs no terminator.
// The whole script is read first, so a caller never runs half of a script that's malformed.
pub fn split(script: Str, dialect: Dialect) -> List<Statement> fails ScriptError {
  claim terminates

  var lexer = Lexer { script, rules: dialect.rules, terminator: dialect.terminator }
  var found = List<Statement>()
  var at = if script.bytes.starts_with(byte_order_mark) { byte_order_mark.size } else { 0 }
  var line = 1, counted_to = 0
  while at < script.size {
    invariant counted_to <= at <= script.size
      and 1 <= line <= 1 + counted_to
      and lexer.script == script

    first = lexer.token_at(at)
    if first.is_blank() or first.kind is :terminator {
      at = first.end
      continue
    }

    if read_command(lexer, dialect.terminator_commands, first) is some(change) {
      lexer.terminator = change.terminator
      at = change.end
      continue
    }

    line += count_line_breaks(script.bytes[counted_to..at])
    counted_to = at
    statement = read_statement(lexer, dialect, at, line)
    at += statement.text.size
    found.push(statement)
  }

  found
}
