// Splits database scripts into statements, guided by a table of rules for the dialect.

pub module

import ./blocks { Nesting }
import ./commands { read_command }
import ./dialect { Block, Dialect }
import ./problems { count_line_breaks, error_at }
import ./statements { new_statement }
import ./tokens { Lexer }

pub type Statement = statements.Statement
pub type ScriptError = problems.ScriptError
pub type Problem = problems.Problem

const byte_order_mark = "\u{feff}"

// Returns the script's statements in order, leaving out empty ones. The last needs no terminator.
// The whole script is read first, so a caller never runs half of a script that's malformed.
pub fn split(script: Str, dialect: Dialect) -> List<Statement> fails ScriptError {
  var lexer = Lexer { script, rules: dialect.rules, terminator: dialect.terminator }
  var found = List<Statement>()
  var at = if script.bytes.starts_with(byte_order_mark) { byte_order_mark.size } else { 0 }
  var line = 1, counted_to = 0
  while at < script.size {
    first = lexer.token_at(at)
    if first.is_blank() or first.kind is :terminator {
      at = first.end
      continue
    }

    if read_command(lexer, dialect.terminator_commands, first) is some(change) {
      lexer.terminator = change.terminator
      at = change.end
      continue
    }

    line += count_line_breaks(script.bytes[counted_to..at])
    counted_to = at
    end = statement_end(lexer, dialect.blocks, at)
    found.push(new_statement(lexer.text(at, end), line, at))
    at = end
  }

  found
}

// Returns the end of the last piece of code before the terminator.
fn statement_end(lexer: Lexer, blocks: [Block], start: Size) -> Size fails ScriptError {
  var nesting = Nesting(blocks)
  var at = start, code_end = start
  while at < lexer.script.size {
    token = lexer.token_at(at)
    if token.kind is :terminator and nesting.is_empty() { break }
    if token.is_blank() {
      at = token.end
    } else {
      at = nesting.pass(lexer, token)
      code_end = at
    }
  }

  if nesting.innermost_start() is some(opener) {
    fail error_at(lexer.script, opener, :unclosed_block)
  }

  code_end
}
