// Reads the lines that change the terminator.

import ./dialect { Mark, Rule, TerminatorCommand }
import ./phrases { phrase_end }
import ./problems { ScriptError, error_at }
import ./tokens { Lexer, Token }
import ./words { between, spaces }

const spaces_in_line = ascii_set(" \t")

// The new terminator, and where the command that sets it ends.
pub data Change { terminator: Mark, end: Size }

// Returns none if no command starts with the given token.
pub fn read_command(lexer: Lexer, commands: [TerminatorCommand], first: Token) -> Change?
    fails ScriptError {
  require first.start < first.end <= lexer.script.size
  proved require lexer.script.bytes.is_boundary(first.end)
  claim never panics
  claim terminates
  claim if succeeds and result is some(change) {
    first.end <= change.end <= lexer.script.size and lexer.script.bytes.is_boundary(change.end)
  }

  // A command needs its keyword, and takes nothing from the lines after that.
  claim if succeeds and result is some(change) {
    any command in commands {
      phrase_end(lexer, first, command.keyword) returns some(keyword_end)
        and stays_on_line(lexer, keyword_end, change.end)
    }
  }

  claim if commands.is_empty() { succeeds and result is none }

  for command in commands {
    keyword_end = phrase_end(lexer, first, command.keyword) else continue
    return read_argument(lexer, command, keyword_end)
      else fail error_at(lexer.script, first.start, :malformed_command)
  }

  none
}

fn read_argument(lexer: Lexer, command: TerminatorCommand, keyword_end: Size) -> Change? {
  require keyword_end <= lexer.script.size
  proved require lexer.script.bytes.is_boundary(keyword_end)
  claim if result is some(change) { stays_on_line(lexer, keyword_end, change.end) }

  script = lexer.script.bytes
  start = script.skip(keyword_end, spaces_in_line)
  var end = start + script[start..].find_in_or_end(spaces)
  var argument = between(lexer.script, start, end)
  if command.is_terminated {
    // The old terminator stands apart, as in `SET TERM ^ ;`, or is attached, as in `SET TERM ^;`.
    after = script.skip(end, spaces_in_line)
    if script[after..].starts_with(lexer.terminator) {
      end = after + lexer.terminator.size
    } else {
      argument = try argument.strip_suffix(lexer.terminator)
    }
  }

  Change { terminator: try Mark.of(unquoted(argument, lexer.rules)), end }
}

// MySQL's client reads `DELIMITER '//'` as `DELIMITER //`.
fn unquoted(argument: Str, rules: [Rule]) -> Str {
  for rule in rules {
    :quote(quote) = rule else continue
    rest = argument.strip_prefix(quote.open) else continue
    if rest.strip_suffix(quote.close) is some(inside) { return inside }
  }

  argument
}

// The old terminator can end a command, and a caller's first one may have a line break in it.
spec fn stays_on_line(lexer: Lexer, from: Int, to: Int) -> Bool {
  0 <= from <= to <= lexer.script.size
    and (lexer.terminator.bytes.has('\n') or every at in from..to { lexer.script[at] != '\n' })
}
