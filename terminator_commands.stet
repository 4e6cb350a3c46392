// Reads the lines that change the terminator, such as `DELIMITER //`.

import ./dialect { Mark, Quote, TerminatorCommand }
import ./enclosures { quote_end }
import ./phrases { phrase_end }
import ./problems { ScriptError, error_at }
import ./tokens { Lexer, Token }
import ./words { between, byte_order_mark, has_order_mark_at, line_ends, skip_padding, spaces }

const spaces_in_line = ascii_set(" \t")

// The new terminator, and where the text that gives it ends.
pub data TerminatorChange { terminator: Mark, end: Size }

// Reads the whole of the command that starts with the given token, or returns none if none does.
pub fn read_terminator_command(
  lexer: Lexer,
  commands: [TerminatorCommand],
  first: Token,
) -> TerminatorChange? fails ScriptError {
  require first.start < first.end <= lexer.script.size
  proved require lexer.script.bytes.is_boundary(first.end)
  claim never panics
  claim terminates
  claim if succeeds and result is some(change) {
    first.end <= change.end <= lexer.script.size and lexer.script.bytes.is_boundary(change.end)
  }

  // A command needs its keyword, takes nothing from the lines after that, and keeps to its limit.
  claim if succeeds and result is some(change) {
    any command in commands {
      phrase_end(lexer, first, command.keyword) returns some(keyword_end)
        and stays_on_line(lexer, keyword_end, change.end)
        and change.terminator.size <= command.max_size
    }
  }

  claim if commands.is_empty() { succeeds and result is none }

  for command in commands {
    keyword_end = phrase_end(lexer, first, command.keyword) else continue
    change = read_argument(lexer, command, keyword_end)
      else fail error_at(lexer.script, first.start, :malformed_command)
    if change.terminator.size > command.max_size {
      fail error_at(lexer.script, first.start, :long_terminator)
    }

    return change
  }

  none
}

fn read_argument(lexer: Lexer, command: TerminatorCommand, keyword_end: Size) -> TerminatorChange? {
  require keyword_end <= lexer.script.size
  proved require lexer.script.bytes.is_boundary(keyword_end)
  claim if result is some(change) { stays_on_line(lexer, keyword_end, change.end) }
  claim if result is some(change) { lexer.script.bytes.is_boundary(change.end) }

  script = lexer.script.bytes
  start = skip_padding(lexer.script, keyword_end, spaces_in_line)
  if start == script.size { return none }
  argument = if lexer.longest_opener(start) is some(opener) and opener.rule is :quote(quote) {
    try quoted_argument(lexer.script, opener.end, quote)
  } else {
    try bare_argument(lexer, command, start)
  }

  if script[start..argument.end].find_in(line_ends) is not none { return none }
  end = if command.is_terminated {
    try required_terminator_end(lexer, argument.end)
  } else {
    optional_terminator_end(lexer, argument.end) else argument.end
  }

  TerminatorChange { ..argument, end }
}

// `SET TERM ^ ;` is a statement, so the old terminator ends it as it would any other. It may be
// attached on both sides, as in `SET TERM ^;a^`.
fn required_terminator_end(lexer: Lexer, from: Size) -> Size? {
  require from <= lexer.script.size
  claim if result is some(end) {
    stays_on_line(lexer, from, end) and lexer.script.bytes.is_boundary(end)
  }

  at = skip_padding(lexer.script, from, spaces_in_line)
  if at == lexer.script.size or not lexer.terminator_wins_at(at) { return none }
  at + lexer.terminator.size
}

// `DELIMITER // ;` is whole without its `;`, which is no longer the terminator and may start what
// comes next. So this is stricter, and leaves it to the script unless it stands alone. It's code in
// `DELIMITER // ;a//`, and an old terminator `#` opens a comment in `DELIMITER ; # back`.
fn optional_terminator_end(lexer: Lexer, from: Size) -> Size? {
  require from <= lexer.script.size
  claim if result is some(end) {
    stays_on_line(lexer, from, end) and lexer.script.bytes.is_boundary(end)
  }

  script = lexer.script.bytes
  if lexer.terminator.bytes.find_in(line_ends) is not none { return none }

  // The terminator, or a comment's opener, may start with some of the spaces.
  places_end = min(skip_padding(lexer.script, from, spaces_in_line) + 1, script.size)
  for at in from..places_end {
    if lexer.opens_comment_between_statements(at) { return none }
  }

  for at in from..places_end {
    if not script[at..].starts_with(lexer.terminator) { continue }
    end = at + lexer.terminator.size
    if end == script.size or spaces.has(script[end]) or has_order_mark_at(script, end) {
      return end
    }
  }

  none
}

// MySQL's client reads `DELIMITER '//'` as `DELIMITER //`.
fn quoted_argument(script: Str, inside: Size, quote: Quote) -> TerminatorChange? {
  proved require script.bytes.is_boundary(inside)
  claim if result is some(change) { ends_within(script, inside, change) }

  end = try quote_end(script, inside, quote)
  proof utf8_match(script, quote.close, end - quote.close.size)
  TerminatorChange { terminator: try Mark.of(between(script, inside, end - quote.close.size)), end }
}

fn bare_argument(lexer: Lexer, command: TerminatorCommand, start: Size) -> TerminatorChange? {
  require start <= lexer.script.size
  proved require lexer.script.bytes.is_boundary(start)
  claim if result is some(change) { ends_within(lexer.script, start, change) }

  script = lexer.script.bytes
  var end = start

  // The new terminator may start with the old one, as in `SET TERM ;; ;`.
  while command.is_terminated and end < script.size and lexer.has_terminator_at(end) {
    end += lexer.terminator.size
  }

  // Whole words are passed over, since GO doesn't end `SET TERM CARGO`.
  while end < script.size and not spaces.has(script[end]) {
    if command.is_terminated and lexer.has_terminator_at(end) { break }
    token_end = lexer.plain_token(end).end

    // The next file may start straight after `DELIMITER ;`.
    if script[end..token_end].find_bytes(byte_order_mark) is some(size) {
      end += size
      break
    }

    end = token_end
  }

  TerminatorChange { terminator: try Mark.of(between(lexer.script, start, end)), end }
}

spec fn ends_within(script: [u8], start: Int, change: TerminatorChange) -> Bool {
  start <= change.end <= script.size and script.is_boundary(change.end)
}

// The old terminator can end a command, and a caller's first one may have a line break in it.
spec fn stays_on_line(lexer: Lexer, from: Int, to: Int) -> Bool {
  0 <= from <= to <= lexer.script.size
    and (lexer.terminator.bytes.has('\n') or every at in from..to { lexer.script[at] != '\n' })
}
