// Recognizes the statements and the client's commands after which a script holds rows of data, and
// not code, and reads those rows.

import ./blocks { first_stop, stop_of }
import ./client_commands { ClientLine, separators }
import ./dialect { Block, Mark, Phrase, RowCommand, RowStatement }
import ./lines { count_line_breaks, line_at }
import ./phrases { phrase_end }
import ./problems { ScriptError, error_at }
import ./tokens { Lexer, Token }
import ./words { between, line_end, padding_end, skip_padding, spaces }

pub data Rows {
  // Just as the script has them, with their last line break and without the end line.
  text: Text,
  // The line of the script that they start on, and where, in bytes.
  line: Int,
  offset: Size,
}

// What's searched for a phrase. A command's argument is read by itself, so it holds the next byte.
type Source = statement | argument(u8)

// Reads the rows of the piece that runs from `offset`, on that line, to `end`. Also returns where
// the script goes on.
pub fn read_rows(script: Str, end_line: Mark?, offset: Size, line: Int, end: Size) -> (Rows?, Size)
    fails ScriptError {
  require offset < end <= script.size
  proved require line == line_at(script, offset) and script.bytes.is_boundary(end)
  claim never panics
  claim terminates
  spec whole = after_rows(script, end_line, offset, end)
  claim if whole fails error { fails error }
  claim if whole returns next { succeeds and result.1 == next }
  claim if succeeds {
    (rows, next) = result
    are_rows_after(script, end_line, end, rows)
      and (if rows is some(found) { end_of_rows(found) < next } else { true })
      and script.bytes.is_boundary(next)
  }

  content = skip_padding(script, end, spaces)
  if content == script.size { return (none, end) }

  // A terminator's last byte may be the line feed itself.
  line_feed = line_end(script, end - 1)
  if content <= line_feed { fail error_at(script, offset, :rows_follow) }
  start = line_feed + 1
  mark = end_line else fail error_at(script, offset, :unended_rows)
  stop = find_end_line(script, mark, start) else fail error_at(script, offset, :unended_rows)
  rows = Rows {
    text: between(script, start, stop),
    line: line + count_line_breaks(script.bytes[offset..start]),
    offset: start,
  }

  (rows, stop + mark.size)
}

fn find_end_line(script: [u8], mark: Mark, start: Size) -> Size? {
  require 0 < start <= script.size and script[start - 1] == '\n'
  claim never panics
  claim terminates
  claim if result is some(stop) { start <= stop and is_end_line(script, mark, stop) }
  claim every at in start..(result else script.size) { not is_end_line(script, mark, at) }

  var at = start
  while at < script.size {
    // Only the start of each line is tried, since no end line starts anywhere else.
    invariant every passed in start..at { not is_end_line(script, mark, passed) }

    if script[at..].strip_prefix(mark) is some(rest) {
      if rest.is_empty() or rest.starts_with("\n") or rest.starts_with("\r\n") { return at }
    }

    at = line_end(script, at) + 1
  }

  none
}

// Whether the statement that runs from the given token to `stop` is one of these.
pub fn statement_takes_rows(lexer: Lexer, kinds: [RowStatement], first: Token, stop: Size) -> Bool
    fails ScriptError {
  require first.start < first.end <= lexer.script.size and stop <= lexer.script.size
  claim never panics
  claim terminates
  claim if kinds.is_empty() { succeeds }
  claim if succeeds {
    result == any kind in kinds {
      starts_phrase(lexer, first, kind.keyword)
        and is_outside_parentheses(lexer, lexer.tokens(first.start, stop), kind.phrase, :statement)
    }
  }

  for kind in kinds {
    if phrase_end(lexer, first, kind.keyword) is none { continue }
    if has_outside_parentheses(lexer, first.start, stop, kind.phrase, :statement) { return true }
  }

  false
}

// Whether the command is one of these. The lexer only gives the rules and the terminator.
pub fn client_command_takes_rows(
  lexer: Lexer,
  blocks: [Block],
  kinds: [RowCommand],
  command: ClientLine,
) -> Bool {
  claim never panics
  claim terminates
  spec alone = Lexer { ..lexer, script: command.argument, origin: 0, client: none }
  claim result == any kind in kinds {
    command.name.equals_no_case_ascii(kind.name)
      and if kind.phrase is some(phrase) {
        has_before_stop(alone, blocks, phrase, :argument(command.after_argument))
      } else {
        true
      }
  }

  // The argument is read by itself, so nothing that's open in it reaches the next line.
  argument = Lexer { ..lexer, script: command.argument, origin: 0, client: none }
  for kind in kinds {
    if not command.name.equals_no_case_ascii(kind.name) { continue }
    phrase = kind.phrase else return true
    if has_before_stop(argument, blocks, phrase, :argument(command.after_argument)) { return true }
  }

  false
}

// A quote or a comment that's left open is no error here, and just ends the search.
fn has_before_stop(lexer: Lexer, blocks: [Block], phrase: Phrase, source: Source) -> Bool {
  claim never panics
  claim terminates

  // In a text that can be read, it searches the tokens that `statement_takes_rows` would.
  claim if stop_of(lexer, blocks, 0, []) returns end
      and has_outside_parentheses(lexer, 0, end, phrase, source) returns _ {
    result == is_outside_parentheses(lexer, lexer.tokens(0, end), phrase, source)
  }

  stop = first_stop(lexer, blocks) catch _ { lexer.script.size }
  has_outside_parentheses(lexer, 0, stop, phrase, source) catch _ { false }
}

// The parentheses are counted here, since a table needn't have them among its blocks.
fn has_outside_parentheses(
  lexer: Lexer,
  start: Size,
  stop: Size,
  phrase: Phrase,
  source: Source,
) -> Bool fails ScriptError {
  require stop <= lexer.script.size
  claim never panics
  claim terminates
  spec all = lexer.tokens(start, stop)
  claim if succeeds { result == is_outside_parentheses(lexer, all, phrase, source) }

  var at = start, depth = 0
  spec var passed: [Token] = []
  while at < stop {
    invariant all == passed + lexer.tokens(at, stop)
    invariant depth == depth_after(lexer.script, passed)
    invariant not is_outside_parentheses(lexer, passed, phrase, source)

    token = lexer.token_in_statement(at)

    // This token is the next of them all, so the depth here is the one that the claim speaks of.
    prove all[..passed.size] == passed and all[passed.size] == token
    if depth == 0
        and phrase_end(lexer, token, phrase) is some(end)
        and can_end_phrase(lexer, end, source) {
      return true
    }

    if token.kind is :symbol and lexer.script[at] == '(' { depth += 1 }
    if token.kind is :symbol and lexer.script[at] == ')' and depth > 0 { depth -= 1 }
    spec passed = passed + [token]
    at = token.end
  }

  false
}

// A command's phrase has to stand apart from what follows, since `stdin.csv` names a file.
fn can_end_phrase(lexer: Lexer, end: Size, source: Source) -> Bool {
  require end <= lexer.script.size
  claim never panics
  claim terminates
  claim result == match source {
    :statement => true
    :argument(after) => (lexer.script.get(end) else after) is ' ' | '\t' | '\r' | '\n'
      or (end < lexer.script.size
        and lexer.token_in_statement(end) returns next
        and next.kind is :terminator)
  }

  :argument(after) = source else return true
  if end == lexer.script.size { return separators.has(after) }
  if separators.has(lexer.script[end]) { return true }
  next = lexer.token_in_statement(end) catch _ { return false }
  next.kind is :terminator
}

// Where the script goes on, after a piece that takes rows and runs from `offset` to `end`.
pub spec fn after_rows(script: Str, end_line: Mark?, offset: Int, end: Int) -> Int
    fails ScriptError {
  require 0 <= offset < end <= script.size
  claim if succeeds { end <= result <= script.size }

  if padding_end(script, end, spaces) == script.size { return end }
  start = line_end(script, end - 1) + 1
  if start > script.size or padding_end(script, end, spaces) < start {
    fail error_at(script, offset, :rows_follow)
  }

  if end_line is some(mark) and find_end_line(script, mark, start) is some(stop) {
    return stop + mark.size
  }

  fail error_at(script, offset, :unended_rows)
}

// Whether the rows are every byte from the next line to the first end line, with only spaces before
// them. There are none just if only spaces are left.
pub spec fn are_rows_after(script: [u8], end_line: Mark?, end: Int, rows: Rows?) -> Bool {
  found = rows else return padding_end(script, end, spaces) == script.size
  start = found.offset
  stop = end_of_rows(found)
  0 < end <= start <= stop <= script.size
    and padding_end(script, end, spaces) < script.size
    and script[start - 1] == '\n'
    and (every at in end - 1..start - 1 { script[at] != '\n' })
    and start <= padding_end(script, end, spaces)
    and found.text.bytes == script[start..stop]
    and found.line == line_at(script, start)
    and end_line is some(mark)
    and is_end_line(script, mark, stop)
    and every at in start..stop { not is_end_line(script, mark, at) }
}

pub spec fn end_of_rows(rows: Rows) -> Int { rows.offset + rows.text.size }

// Whether the line that starts at `at` is exactly the mark.
spec fn is_end_line(script: [u8], mark: [u8], at: Int) -> Bool {
  after = at + mark.size
  script.get(at - 1) == '\n'
    and appears_at(script, mark, at)
    and (after == script.size or script.get(after) == '\n' or appears_at(script, "\r\n", after))
}

spec fn is_outside_parentheses(
  lexer: Lexer,
  tokens: [Token],
  phrase: Phrase,
  source: Source,
) -> Bool {
  any i, token in tokens {
    depth_after(lexer.script, tokens[..i]) == 0
      and token.start < token.end <= lexer.script.size
      and phrase_end(lexer, token, phrase) returns some(end)
      and can_end_phrase(lexer, end, source)
  }
}

spec fn starts_phrase(lexer: Lexer, token: Token, phrase: Phrase) -> Bool {
  token.start < token.end <= lexer.script.size and phrase_end(lexer, token, phrase) returns some(_)
}

// How many parentheses the tokens leave open. A closer with no opener is ordinary code.
spec fn depth_after(script: [u8], tokens: [Token]) -> Int {
  last = tokens.last() else return 0
  before = depth_after(script, tokens[..tokens.size - 1])
  match (last.kind, script.get(last.start)) {
    (:symbol, some('(')) => before + 1
    (:symbol, some(')')) => max(before - 1, 0)
    else => before
  }
}
