// Decides which statements and client's commands take rows of data. rows.stet then reads those.

import ./blocks { first_stop, stop_of }
import ./client_commands { ClientLine, separators }
import ./dialect { Block, Phrase, RowCommand, RowStatement }
import ./phrases { phrase_end }
import ./problems { ScriptError }
import ./tokens { Lexer, Token }

// What has to follow a phrase for it to count.
type Ending =
  // In a statement, so `FROM stdin(FORMAT csv)` takes rows.
  | anything
  // In a client's command, where `stdin.csv` names a file. The terminator counts as a separator.
  | separator
  // The same, for an argument that has a separator just past its end.
  | separator_or_end

// Whether the statement that runs from the given token to `stop` is one of these.
pub fn statement_takes_rows(lexer: Lexer, kinds: [RowStatement], first: Token, stop: Size) -> Bool
    fails ScriptError {
  require first.start < first.end <= lexer.script.size and stop <= lexer.script.size
  claim never panics
  claim terminates
  claim if kinds.is_empty() { succeeds }
  claim if succeeds {
    result == any kind in kinds {
      starts_phrase(lexer, first, kind.keyword)
        and is_outside_parentheses(lexer, lexer.tokens(first.start, stop), kind.phrase, :anything)
    }
  }

  for kind in kinds {
    if phrase_end(lexer, first, kind.keyword) is none { continue }
    if has_outside_parentheses(lexer, first.start, stop, kind.phrase, :anything) { return true }
  }

  false
}

spec fn starts_phrase(lexer: Lexer, token: Token, phrase: Phrase) -> Bool {
  token.start < token.end <= lexer.script.size and phrase_end(lexer, token, phrase) returns some(_)
}

// Whether the command is one of these. The lexer only gives the rules and the terminator.
pub fn client_command_takes_rows(
  lexer: Lexer,
  blocks: [Block],
  kinds: [RowCommand],
  command: ClientLine,
) -> Bool {
  claim never panics
  claim terminates
  spec alone = Lexer { ..lexer, script: command.argument, origin: 0, client: none }
  spec is_separated = command.after_argument is ' ' | '\t' | '\r' | '\n'
  spec ending = if is_separated { Ending.separator_or_end } else { Ending.separator }
  claim result == any kind in kinds {
    command.name.equals_no_case_ascii(kind.name)
      and if kind.phrase is some(phrase) {
        has_before_stop(alone, blocks, phrase, ending)
      } else {
        true
      }
  }

  for kind in kinds {
    if not command.name.equals_no_case_ascii(kind.name) { continue }
    phrase = kind.phrase else return true

    // The argument is read by itself, so nothing that's open in it reaches the next line.
    argument = Lexer { ..lexer, script: command.argument, origin: 0, client: none }
    if has_before_stop(argument, blocks, phrase, ending_in(command)) { return true }
  }

  false
}

// The argument has been trimmed, which hides what follows a phrase at its end. `\copy t from stdin`
// takes rows before a line break, but not before a form feed or a vertical tab.
fn ending_in(command: ClientLine) -> Ending {
  if separators.has(command.after_argument) { :separator_or_end } else { :separator }
}

// A quote or a comment that's left open is no error here, and just ends the search.
fn has_before_stop(lexer: Lexer, blocks: [Block], phrase: Phrase, ending: Ending) -> Bool {
  claim never panics
  claim terminates

  // In a text that can be read, it searches the tokens that `statement_takes_rows` would.
  claim if stop_of(lexer, blocks, 0, []) returns end
      and has_outside_parentheses(lexer, 0, end, phrase, ending) returns _ {
    result == is_outside_parentheses(lexer, lexer.tokens(0, end), phrase, ending)
  }

  stop = first_stop(lexer, blocks) catch _ { lexer.script.size }
  has_outside_parentheses(lexer, 0, stop, phrase, ending) catch _ { false }
}

// The parentheses are counted here, since a table needn't have them among its blocks.
fn has_outside_parentheses(
  lexer: Lexer,
  start: Size,
  stop: Size,
  phrase: Phrase,
  ending: Ending,
) -> Bool fails ScriptError {
  require stop <= lexer.script.size
  claim never panics
  claim terminates
  spec all = lexer.tokens(start, stop)
  claim if succeeds { result == is_outside_parentheses(lexer, all, phrase, ending) }

  var at = start, depth = 0
  spec var passed: [Token] = []
  while at < stop {
    invariant all == passed + lexer.tokens(at, stop)
    invariant depth == depth_after(lexer.script, passed)
    invariant not is_outside_parentheses(lexer, passed, phrase, ending)

    token = lexer.token_in_statement(at)

    // This token is the next of them all, so the depth here is the one that the claim speaks of.
    prove all[..passed.size] == passed and all[passed.size] == token
    if depth == 0
        and phrase_end(lexer, token, phrase) is some(end)
        and can_end_phrase(lexer, end, ending) {
      return true
    }

    if token.kind is :symbol and lexer.script[at] == '(' { depth += 1 }
    if token.kind is :symbol and lexer.script[at] == ')' and depth > 0 { depth -= 1 }
    spec passed = passed + [token]
    at = token.end
  }

  false
}

spec fn is_outside_parentheses(
  lexer: Lexer,
  tokens: [Token],
  phrase: Phrase,
  ending: Ending,
) -> Bool {
  any i, token in tokens {
    depth_after(lexer.script, tokens[..i]) == 0
      and token.start < token.end <= lexer.script.size
      and phrase_end(lexer, token, phrase) returns some(end)
      and can_end_phrase(lexer, end, ending)
  }
}

// How many parentheses the tokens leave open. A closer with no opener is ordinary code.
spec fn depth_after(script: [u8], tokens: [Token]) -> Int {
  last = tokens.last() else return 0
  before = depth_after(script, tokens[..tokens.size - 1])
  match (last.kind, script.get(last.start)) {
    (:symbol, some('(')) => before + 1
    (:symbol, some(')')) => max(before - 1, 0)
    else => before
  }
}

fn can_end_phrase(lexer: Lexer, end: Size, ending: Ending) -> Bool {
  require end <= lexer.script.size
  claim never panics
  claim terminates
  claim result
    == (ending is :anything or match lexer.script.get(end) {
      none => ending is :separator_or_end
      some(byte) => byte is ' ' | '\t' | '\r' | '\n'
        or (lexer.token_in_statement(end) returns next and next.kind is :terminator)
    })

  if ending is :anything { return true }
  if end == lexer.script.size { return ending is :separator_or_end }
  if separators.has(lexer.script[end]) { return true }
  next = lexer.token_in_statement(end) catch _ { return false }
  next.kind is :terminator
}
