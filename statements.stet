// A statement, as the package returns it, and how one is read.

part binding, rewriting

import ./blocks { Nesting, stop_of }
import ./dialect { Block, Mark, Marker, Rule }
import ./problems { ScriptError, error_at }
import ./tokens { Lexer, Token, blanks_join, one_more_token, stays_blank }
import ./words { between, is_word_byte }

// The name is without its prefix. The offsets are in the statement's text, and include the prefix.
pub data Placeholder { name: Text, start: Size, end: Size }

pub type Statement {
  // From the first hint in front of the code, or else the code's start, to the code's end, without
  // the terminator. Comments between them are kept.
  pub readonly text: Text,
  // The line of the script that the text starts on, counting from 1.
  pub readonly line: Int,
  // Where the text starts in the script, in bytes.
  pub readonly offset: Size,
  // Each use of a placeholder, in order.
  pub readonly placeholders: List<Placeholder>,
  // How it was read, so that what's rewritten can be read the same way.
  rules: Frozen<List<Rule>>,
  terminator: Mark,
  marker: Marker,
  // Whether the code has markers of that form already.
  has_markers: Bool,
}
  claim are_in_order(@placeholders, @text.size)
  claim are_whole(@placeholders, @text, 0)

// Whether the placeholders follow each other without overlapping, in a text of this size.
spec fn are_in_order(placeholders: [Placeholder], size: Int) -> Bool {
  (every each in placeholders { each.start < each.end <= size })
    and every i in 1..placeholders.size { placeholders[i - 1].end <= placeholders[i].start }
}

// Whether the placeholders start and end between characters, counting from the offset.
spec fn are_whole(placeholders: [Placeholder], text: [u8], offset: Int) -> Bool {
  every each in placeholders {
    text.is_boundary(offset + each.start) and text.is_boundary(offset + each.end)
  }
}

// Reads the statement whose text starts at `offset`, and whose code starts at `code_start`.
// Also returns where it stops, which is at its terminator or at the script's end.
pub fn read_statement(
  lexer: Lexer,
  rules: Frozen<List<Rule>>,
  blocks: [Block],
  offset: Size,
  code_start: Size,
  line: Int,
) -> (Statement, Size) fails ScriptError {
  require offset <= code_start < lexer.script.size
  proved require lexer.has_code_at(code_start) and lexer.script.bytes.is_boundary(code_start)
  proved require lexer.script.bytes.is_boundary(offset)
  proved require rules.value == lexer.rules
  claim if succeeds {
    (statement, stop) = result
    code_start < end_of(statement) <= stop <= lexer.script.size
      and lexer.script.bytes.is_boundary(stop)
      and statement.line == line
      and statement.offset == offset
      and statement.text.bytes == lexer.script.bytes[offset..end_of(statement)]
  }

  claim if succeeds {
    is_made_of_tokens(lexer, code_start, result.0)
      and ends_at_stop(lexer, blocks, code_start, result.0)
  }

  // It only fails where a token can't be read, or a block is left open.
  spec whole = stop_of(lexer, blocks, code_start, [])
  claim if whole fails error { fails error }
  claim if whole returns stop { succeeds and result.1 == stop }

  var nesting = Nesting(blocks)
  var placeholders = List<Placeholder>()
  var at = code_start, code_end = code_start, has_markers = false

  // The rest of a phrase is read like any other code, but can't start a phrase or end the
  // statement.
  var phrase_end = code_start
  while at < lexer.script.size {
    invariant code_start <= code_end <= at <= lexer.script.size
    invariant are_in_order(placeholders, code_end - offset)
    invariant are_whole(placeholders, lexer.script, offset)
    invariant lexer.script.bytes.is_boundary(at) and lexer.script.bytes.is_boundary(code_end)
    invariant nesting.starts_within(lexer.script)
    invariant code_end > code_start or at == code_start
    invariant lexer.reaches(code_start, at) and lexer.reaches(code_start, code_end)
    invariant every each in placeholders { is_token(lexer, offset, code_start, each) }

    spec passed = lexer.tokens(code_start, at)
    spec kept = lexer.tokens(code_start, code_end)

    invariant are_placeholders_of(placeholders, passed, lexer.script, offset)
    invariant are_placeholders_of(placeholders, kept, lexer.script, offset)
    invariant has_markers == passed.any(token => lexer.holds_marker_before_rewriting(token))
    invariant has_markers == kept.any(token => lexer.holds_marker_before_rewriting(token))
    invariant code_end == code_start or (kept.last() is some(last) and not last.is_blank())
    invariant at >= phrase_end or lexer.reaches(at, phrase_end)

    spec rest = nesting.stop(lexer, max(at, phrase_end))

    invariant if whole returns stop { rest returns later and later == stop }
    invariant if whole fails error { rest fails error }

    token = lexer.token_in_statement(at)
    proof if token.is_blank() { blanks_join(lexer, code_end, at, token.end) }
    proof one_more_token(lexer, code_start, token)
    if at >= phrase_end and not token.is_blank() {
      if token.kind is :terminator and nesting.is_empty() { break }
      phrase_end = nesting.pass(lexer, token)
    }

    if token.kind is :placeholder(name_start) {
      name = between(lexer.script, name_start, token.end)
      placeholders.push(Placeholder { name, start: at - offset, end: token.end - offset })
    }

    if lexer.holds_marker_before_rewriting(token) { has_markers = true }
    at = token.end
    if not token.is_blank() { code_end = at }
  }

  if nesting.innermost_start() is some(opener) {
    fail error_at(lexer.script, opener, :unclosed_block)
  }

  text = between(lexer.script, offset, code_end)
  statement = Statement {
    text,
    line,
    offset,
    placeholders,
    rules,
    terminator: lexer.terminator,
    marker: lexer.marker,
    has_markers,
  }

  (statement, at)
}

// Whether the statement, from its first code on, is a run of whole tokens that ends with code, and
// so doesn't end inside a string or a comment. Its placeholders and markers are those tokens', with
// none missed.
pub spec fn is_made_of_tokens(lexer: Lexer, code_start: Int, statement: Statement) -> Bool {
  offset = statement.offset
  tokens = lexer.tokens(code_start, end_of(statement))
  offset <= code_start <= lexer.script.size
    and lexer.reaches(code_start, end_of(statement))
    and tokens.last() is some(last)
    and last.kind is not :space | :comment
    and (every each in statement.placeholders { is_token(lexer, offset, code_start, each) })
    and are_placeholders_of(statement.placeholders, tokens, lexer.script, offset)
    and statement.has_markers == tokens.any(token => lexer.holds_marker_before_rewriting(token))
    and statement.rules.value == lexer.rules
    and statement.terminator == lexer.terminator
    and statement.marker == lexer.marker
}

// Whether the statement has all the code before the first terminator that's outside every block.
// Whatever the rules for blocks say, only a terminator or the script's end comes next.
pub spec fn ends_at_stop(
  lexer: Lexer,
  blocks: [Block],
  code_start: Int,
  statement: Statement,
) -> Bool {
  stop_of(lexer, blocks, code_start, []) returns stop
    and lexer.is_blank_between(end_of(statement), stop)
    and lexer.can_stop_at(stop)
}

// Whether no client's command starts the statement's code, nor is anywhere in it if the mark is
// reserved.
pub spec fn holds_no_client_command(lexer: Lexer, code_start: Int, statement: Statement) -> Bool {
  every i, token in lexer.tokens(code_start, end_of(statement)) {
    if i == 0 or lexer.has_reserved_mark() { not lexer.is_client_command_start(token) }
  }
}

pub spec fn end_of(statement: Statement) -> Int { statement.offset + statement.text.size }

// Whether reading tokens from the statement's first code comes upon this placeholder as one of
// them.
spec fn is_token(lexer: Lexer, offset: Int, code_start: Int, placeholder: Placeholder) -> Bool {
  start = offset + placeholder.start
  0 <= start < lexer.script.size
    and lexer.reaches(code_start, start)
    and lexer.token_in_statement(start) returns token
    and token.kind is :placeholder(_)
    and token.end == offset + placeholder.end
}

// Whether the list has each of the tokens that's a placeholder, in order, and nothing else.
spec fn are_placeholders_of(
  placeholders: [Placeholder],
  tokens: [Token],
  script: [u8],
  offset: Int,
) -> Bool {
  wanted = tokens.filter(token => token.kind is :placeholder(_))
  placeholders.size == wanted.size and every i, token in wanted {
    token.kind is :placeholder(name_start)
      and name_start <= token.end <= script.size
      and placeholders[i].name.bytes == script[name_start..token.end]
      and offset + placeholders[i].start == token.start
      and offset + placeholders[i].end == token.end
  }
}

// Two statements that are read from one place are the same.
pub proof fn is_read_one_way(
  lexer: Lexer,
  blocks: [Block],
  code_start: Int,
  one: Statement,
  other: Statement,
) {
  require one.offset == other.offset and one.line == other.line
  require is_made_of_tokens(lexer, code_start, one) and ends_at_stop(lexer, blocks, code_start, one)
  require is_made_of_tokens(lexer, code_start, other)
    and ends_at_stop(lexer, blocks, code_start, other)
  require one.text.bytes == lexer.script.bytes[one.offset..end_of(one)]
  require other.text.bytes == lexer.script.bytes[other.offset..end_of(other)]
  claim one == other

  if stop_of(lexer, blocks, code_start, []) returns stop {
    stays_blank(
      lexer,
      code_start,
      min(end_of(one), end_of(other)),
      max(end_of(one), end_of(other)),
      stop,
    )
  }
}
