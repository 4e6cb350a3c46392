// Reads a script one token at a time. A whole string or comment is a single token, which is what
// hides its contents from the rest of the package.
//
// The database's client adds rules that depend on the place, so there are three ways to read one.
// `token_ignoring_client` is the basic one. `token_in_statement` also refuses a client's command,
// and `token_between_statements` also finds a client's comments.

part tokens/executable_comments, tokens/markers, tokens/openers, tokens/runs, tokens/terminators

import unicode

import ./dialect {
  BlockComment, Client, Mark, Marker, PlaceholderPrefix, Rule, TagFrame, TaggedString,
}
import ./enclosures { ends_at_first, ends_comment, ends_with_line }
import ./problems { ScriptError, error_at, is_error_at }
import ./words {
  appears_in_any_case, ends_with_mark, has_order_mark_at, is_ascii_name_byte, is_name_byte,
  is_word_byte, spaces,
}

pub type Kind =
  | space
  | comment
  // A comment that only counts between statements.
  | client_comment
  | quoted
  // It holds whether the code inside it has a positional marker.
  | executable_comment(Bool)
  // It holds the offset of the name.
  | placeholder(Size)
  | terminator
  | word
  | symbol

pub data Token { kind: Kind, start: Size, end: Size }

// Whether the token means nothing to the server.
pub fn Token.is_blank(self) -> Bool { @kind is :space | :comment }

// Whether the token can be part of the gap between two statements, and so is passed over there.
pub fn Token.is_gap(self) -> Bool {
  claim result == (@kind is :space | :comment | :client_comment | :terminator)

  @is_blank() or @kind is :client_comment | :terminator
}

pub data Lexer {
  script: Str,
  rules: [Rule],
  terminator: Mark,
  // Where reading last began afresh: after a terminator command, or a skipped byte order mark.
  origin: Size,
  marker: Marker,
  // It's none for text that no client reads.
  client: read Client? = none,
  // Whether a statement could start here, so that a client's comments count.
  is_between_statements: Bool = false,
}

// What a token starts with, which decides how the rest of it is read.
type Lead = terminator | opener(Opener) | space | plain

// Reads a token, and takes the mark of a client's command for ordinary code.
pub fn Lexer.token_ignoring_client(self, start: Size) -> Token fails ScriptError {
  require start < @script.size
  claim never panics
  claim terminates
  claim if succeeds { result.start == start and start < result.end <= @script.size }
  claim if succeeds and result.kind is :placeholder(name_start) { start < name_start < result.end }
  claim if succeeds { @is_whole(result) }

  // Nothing inside a statement is a client's comment.
  claim if succeeds and result.kind is :client_comment { @is_between_statements }

  // A terminator never takes just the start of an opener, which would turn what that opens to code.
  claim if succeeds and result.kind is :terminator { not @cuts_opener(start, result.end) }

  // A quote is one token as far as its closer, and is an error if it has none.
  claim if @winning_opener(start) is some(opener) and opener.rule is :quote(quote) {
    closer = enclosures.closer_of(@script, opener.end, quote)
    if closer == @script.size {
      fails error and is_error_at(error, @script, start, :unclosed_quote)
    } else {
      succeeds and result.kind is :quoted and result.end == closer + quote.close.size
    }
  }

  // So is a tagged string, whose closer has the opener's tag.
  claim if @winning_opener(start) is some(opener) and opener.rule is :tagged_string(string) {
    closer = @tagged_closer(start, opener.end, string)
    if succeeds {
      result.kind is :quoted and ends_at_first(@script, opener.end, closer, result.end)
    } else {
      fails error
        and is_error_at(error, @script, start, :unclosed_quote)
        and ends_at_first(@script, opener.end, closer, none)
    }
  }

  claim if @winning_opener(start) is some(opener) and opener.rule is :line_comment(comment) {
    succeeds
      and result.kind == (if comment.only_between_statements { :client_comment } else { :comment })
      and ends_with_line(@script, opener.end, comment, result.end)
  }

  claim if @winning_opener(start) is some(opener)
      and opener.rule is :block_comment(comment)
      and comment.form is not :executable {
    if succeeds {
      result.kind is :comment and ends_comment(@script, opener.end, comment, result.end)
    } else {
      fails error
        and is_error_at(error, @script, start, :unclosed_comment)
        and ends_comment(@script, opener.end, comment, none)
    }
  }

  // An executable comment runs to the first closer that's outside its own strings and comments.
  claim if @winning_opener(start) is some(opener)
      and opener.rule is :block_comment(comment)
      and comment.form is :executable {
    if @executable_end(opener.end, comment.close) is some(end) {
      succeeds
        and result.end == end
        and result.kind is :executable_comment(has_marker)
        and has_marker == @has_marker_before_closer(opener.end, comment.close)
    } else {
      fails
    }
  }

  claim if @winning_opener(start) is some(opener) and opener.rule is :placeholder(_) {
    succeeds and result.kind == :placeholder(opener.end) and @is_word(opener.end, result.end)
  }

  // Nothing else is a comment, a string or a placeholder, and nothing else is taken for a space.
  claim if @winning_opener(start) is none {
    succeeds and match result.kind {
      :space => every at in start..result.end {
        spaces.has(@script[at]) and not @terminator_wins_at(at) and @longest_opener(at) is none
      }
      :terminator => @script.bytes[start..result.end] == @terminator.bytes
      :word => @is_word(start, result.end) and not @terminator_wins_at(start)
      :symbol => result.end == start + 1
        and not spaces.has(@script[start])
        and not @terminator_wins_at(start)
      else => false
    }
  }

  @token_from(start, @lead_at(start))
}

inline fn Lexer.lead_at(self, start: Size) -> Lead {
  require start < @script.size

  if @terminator_wins_at(start) { return :terminator }
  if @longest_opener(start) is some(opener) { return :opener(opener) }
  if spaces.has(@script[start]) { :space } else { :plain }
}

inline fn Lexer.token_from(self, start: Size, lead: Lead) -> Token fails ScriptError {
  match lead {
    :terminator => Token { kind: :terminator, start, end: start + @terminator.size }
    :opener(opener) => if opener.rule is :block_comment(comment) and comment.form is :executable {
      @executable_comment(start, opener.end, comment)
    } else {
      @opened_token(start, opener)
    }
    :space => Token { kind: :space, start, end: @space_end(start + 1) }
    :plain => @plain_token(start)
  }
}

// The opener that starts here, unless the terminator comes first.
spec fn Lexer.winning_opener(self, start: Size) -> Opener? {
  require start < @script.size

  if @terminator_wins_at(start) { none } else { @longest_opener(start) }
}

spec fn Lexer.tagged_closer(self, start: Int, inside: Int, string: TaggedString) -> [u8] {
  require 0 <= start, inside <= @script.size
  require start + string.open.before.size + string.open.after.size <= inside

  tag = @script.bytes[start + string.open.before.size..inside - string.open.after.size]
  string.close.before.bytes + tag + string.close.after.bytes
}

// Whether the token ends between two characters, and a placeholder's name starts between two.
spec fn Lexer.is_whole(self, token: Token) -> Bool {
  @script.bytes.is_boundary(token.end)
    and if token.kind is :placeholder(name_start) {
      @script.bytes.is_boundary(name_start)
    } else {
      true
    }
}

// Reads a token of a statement, where a client's command is refused if its mark is reserved.
pub fn Lexer.token_in_statement(self, start: Size) -> Token fails ScriptError {
  require start < @script.size
  claim never panics
  claim terminates
  claim if succeeds { result.start == start and start < result.end <= @script.size }
  claim if succeeds and result.kind is :placeholder(name_start) { start < name_start < result.end }
  claim if succeeds { @is_whole(result) }
  claim if @token_ignoring_client(start) fails error { fails error }
  claim if @token_ignoring_client(start) returns token {
    if @has_reserved_mark() and @is_client_command_start(token) {
      fails error and is_error_at(error, @script, start, :misplaced_command)
    } else {
      succeeds and result == token
    }
  }

  token = @token_ignoring_client(start)
  if @client is some(client) and client.is_reserved and @starts_client_command(token) {
    fail error_at(@script, start, :misplaced_command)
  }

  token
}

pub spec fn Lexer.has_reserved_mark(self) -> Bool { @client is some(client) and client.is_reserved }

// Whether a statement can start here.
pub spec fn Lexer.has_code_at(self, at: Int) -> Bool {
  0 <= at < @script.size
    and @token_in_statement(at) returns token
    and token.kind is not :space | :comment | :terminator
}

pub spec fn Lexer.can_stop_at(self, at: Int) -> Bool {
  at == @script.size
    or (0 <= at < @script.size
      and @token_in_statement(at) returns token
      and token.kind is :terminator)
}

// Reads a token where a statement could start. Code is read as the statement will read it.
pub fn Lexer.token_between_statements(self, start: Size) -> Token fails ScriptError {
  require start < @script.size
  claim never panics
  claim terminates
  claim if succeeds { result.start == start and start < result.end <= @script.size }
  claim if succeeds { @is_whole(result) }
  claim if succeeds and not result.is_gap() {
    @token_ignoring_client(start) returns same and same == result
  }

  // A client's comments count here, but not inside code such as an executable comment.
  spec outside = Lexer { ..self, is_between_statements: true }
  spec reader = if outside.starts_gap(start) { outside } else { self }
  claim if reader.token_ignoring_client(start) returns token { succeeds and result == token }
  claim if reader.token_ignoring_client(start) fails error { fails error }

  between = Lexer { ..self, is_between_statements: true }
  lead = between.lead_at(start)
  if lead.is_gap() { between.token_from(start, lead) } else { @token_ignoring_client(start) }
}

fn Lead.is_gap(self) -> Bool {
  match self {
    :terminator | :space => true
    :opener(opener) => opener.rule is :line_comment(_)
      or (opener.rule is :block_comment(comment) and comment.form is not :executable)
    :plain => false
  }
}

// Whether a space, a terminator or a comment that isn't code starts here.
spec fn Lexer.starts_gap(self, start: Size) -> Bool {
  require start < @script.size

  if @terminator_wins_at(start) { return true }
  opener = @longest_opener(start) else return spaces.has(@script[start])
  match opener.rule {
    :line_comment(_) => true
    :block_comment(comment) => comment.form is not :executable
    :quote(_) | :tagged_string(_) | :placeholder(_) => false
  }
}

// Whether the token is code that starts with the client's mark.
pub fn Lexer.starts_client_command(self, token: Token) -> Bool {
  require token.start < @script.size
  claim result == @is_client_command_start(token)

  // This runs at each token, and the first byte nearly always rules the mark out.
  @client is some(client)
    and @script[token.start] == client.mark[0]
    and token.kind is :symbol | :word | :placeholder(_)
    and @script.bytes[token.start..].starts_with(client.mark)
}

pub spec fn Lexer.is_client_command_start(self, token: Token) -> Bool {
  token.kind is not :space
      | :comment
      | :client_comment
      | :quoted
      | :executable_comment(_)
      | :terminator
    and @client is some(client)
    and appears_at(@script, client.mark, token.start)
}

fn Lexer.opened_token(self, start: Size, opener: Opener) -> Token fails ScriptError {
  proved require @holds_opener(start, opener)
  claim if succeeds { @is_whole(result) }

  match opener.rule {
    :quote(quote) => {
      end = enclosures.quote_end(@script, opener.end, quote)
        else fail error_at(@script, start, :unclosed_quote)
      Token { kind: :quoted, start, end }
    }
    :tagged_string(string) => {
      tag = @script.bytes[start + string.open.before.size..opener.end - string.open.after.size]
      end = enclosures.tagged_string_end(@script, opener.end, string.close, tag)
        else fail error_at(@script, start, :unclosed_quote)
      proof utf8_match(@script, string.close.after, end - string.close.after.size)
      Token { kind: :quoted, start, end }
    }
    :line_comment(comment) => {
      Token {
        kind: if comment.only_between_statements { :client_comment } else { :comment },
        start,
        end: enclosures.line_comment_end(@script, opener.end, comment),
      }
    }
    :block_comment(comment) => {
      end = enclosures.block_comment_end(@script, opener.end, comment)
        else fail error_at(@script, start, :unclosed_comment)
      if comment.form is :executable {
        // This one is inside another. Its strings aren't read, so any lookalike counts as a marker.
        Token { kind: :executable_comment(@has_marker_between(opener.end, end)), start, end }
      } else {
        Token { kind: :comment, start, end }
      }
    }
    :placeholder(_) => Token {
      kind: :placeholder(opener.end),
      start,
      end: @word_end(opener.end + 1),
    }
  }
}

pub fn Lexer.plain_token(self, start: Size) -> Token {
  require start < @script.size

  if is_name_byte(@script[start]) {
    Token { kind: :word, start, end: @word_end(start + 1) }
  } else {
    Token { kind: :symbol, start, end: start + 1 }
  }
}

fn Lexer.space_end(self, from: Size) -> Size {
  require from <= @script.size
  claim from <= result <= @script.size and every at in from..result { @is_plain_space(at) }

  for at in from..@script.size {
    if not @is_plain_space(at) { return at }
  }

  @script.size
}

// A terminator or an opener may start with a space or a line break.
fn Lexer.is_plain_space(self, at: Size) -> Bool {
  require at < @script.size

  spaces.has(@script[at]) and not @has_terminator_at(at) and @longest_opener(at) is none
}

fn Lexer.word_end(self, from: Size) -> Size {
  require from <= @script.size
  claim @is_word(from, result) and @script.bytes.is_boundary(result)

  for at in from..@script.size {
    if not is_word_byte(@script[at]) or @cuts_word(at) { return at }
  }

  @script.size
}

spec fn Lexer.is_word(self, start: Int, end: Int) -> Bool {
  0 <= start <= end <= @script.size and every at in start..end { is_word_byte(@script[at]) }
}

// A terminator such as $$ cuts a word short, as in END$$, but GO doesn't cut CARGO.
fn Lexer.cuts_word(self, at: Size) -> Bool {
  require at < @script.size

  not is_ascii_name_byte(@script[at]) and (@has_terminator_at(at) or @has_wide_symbol_at(at))
}
