// Reads a script one token at a time. A whole string or comment is a single token, which is what
// hides its contents from the rest of the package.

part tokens/openers, tokens/runs, tokens/terminators

import unicode

import ./dialect {
  BlockComment, Client, Mark, Marker, PlaceholderPrefix, Rule, TagFrame, TaggedString,
}
import ./enclosures { ends_at_first, ends_comment, ends_with_line }
import ./problems { ScriptError, error_at, is_error_at }
import ./words {
  appears_in_any_case, ends_with_mark, has_order_mark_at, is_ascii_name_byte, is_name_byte,
  is_word_byte, spaces,
}

pub type Kind =
  | space
  | comment
  // A comment that only counts between statements.
  | client_comment
  | quoted
  // It holds whether the code inside it has a positional marker.
  | executable_comment(Bool)
  // It holds the offset of the name.
  | placeholder(Size)
  | terminator
  | word
  | symbol

pub data Token { kind: Kind, start: Size, end: Size }

// Whether the token means nothing to the server.
pub fn Token.is_blank(self) -> Bool { @kind is :space | :comment }

// Whether the token is passed over where a statement could start.
pub fn Token.is_gap(self) -> Bool {
  claim result == (@kind is :space | :comment | :client_comment | :terminator)

  @is_blank() or @kind is :client_comment | :terminator
}

pub data Lexer {
  script: Str,
  rules: [Rule],
  terminator: Mark,
  // Where reading last began afresh: after a terminator command, or a skipped byte order mark.
  origin: Size,
  marker: Marker,
  // It's none for text that no client reads.
  client: read Client? = none,
  // Whether a statement could start here, so that a client's comments count.
  is_between_statements: Bool = false,
}

// Reads a token of a statement, where a client's command is refused if its mark is reserved.
pub fn Lexer.token_at(self, start: Size) -> Token fails ScriptError {
  require start < @script.size
  claim never panics
  claim terminates
  claim if succeeds { result.start == start and start < result.end <= @script.size }
  claim if succeeds and result.kind is :placeholder(name_start) { start < name_start < result.end }
  claim if succeeds { @is_whole(result) }
  claim if @any_token_at(start) fails error { fails error }
  claim if @any_token_at(start) returns token {
    if @has_reserved_mark() and @is_command_start(token) {
      fails error and is_error_at(error, @script, start, :misplaced_command)
    } else {
      succeeds and result == token
    }
  }

  token = @any_token_at(start)
  if @client is some(client) and client.is_reserved and @starts_command(token) {
    fail error_at(@script, start, :misplaced_command)
  }

  token
}

// Whether the token is code that starts with the client's mark.
pub fn Lexer.starts_command(self, token: Token) -> Bool {
  require token.start < @script.size
  claim result == @is_command_start(token)

  // This runs at each token, and the first byte nearly always rules the mark out.
  @client is some(client)
    and @script[token.start] == client.mark[0]
    and token.kind is :symbol | :word | :placeholder(_)
    and @script.bytes[token.start..].starts_with(client.mark)
}

// Reads a token where a statement could start. Code is read as the statement will read it.
pub fn Lexer.token_between_statements(self, start: Size) -> Token fails ScriptError {
  require start < @script.size
  claim never panics
  claim terminates
  claim if succeeds { result.start == start and start < result.end <= @script.size }
  claim if succeeds { @is_whole(result) }
  claim if succeeds and not result.is_gap() { @any_token_at(start) returns same and same == result }

  // A client's comments count here, but not inside code such as an executable comment.
  spec outside = Lexer { ..self, is_between_statements: true }
  spec reader = if outside.starts_gap(start) { outside } else { self }
  claim if reader.any_token_at(start) returns token { succeeds and result == token }
  claim if reader.any_token_at(start) fails error { fails error }

  between = Lexer { ..self, is_between_statements: true }
  if between.terminator_wins_at(start) {
    return Token { kind: :terminator, start, end: start + @terminator.size }
  }

  match between.longest_opener(start) {
    some(opener) if is_plain_comment(opener.rule) => between.opened_token(start, opener)
    none if spaces.has(@script[start]) => Token {
      kind: :space,
      start,
      end: between.space_end(start + 1),
    }
    else => @any_token_at(start)
  }
}

fn is_plain_comment(rule: Rule) -> Bool {
  rule is :line_comment(_) or (rule is :block_comment(comment) and comment.form is not :executable)
}

// Reads a token that may be the start of a client's command.
pub fn Lexer.any_token_at(self, start: Size) -> Token fails ScriptError {
  require start < @script.size
  claim never panics
  claim terminates
  claim if succeeds { result.start == start and start < result.end <= @script.size }
  claim if succeeds and result.kind is :placeholder(name_start) { start < name_start < result.end }
  claim if succeeds { @is_whole(result) }

  // Nothing inside a statement is a client's comment.
  claim if succeeds and result.kind is :client_comment { @is_between_statements }

  // A terminator never takes just the start of an opener, which would turn what that opens to code.
  claim if succeeds and result.kind is :terminator { not @cuts_opener(start, result.end) }

  // A quote is one token as far as its closer, and is an error if it has none.
  claim if @winning_opener(start) is some(opener) and opener.rule is :quote(quote) {
    closer = enclosures.closer_of(@script, opener.end, quote)
    if closer == @script.size {
      fails error and is_error_at(error, @script, start, :unclosed_quote)
    } else {
      succeeds and result.kind is :quoted and result.end == closer + quote.close.size
    }
  }

  // So is a tagged string, whose closer has the opener's tag.
  claim if @winning_opener(start) is some(opener) and opener.rule is :tagged_string(string) {
    closer = @tagged_closer(start, opener.end, string)
    if succeeds {
      result.kind is :quoted and ends_at_first(@script, opener.end, closer, result.end)
    } else {
      fails error
        and is_error_at(error, @script, start, :unclosed_quote)
        and ends_at_first(@script, opener.end, closer, none)
    }
  }

  claim if @winning_opener(start) is some(opener) and opener.rule is :line_comment(comment) {
    succeeds
      and result.kind == (if comment.only_between_statements { :client_comment } else { :comment })
      and ends_with_line(@script, opener.end, comment, result.end)
  }

  claim if @winning_opener(start) is some(opener)
      and opener.rule is :block_comment(comment)
      and comment.form is not :executable {
    if succeeds {
      result.kind is :comment and ends_comment(@script, opener.end, comment, result.end)
    } else {
      fails error
        and is_error_at(error, @script, start, :unclosed_comment)
        and ends_comment(@script, opener.end, comment, none)
    }
  }

  // An executable comment runs to the first closer that's outside its own strings and comments.
  claim if @winning_opener(start) is some(opener)
      and opener.rule is :block_comment(comment)
      and comment.form is :executable {
    if @executable_end(opener.end, comment.close) is some(end) {
      succeeds
        and result.end == end
        and result.kind is :executable_comment(has_marker)
        and has_marker == @has_marker_before_closer(opener.end, comment.close)
    } else {
      fails
    }
  }

  claim if @winning_opener(start) is some(opener) and opener.rule is :placeholder(_) {
    succeeds and result.kind == :placeholder(opener.end) and @is_word(opener.end, result.end)
  }

  // Nothing else is a comment, a string or a placeholder, and nothing else is taken for a space.
  claim if @winning_opener(start) is none {
    succeeds and match result.kind {
      :space => every at in start..result.end {
        spaces.has(@script[at]) and not @terminator_wins_at(at) and @longest_opener(at) is none
      }
      :terminator => @script.bytes[start..result.end] == @terminator.bytes
      :word => @is_word(start, result.end) and not @terminator_wins_at(start)
      :symbol => result.end == start + 1
        and not spaces.has(@script[start])
        and not @terminator_wins_at(start)
      else => false
    }
  }

  if @terminator_wins_at(start) {
    Token { kind: :terminator, start, end: start + @terminator.size }
  } else if @longest_opener(start) is some(found) {
    if found.rule is :block_comment(comment) and comment.form is :executable {
      @executable_comment(start, found.end, comment)
    } else {
      @opened_token(start, found)
    }
  } else if spaces.has(@script[start]) {
    Token { kind: :space, start, end: @space_end(start + 1) }
  } else {
    @plain_token(start)
  }
}

// Whether the server would find a positional marker in the token, once placeholders are rewritten.
pub fn Lexer.holds_marker(self, token: Token) -> Bool {
  require token.end <= @script.size
  claim if token.kind is :symbol | :terminator {
    result == any at in token.start..token.end { @is_marker_at(at) }
  }

  claim if token.kind is :executable_comment(has_marker) { result == has_marker }
  claim if token.kind is not :symbol | :terminator | :executable_comment(_) { not result }

  match token.kind {
    // A terminator stays in its statement if a block is open.
    :symbol | :terminator => @has_marker_between(token.start, token.end)
    :executable_comment(has_marker) => has_marker
    :space | :comment | :client_comment | :quoted | :placeholder(_) | :word => false
  }
}

// Where a server finds the markers in the text. It's none if something is left unclosed, or if a
// marker is in an executable comment.
pub fn Lexer.marker_starts(self) -> List<Size>? {
  claim never panics
  claim terminates
  claim (result is not none) == @can_find_markers()
  claim if result is some(starts) { starts == @markers_before(@script.size) }

  var starts = List<Size>(), at = 0
  while at < @script.size {
    invariant starts == @markers_before(at)
    invariant every token in @tokens(0, at) { token.kind is not :executable_comment(true) }
    invariant @reaches(0, @script.size) == @reaches(at, @script.size)
    invariant @tokens(0, @script.size) == @tokens(0, at) + @tokens(at, @script.size)

    token = @token_at(at) catch _ { return none }
    proof one_more_token(self, 0, token)
    if token.kind is :executable_comment(true) { return none }
    if token.kind is :terminator {
      starts.append(@marker_starts_between(at, token.end))
    } else if @holds_final_marker(token) {
      starts.push(at)
    }

    at = token.end
  }

  starts
}

// The server knows nothing of the terminator, so a marker counts anywhere in one.
fn Lexer.marker_starts_between(self, start: Size, end: Size) -> List<Size> {
  require start <= end <= @script.size
  claim result == range_list(start, end).filter(at => @is_marker_at(at))

  var starts = List<Size>()
  for at in start..end {
    if @has_marker_at(at) { starts.push(at) }
  }

  starts
}

fn Lexer.has_marker_between(self, start: Size, end: Size) -> Bool {
  require end <= @script.size
  claim result == any at in start..end { @is_marker_at(at) }

  for at in start..end {
    if @has_marker_at(at) { return true }
  }

  false
}

// A driver that takes ?1 also takes a bare question mark.
fn Lexer.has_marker_at(self, at: Size) -> Bool {
  require at < @script.size
  claim result == @is_marker_at(at)

  end = @mark_end(at, @marker.prefix) else return false
  if @marker.prefix == "?" { return true }
  has_number = @script.get(end) is some(next) and next.is_digit()
  has_number and (@marker is not :at_p_number or @is_number(end))
}

// Whether the rest of a word is all digits. @p1_total is a variable, and not the marker @p1.
fn Lexer.is_number(self, start: Size) -> Bool {
  require start <= @script.size
  claim never panics
  claim terminates

  @script.bytes[start..@word_end(start)].all(byte => byte.is_digit())
}

fn Lexer.opened_token(self, start: Size, opener: Opener) -> Token fails ScriptError {
  proved require @holds_opener(start, opener)
  claim if succeeds { @is_whole(result) }

  match opener.rule {
    :quote(quote) => {
      end = enclosures.quote_end(@script, opener.end, quote)
        else fail error_at(@script, start, :unclosed_quote)
      Token { kind: :quoted, start, end }
    }
    :tagged_string(string) => {
      tag = @script.bytes[start + string.open.before.size..opener.end - string.open.after.size]
      end = enclosures.tagged_string_end(@script, opener.end, string.close, tag)
        else fail error_at(@script, start, :unclosed_quote)
      proof utf8_match(@script, string.close.after, end - string.close.after.size)
      Token { kind: :quoted, start, end }
    }
    :line_comment(comment) => {
      Token {
        kind: if comment.only_between_statements { :client_comment } else { :comment },
        start,
        end: enclosures.line_comment_end(@script, opener.end, comment),
      }
    }
    :block_comment(comment) => {
      end = enclosures.block_comment_end(@script, opener.end, comment)
        else fail error_at(@script, start, :unclosed_comment)
      if comment.form is :executable {
        // This one is inside another. Its strings aren't read, so any lookalike counts as a marker.
        Token { kind: :executable_comment(@has_marker_between(opener.end, end)), start, end }
      } else {
        Token { kind: :comment, start, end }
      }
    }
    :placeholder(_) => Token {
      kind: :placeholder(opener.end),
      start,
      end: @word_end(opener.end + 1),
    }
  }
}

fn Lexer.executable_comment(self, start: Size, inside: Size, comment: BlockComment) -> Token
    fails ScriptError {
  require start <= @script.size

  var at = inside, has_marker = false
  while at < @script.size {
    invariant @executable_end(at, comment.close) == @executable_end(inside, comment.close)
    invariant @has_marker_before_closer(inside, comment.close)
      == (has_marker or @has_marker_before_closer(at, comment.close))

    if @script.bytes[at..].starts_with(comment.close) {
      return Token { kind: :executable_comment(has_marker), start, end: at + comment.close.size }
    }

    token = @inner_token_at(at)
    if @holds_final_marker(token) { has_marker = true }
    at = token.end
  }

  fail error_at(@script, start, :unclosed_comment)
}

// Reads a token inside an executable comment, where the terminator means nothing.
fn Lexer.inner_token_at(self, start: Size) -> Token fails ScriptError {
  require start < @script.size
  claim never panics
  claim terminates
  claim if succeeds { result.start == start and start < result.end <= @script.size }

  if @longest_opener(start) is some(opener) {
    @opened_token(start, opener)
  } else {
    @plain_token(start)
  }
}

// For code that goes to the server as it is, where a placeholder such as $1 is a marker.
pub fn Lexer.holds_final_marker(self, token: Token) -> Bool {
  require token.start < token.end <= @script.size
  claim if token.kind is :placeholder(_) { result == @is_marker_at(token.start) }
  claim if token.kind is not :placeholder(_) { result == @holds_marker(token) }

  if token.kind is :placeholder(_) { @has_marker_at(token.start) } else { @holds_marker(token) }
}

pub fn Lexer.plain_token(self, start: Size) -> Token {
  require start < @script.size

  if is_name_byte(@script[start]) {
    Token { kind: :word, start, end: @word_end(start + 1) }
  } else {
    Token { kind: :symbol, start, end: start + 1 }
  }
}

fn Lexer.space_end(self, from: Size) -> Size {
  require from <= @script.size
  claim from <= result <= @script.size and every at in from..result { @is_plain_space(at) }

  for at in from..@script.size {
    if not @is_plain_space(at) { return at }
  }

  @script.size
}

// A terminator or an opener may start with a space or a line break.
fn Lexer.is_plain_space(self, at: Size) -> Bool {
  require at < @script.size

  spaces.has(@script[at]) and not @has_terminator_at(at) and @longest_opener(at) is none
}

fn Lexer.word_end(self, from: Size) -> Size {
  require from <= @script.size
  claim @is_word(from, result) and @script.bytes.is_boundary(result)

  for at in from..@script.size {
    if not is_word_byte(@script[at]) or @cuts_word(at) { return at }
  }

  @script.size
}

// A terminator such as $$ cuts a word short, as in END$$, but GO doesn't cut CARGO.
fn Lexer.cuts_word(self, at: Size) -> Bool {
  require at < @script.size

  not is_ascii_name_byte(@script[at]) and (@has_terminator_at(at) or @has_wide_symbol_at(at))
}

pub spec fn Lexer.has_reserved_mark(self) -> Bool { @client is some(client) and client.is_reserved }

pub spec fn Lexer.is_command_start(self, token: Token) -> Bool {
  token.kind is not :space
      | :comment
      | :client_comment
      | :quoted
      | :executable_comment(_)
      | :terminator
    and @client is some(client)
    and appears_at(@script, client.mark, token.start)
}

// Whether a statement can start here.
pub spec fn Lexer.has_code_at(self, at: Int) -> Bool {
  0 <= at < @script.size
    and @token_at(at) returns token
    and token.kind is not :space | :comment | :terminator
}

// Whether the whole text can be read, and has no marker in an executable comment.
pub spec fn Lexer.can_find_markers(self) -> Bool {
  @reaches(0, @script.size)
    and every token in @tokens(0, @script.size) { token.kind is not :executable_comment(true) }
}

pub spec fn Lexer.markers_before(self, end: Int) -> [Int] {
  @tokens(0, end).flat_map(token => @markers_in(token))
}

spec fn Lexer.markers_in(self, token: Token) -> [Int] {
  require token.start < token.end <= @script.size

  if token.kind is :terminator {
    range_list(token.start, token.end).filter(at => @is_marker_at(at))
  } else if @holds_final_marker(token) {
    [token.start]
  } else {
    []
  }
}

pub spec fn Lexer.can_stop_at(self, at: Int) -> Bool {
  at == @script.size
    or (0 <= at < @script.size and @token_at(at) returns token and token.kind is :terminator)
}

// Just after the first closer that comes between two inner tokens, if they can be read that far.
spec fn Lexer.executable_end(self, at: Int, close: [u8]) -> Int? {
  decreases max(@script.size - at, 0)

  if at < 0 or at >= @script.size { return none }
  if appears_at(@script, close, at) { return at + close.size }
  if @inner_token_at(at) returns token { @executable_end(token.end, close) } else { none }
}

spec fn Lexer.has_marker_before_closer(self, at: Int, close: [u8]) -> Bool {
  decreases max(@script.size - at, 0)

  0 <= at < @script.size
    and not appears_at(@script, close, at)
    and @inner_token_at(at) returns token
    and (@holds_final_marker(token) or @has_marker_before_closer(token.end, close))
}

spec fn Lexer.is_marker_at(self, at: Int) -> Bool {
  has_number = @script.get(at + @marker.prefix.size) is some('0'..='9')
  appears_in_any_case(@script, @marker.prefix, at) and match @marker {
    :question_mark | :question_number => true
    :dollar_number | :colon_number => has_number
    :at_p_number => has_number and @is_number(at + 2)
  }
}

// Whether the token ends between two characters, and a placeholder's name starts between two.
spec fn Lexer.is_whole(self, token: Token) -> Bool {
  @script.bytes.is_boundary(token.end)
    and if token.kind is :placeholder(name_start) {
      @script.bytes.is_boundary(name_start)
    } else {
      true
    }
}

spec fn Lexer.is_word(self, start: Int, end: Int) -> Bool {
  0 <= start <= end <= @script.size and every at in start..end { is_word_byte(@script[at]) }
}

spec fn Lexer.tagged_closer(self, start: Int, inside: Int, string: TaggedString) -> [u8] {
  require 0 <= start, inside <= @script.size
  require start + string.open.before.size + string.open.after.size <= inside

  tag = @script.bytes[start + string.open.before.size..inside - string.open.after.size]
  string.close.before.bytes + tag + string.close.after.bytes
}

// Whether a space, a terminator or a comment that isn't code starts here.
spec fn Lexer.starts_gap(self, start: Size) -> Bool {
  require start < @script.size

  if @terminator_wins_at(start) { return true }
  opener = @longest_opener(start) else return spaces.has(@script[start])
  match opener.rule {
    :line_comment(_) => true
    :block_comment(comment) => comment.form is not :executable
    :quote(_) | :tagged_string(_) | :placeholder(_) => false
  }
}

// The opener that starts here, unless the terminator comes first.
spec fn Lexer.winning_opener(self, start: Size) -> Opener? {
  require start < @script.size

  if @terminator_wins_at(start) { none } else { @longest_opener(start) }
}
