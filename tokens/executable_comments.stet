// Reads a comment such as MySQL's /*! … */, which is one token although the server runs its code.

part of tokens

fn Lexer.executable_comment(self, start: Size, inside: Size, comment: BlockComment) -> Token
    fails ScriptError {
  require start <= @script.size

  var at = inside, has_marker = false
  while at < @script.size {
    invariant @executable_end(at, comment.close) == @executable_end(inside, comment.close)
    invariant @has_marker_before_closer(inside, comment.close)
      == (has_marker or @has_marker_before_closer(at, comment.close))

    if @script.bytes[at..].starts_with(comment.close) {
      return Token { kind: :executable_comment(has_marker), start, end: at + comment.close.size }
    }

    token = @token_in_executable(at)
    if @holds_marker_as_sent(token) { has_marker = true }
    at = token.end
  }

  fail error_at(@script, start, :unclosed_comment)
}

// Just after the first closer that comes between two inner tokens, if they can be read that far.
spec fn Lexer.executable_end(self, at: Int, close: [u8]) -> Int? {
  decreases max(@script.size - at, 0)

  if at < 0 or at >= @script.size { return none }
  if appears_at(@script, close, at) { return at + close.size }
  if @token_in_executable(at) returns token { @executable_end(token.end, close) } else { none }
}

spec fn Lexer.has_marker_before_closer(self, at: Int, close: [u8]) -> Bool {
  decreases max(@script.size - at, 0)

  0 <= at < @script.size
    and not appears_at(@script, close, at)
    and @token_in_executable(at) returns token
    and (@holds_marker_as_sent(token) or @has_marker_before_closer(token.end, close))
}

// Reads a token inside an executable comment, where the terminator means nothing.
fn Lexer.token_in_executable(self, start: Size) -> Token fails ScriptError {
  require start < @script.size
  claim never panics
  claim terminates
  claim if succeeds { result.start == start and start < result.end <= @script.size }

  if @longest_opener(start) is some(opener) {
    @opened_token(start, opener)
  } else {
    @plain_token(start)
  }
}
