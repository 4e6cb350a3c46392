// Finds positional markers, such as ? and $1, where a server would read them.

part of tokens

// Whether the token has a marker that rewriting would leave. A placeholder has none, even if it's
// spelled like one, since it will be replaced.
pub fn Lexer.holds_marker_before_rewriting(self, token: Token) -> Bool {
  require token.end <= @script.size
  claim if token.kind is :symbol | :terminator {
    result == any at in token.start..token.end { @is_marker_at(at) }
  }

  claim if token.kind is :executable_comment(has_marker) { result == has_marker }
  claim if token.kind is not :symbol | :terminator | :executable_comment(_) { not result }

  match token.kind {
    // A terminator stays in its statement if a block is open.
    :symbol | :terminator => @has_marker_between(token.start, token.end)
    :executable_comment(has_marker) => has_marker
    :space | :comment | :client_comment | :quoted | :placeholder(_) | :word => false
  }
}

// Whether the token has a marker if it goes to the server as it is. Then a placeholder that's
// spelled like one, as SQLite's $1 may be, counts too.
pub fn Lexer.holds_marker_as_sent(self, token: Token) -> Bool {
  require token.start < token.end <= @script.size
  claim if token.kind is :placeholder(_) { result == @is_marker_at(token.start) }
  claim if token.kind is not :placeholder(_) { result == @holds_marker_before_rewriting(token) }

  if token.kind is :placeholder(_) {
    @has_marker_at(token.start)
  } else {
    @holds_marker_before_rewriting(token)
  }
}

// Where a server finds the markers in the text. It's none if something is left unclosed, or if a
// marker is in an executable comment.
pub fn Lexer.marker_starts(self) -> List<Size>? {
  claim never panics
  claim terminates
  claim (result is not none) == @can_find_markers()
  claim if result is some(starts) { starts == @markers_before(@script.size) }

  var starts = List<Size>(), at = 0
  while at < @script.size {
    invariant starts == @markers_before(at)
    invariant every token in @tokens(0, at) { token.kind is not :executable_comment(true) }
    invariant @reaches(0, @script.size) == @reaches(at, @script.size)
    invariant @tokens(0, @script.size) == @tokens(0, at) + @tokens(at, @script.size)

    token = @token_in_statement(at) catch _ { return none }
    proof one_more_token(self, 0, token)
    if token.kind is :executable_comment(true) { return none }
    if token.kind is :terminator {
      starts.append(@marker_starts_between(at, token.end))
    } else if @holds_marker_as_sent(token) {
      starts.push(at)
    }

    at = token.end
  }

  starts
}

// Whether the whole text can be read, and has no marker in an executable comment.
pub spec fn Lexer.can_find_markers(self) -> Bool {
  @reaches(0, @script.size)
    and every token in @tokens(0, @script.size) { token.kind is not :executable_comment(true) }
}

pub spec fn Lexer.markers_before(self, end: Int) -> [Int] {
  @tokens(0, end).flat_map(token => @markers_in(token))
}

spec fn Lexer.markers_in(self, token: Token) -> [Int] {
  require token.start < token.end <= @script.size

  if token.kind is :terminator {
    range_list(token.start, token.end).filter(at => @is_marker_at(at))
  } else if @holds_marker_as_sent(token) {
    [token.start]
  } else {
    []
  }
}

// The server knows nothing of the terminator, so a marker counts anywhere in one.
fn Lexer.marker_starts_between(self, start: Size, end: Size) -> List<Size> {
  require start <= end <= @script.size
  claim result == range_list(start, end).filter(at => @is_marker_at(at))

  var starts = List<Size>()
  for at in start..end {
    if @has_marker_at(at) { starts.push(at) }
  }

  starts
}

fn Lexer.has_marker_between(self, start: Size, end: Size) -> Bool {
  require end <= @script.size
  claim result == any at in start..end { @is_marker_at(at) }

  for at in start..end {
    if @has_marker_at(at) { return true }
  }

  false
}

// A driver that takes ?1 also takes a bare question mark.
fn Lexer.has_marker_at(self, at: Size) -> Bool {
  require at < @script.size
  claim result == @is_marker_at(at)

  end = @mark_end(at, @marker.prefix) else return false
  if @marker.prefix == "?" { return true }
  has_number = @script.get(end) is some(next) and next.is_digit()
  has_number and (@marker is not :at_p_number or @is_number(end))
}

spec fn Lexer.is_marker_at(self, at: Int) -> Bool {
  has_number = @script.get(at + @marker.prefix.size) is some('0'..='9')
  appears_in_any_case(@script, @marker.prefix, at) and match @marker {
    :question_mark | :question_number => true
    :dollar_number | :colon_number => has_number
    :at_p_number => has_number and @is_number(at + 2)
  }
}

// Whether the rest of a word is all digits. @p1_total is a variable, and not the marker @p1.
fn Lexer.is_number(self, start: Size) -> Bool {
  require start <= @script.size
  claim never panics
  claim terminates

  @script.bytes[start..@word_end(start)].all(byte => byte.is_digit())
}
