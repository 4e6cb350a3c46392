// Runs of tokens, in which the claims about statements are written. None of this is built.

part of tokens

// Whether reading whole tokens from one offset arrives exactly at the other, which then can't be
// inside a string or a comment.
pub spec fn Lexer.reaches(self, from: Int, to: Int) -> Bool {
  claim if result { from <= to }
  decreases max(to - from, 0)

  from == to
    or (0 <= from < to <= @script.size
      and @token_in_statement(from) returns token
      and from < token.end
      and @reaches(token.end, to))
}

// Whether there's nothing but whole spaces and comments between the offsets.
pub spec fn Lexer.is_blank_between(self, from: Int, to: Int) -> Bool {
  claim if result { @reaches(from, to) }
  decreases max(to - from, 0)

  from == to
    or (0 <= from < to <= @script.size
      and @token_in_statement(from) returns token
      and token.kind is :space | :comment
      and @is_blank_between(token.end, to))
}

pub proof fn blanks_join(lexer: Lexer, from: Int, middle: Int, to: Int) {
  require lexer.is_blank_between(from, middle), lexer.is_blank_between(middle, to)
  claim lexer.is_blank_between(from, to)
  decreases max(middle - from, 0)

  if from != middle and lexer.token_in_statement(from) returns token {
    blanks_join(lexer, token.end, middle, to)
  }
}

// The tokens that start before `to`, reading from `from`.
pub spec fn Lexer.tokens(self, from: Int, to: Int) -> [Token] {
  claim every token in result { from <= token.start < token.end <= @script.size }
  claim every token in result {
    not (@has_reserved_mark() and @is_client_command_start(token))
  }

  claim if @reaches(from, to) {
    every token in result { token.end <= to }
  }

  decreases max(to - from, 0)

  if 0 <= from < to <= @script.size and @token_in_statement(from) returns token {
    [token] + @tokens(token.end, to)
  } else {
    []
  }
}

pub proof fn one_more_token(lexer: Lexer, from: Int, token: Token) {
  require token.start < lexer.script.size, lexer.reaches(from, token.start)
  require lexer.token_in_statement(token.start) returns same and same == token
  claim lexer.reaches(from, token.end)
  claim lexer.tokens(from, token.end) == lexer.tokens(from, token.start) + [token]
  decreases max(token.start - from, 0)

  if from != token.start and lexer.token_in_statement(from) returns first {
    one_more_token(lexer, first.end, token)
  }
}

pub proof fn runs_join(lexer: Lexer, from: Int, middle: Int, to: Int) {
  require lexer.reaches(from, middle), lexer.reaches(middle, to)
  claim lexer.reaches(from, to)
  claim lexer.tokens(from, to) == lexer.tokens(from, middle) + lexer.tokens(middle, to)
  decreases max(middle - from, 0)

  if from != middle and lexer.token_in_statement(from) returns token {
    runs_join(lexer, token.end, middle, to)
  }
}

// A run of tokens that ends among blanks doesn't end with code.
pub proof fn stays_blank(lexer: Lexer, from: Int, blanks_start: Int, to: Int, blanks_end: Int) {
  require lexer.reaches(from, blanks_start), lexer.reaches(from, to), to <= blanks_end
  require lexer.is_blank_between(blanks_start, blanks_end)
  claim if blanks_start < to {
    lexer.tokens(from, to).last() is some(last) and last.kind is :space | :comment
  }

  decreases max(to - from, 0)

  if blanks_start < to and lexer.token_in_statement(from) returns token {
    stays_blank(lexer, token.end, max(blanks_start, token.end), to, blanks_end)
  }
}
