// The ways in which a script can be refused.

import ./lines { count_line_breaks, line_at }

pub table Problem   | message: Str {
  unclosed_quote    | "this quote is never closed"
  unclosed_comment  | "this comment is never closed"
  unclosed_block    | "this block is never closed"
  malformed_command | "this line doesn't give a new terminator in the form that the dialect needs"
  long_terminator   | "this line's terminator is longer than the command's max_size"
  rows_follow       | "rows of data follow this statement"
  unended_rows      | "the rows of data that follow have no end line"
  misplaced_command | "a client's command can't be part of a statement"
  stray_end_line    | "this end line has no rows of data before it"
}

// The line counts from 1, and the offset counts bytes from 0. Both are of the construct's opener.
pub data ScriptError { problem: Problem, line: Int, offset: Size }

ScriptError is Shown {
  fn text(self) -> Text { "line {@line}: {@problem.message}" }
}

pub fn error_at(script: [u8], offset: Size, problem: Problem) -> ScriptError {
  require offset <= script.size
  claim is_error_at(result, script, offset, problem)

  ScriptError { problem, line: 1 + count_line_breaks(script[..offset]), offset }
}

pub spec fn is_error_at(error: ScriptError, script: [u8], offset: Int, problem: Problem) -> Bool {
  error.problem == problem
    and error.offset == offset
    and offset <= script.size
    and error.line == line_at(script, offset)
}
