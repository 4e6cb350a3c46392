// A statement, as the package returns it.

pub type Statement {
  // From the first piece of code to the last, without the terminator. Comments between them are
  // kept.
  pub readonly text: Text,
  // The line of the script that the text starts on, counting from 1.
  pub readonly line: Int,
  // Where the text starts in the script, in bytes.
  pub readonly offset: Size,
}

pub fn new_statement(take text: Text, line: Int, offset: Size) -> Statement {
  Statement { text, line, offset }
}
