// The table of rules that describes a dialect, and ready-made tables for common databases.

pub module

// A bit of syntax, such as a quote mark or a terminator.
pub type Mark = Text where not it.is_empty(), "can't be empty"

// One or more keywords or symbols, such as "BEGIN ATOMIC". It matches whole words in either case,
// with any spaces and comments between them.
pub type Phrase = Text where not it.is_empty() and it == it.trim(), "can't be empty or padded"

pub data Dialect {
  rules: List<Rule>,
  blocks: List<Block> = [],
  // The terminator that a script starts with.
  terminator: Mark = ";",
  terminator_commands: List<TerminatorCommand> = [],
  // What the driver wants in place of a named placeholder.
  marker: Marker = :question_mark,
  row_statements: List<RowStatement> = [],
  // The line that ends rows of data. Without one, `split_dump` refuses rows too.
  end_line: Mark? = none,
  client: Client? = none,
  // A comment that starts with one of these, such as `/*+`, is a hint to the planner. The first
  // hint in front of a statement is that statement's start. The rules still say what's a comment
  // and where it ends. The ASCII letters match in either case.
  hint_openers: List<Mark> = [],
}

// Where several rules could start at one place, the longest opener wins. A tie goes to the
// terminator, and then to the later rule, so a rule that's added to a table overrides the table's.
// A terminator that starts with spaces or line breaks also loses to an opener that starts after
// those and reaches past its end. The ASCII letters in an opener match in either case. An opener
// that starts with a letter, a digit, _ or $ isn't found in the middle of a word.
pub type Rule =
  | quote(Quote)
  | tagged_string(TaggedString)
  | line_comment(LineComment)
  | block_comment(BlockComment)
  | placeholder(PlaceholderPrefix)

// A string or a quoted name.
pub data Quote {
  open: Mark,
  close: Mark,
  // Whether two closers in a row stand for one, as in 'it''s'.
  has_doubling: Bool = true,
  // Whether a backslash escapes the character after it, as in 'it\'s'.
  has_backslashes: Bool = false,
  continuation: Continuation? = none,
}

// How a string goes on after its closer, with the same escapes. In Postgres, '…' on a later line is
// more of an E'…' string. Only spaces and line comments come between, with at least one line break.
pub data Continuation { open: Mark, line_comment: Mark }

// A raw string whose closer repeats its opener's tag exactly, as in $body$ … $body$. The tag is
// made of letters, digits and underscores, doesn't start with a digit, and may be empty.
pub data TaggedString { open: TagFrame, close: TagFrame }

// What's written on each side of a tag.
pub data TagFrame { before: Mark, after: Mark }

// A comment that runs to the end of its line.
pub data LineComment {
  open: Mark,
  // Whether the opener counts only before a space or a line's end. In MySQL, 1--1 is a subtraction.
  needs_space: Bool = false,
  // Whether a carriage return ends the comment, as a line feed always does.
  ends_at_return: Bool = false,
  // Whether it's only a comment where a statement could start, as # is to SQLite's client. The
  // server doesn't know it, so it's never in a statement's text, is no hint, and drops any hint
  // before it.
  only_between_statements: Bool = false,
}

pub data BlockComment { open: Mark, close: Mark, form: CommentForm = :flat }

pub type CommentForm =
  // It ends at the first closer.
  | flat
  // Each opener inside it needs a closer of its own.
  | nested
  // The server runs what's inside, as with MySQL's /*! … */. It's kept as code, and a closer in one
  // of its own strings or comments doesn't end it.
  | executable

// What comes before a placeholder's name, such as the colon in :id.
pub data PlaceholderPrefix {
  mark: Mark,
  // Whether the dialect has no other use for the mark. If it has, the mark starts no placeholder
  // after itself (x::int), straight after a value (xs[1:n], label:LOOP) or before a digit or a
  // dollar sign (xs[:2], xs[:$1]).
  is_reserved: Bool = false,
}

// A part of a statement in which the terminator doesn't count. Blocks nest, and a closer only
// counts if it's one of the innermost block's.
pub data Block {
  open: List<Phrase>,
  close: List<Phrase>,
  // Phrases that start like an opener or a closer and are neither, such as "BEGIN TRANSACTION",
  // "BEGIN;" or "END IF". They only count for this block, so each that END closes needs "END IF".
  lookalikes: List<Phrase> = [],
}

// A line that changes the terminator, such as `DELIMITER //`. It only counts between statements,
// and isn't returned as one.
pub data TerminatorCommand {
  keyword: Phrase,
  // Whether the command has to end with the old terminator, as Firebird's `SET TERM ^ ;` does. If
  // not, that's still part of the command if it comes next on the line, has a space or the line's
  // end after it, and opens no comment.
  is_terminated: Bool = false,
  // The most bytes in a new terminator. Each symbol is compared with it, so a script that could set
  // a huge one could take minutes to split.
  max_size: Size = 64,
}

// A statement that's followed by rows of data, such as `COPY t FROM stdin`. A row could pass for
// code, so `split` refuses a script that has anything but spaces after such a statement's
// terminator.
pub data RowStatement {
  // What the statement's code starts with.
  keyword: Phrase,
  // What it also has, anywhere outside parentheses.
  phrase: Phrase,
}

// The commands that a script has for the database's own client, such as psql's `\connect shop`.
pub data Client {
  // What starts a command, where a statement could otherwise start. The command runs to its line's
  // end. A terminator, a string or a comment that starts at the same place wins over the mark.
  mark: Mark,
  // Whether the dialect has no other use for the mark. If so, a statement with it in its code is
  // refused, since the client would find a command there.
  is_reserved: Bool = false,
  row_commands: List<RowCommand> = [],
}

// A client's command that's followed by rows of data, such as `\copy t from stdin`.
pub data RowCommand {
  // It matches the command's whole name, with its ASCII letters in either case.
  name: Mark,
  // What the argument also has to have, outside parentheses. That's read as a statement is, as far
  // as its terminator, or a quote or a comment that's left open. The phrase only counts if a space,
  // a tab, the terminator or the line's end follows it.
  phrase: Phrase? = none,
}

// The forms of positional marker: ?, ?1, $1, :1 and @p1.
pub table Marker  | prefix: Str | is_numbered: Bool {
  question_mark   | "?"         | false
  question_number | "?"         | true
  dollar_number   | "$"         | true
  colon_number    | ":"         | true
  at_p_number     | "@p"        | true
}

const dollars = TagFrame { before: "$", after: "$" }

pub const postgres: Dialect = Dialect {
  rules: [
    :quote(Quote { open: "'", close: "'" }),
    :quote(Quote {
      open: "E'",
      close: "'",
      has_backslashes: true,
      continuation: Continuation { open: "'", line_comment: "--" },
    }),
    :quote(Quote { open: `"`, close: `"` }),
    :tagged_string(TaggedString { open: dollars, close: dollars }),
    :line_comment(LineComment { open: "--", ends_at_return: true }),
    :block_comment(BlockComment { open: "/*", close: "*/", form: :nested }),
    :placeholder(PlaceholderPrefix { mark: ":" }),
  ],
  blocks: [
    // CREATE RULE has a list of statements in parentheses.
    Block { open: ["("], close: [")"] },
    // Only the body's own END follows a semicolon, so CASE … END and `AS end` need no rule.
    Block { open: ["BEGIN ATOMIC"], close: ["; END"], lookalikes: ["BEGIN ATOMIC END"] },
  ],
  marker: :dollar_number,
  row_statements: [
    RowStatement { keyword: "COPY", phrase: "FROM STDIN" },
    // The grammar takes either word for the client, whichever way the rows go.
    RowStatement { keyword: "COPY", phrase: "FROM STDOUT" },
  ],
  end_line: `\.`,
  client: Client {
    mark: `\`,
    is_reserved: true,
    row_commands: [
      RowCommand { name: "copy", phrase: "FROM STDIN" },
      RowCommand { name: "copy", phrase: "FROM STDOUT" },
    ],
  },
  hint_openers: ["/*+"],
}

// Like MySQL's own client, this knows no blocks, so a routine's body needs a DELIMITER line.
pub const mysql: Dialect = Dialect {
  rules: [
    :quote(Quote { open: "'", close: "'", has_backslashes: true }),
    :quote(Quote { open: `"`, close: `"`, has_backslashes: true }),
    :quote(Quote { open: "`", close: "`" }),
    // The client needs no space. The server's rule comes later, so it wins where both fit.
    :line_comment(LineComment { open: "--", only_between_statements: true }),
    :line_comment(LineComment { open: "--", needs_space: true }),
    :line_comment(LineComment { open: "#" }),
    :block_comment(BlockComment { open: "/*", close: "*/" }),
    :block_comment(BlockComment { open: "/*!", close: "*/", form: :executable }),
    :block_comment(BlockComment { open: "/*M!", close: "*/", form: :executable }),  // MariaDB
    :placeholder(PlaceholderPrefix { mark: ":" }),
  ],
  terminator_commands: [TerminatorCommand { keyword: "DELIMITER" }],
}

pub const sqlite: Dialect = Dialect {
  rules: [
    :quote(Quote { open: "'", close: "'" }),
    :quote(Quote { open: `"`, close: `"` }),
    :quote(Quote { open: "`", close: "`" }),
    :quote(Quote { open: "[", close: "]", has_doubling: false }),
    :line_comment(LineComment { open: "--" }),
    :block_comment(BlockComment { open: "/*", close: "*/" }),
    :placeholder(PlaceholderPrefix { mark: ":", is_reserved: true }),
    :placeholder(PlaceholderPrefix { mark: "@", is_reserved: true }),
    :placeholder(PlaceholderPrefix { mark: "$", is_reserved: true }),
    // SQLite's manual leaves this one out, but SQLite gives it a number like the others.
    :placeholder(PlaceholderPrefix { mark: "#", is_reserved: true }),
    // This comes after the placeholder, so that it wins where both fit.
    :line_comment(LineComment { open: "#", only_between_statements: true }),
  ],
  blocks: [
    // BEGIN and END are valid column names, so a trigger is known by what no name can be part of.
    Block {
      open: ["CREATE TRIGGER", "CREATE TEMP TRIGGER", "CREATE TEMPORARY TRIGGER"],
      close: ["; END"],
    },
  ],
  client: Client { mark: "." },
}
