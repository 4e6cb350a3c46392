// How each database's scripts are written. None of this is read from a dialect's table, so a slip
// in a table makes the generated tests fail.

import ../dialect {
  Block, BlockComment, Dialect, LineComment, PlaceholderPrefix, Quote, TagFrame, TaggedString,
  TerminatorCommand, mysql, postgres, sqlite,
}

// A way to write any text between an opener and a closer, so that it doesn't end early.
pub data Enclosure { open: Text, close: Text, escapes: List<(Text, Text)> = [] }

pub fn Enclosure.unclosed(self, text: Str) -> Text {
  var inside: Text = text
  for (from, to) in @escapes { inside = inside.replace(from, to) }
  @open + inside
}

pub fn Enclosure.around(self, text: Str) -> Text { @unclosed(text) + @close }

pub data Syntax {
  dialect: Dialect,
  first_terminator: Text = ";",
  // Ordinary code, much of which would mean something in another dialect.
  words: List<Text>,
  strings: List<Enclosure>,
  // Whether a string at the start of a line is more of the string before it.
  joins_strings: Bool = false,
  comments: List<Enclosure>,
  // These are comments where a statement could start. Inside one, their openers are code.
  client_comments: List<Enclosure> = [],
  executable_comments: List<Enclosure> = [],
  hints: List<Enclosure> = [],
  prefixes: List<Text>,
  blocks: List<(Text, Text)> = [],
  // Whether a line that changes the terminator is written `SET TERM new old` or `DELIMITER new`.
  terminator_command: CommandForm? = none,
  // Whether rows of data come after `COPY … FROM stdin;`.
  has_copy: Bool = false,
  client_mark: Text? = none,
  marker: Text,
  is_numbered: Bool = false,
}

pub type CommandForm = delimiter | set_term

fn doubled(open: Str, close: Str) -> Enclosure {
  Enclosure { open, close, escapes: [(close, close + close)] }
}

fn backslashed(open: Str, close: Str) -> Enclosure {
  Enclosure { open, close, escapes: [(`\`, `\\`), (close, `\` + close)] }
}

fn doubled_with_backslashes(open: Str, close: Str) -> Enclosure {
  Enclosure { open, close, escapes: [(`\`, `\\`), (close, close + close)] }
}

fn to_line_end(open: Str) -> Enclosure { Enclosure { open, close: "\n", escapes: [("\n", " ")] } }

const flat_comment = Enclosure { open: "/* ", close: " */", escapes: [("*/", "* /")] }

const postgres_syntax = Syntax {
  dialect: postgres,
  words: [
    "a$b", "x::int", "xs[1:n]", "a ? b", "a # b", "`", "@id", "BEGIN x", "BEGIN ATOMIC END",
    "x 'a'\n'\\'",
  ],
  strings: [
    doubled("'", "'"),
    doubled(`"`, `"`),
    backslashed("E'", "'"),
    doubled_with_backslashes("e'", "'"),
    backslashed("E'a'\n'", "'"),
    backslashed("e'' -- it's;\r\n\t--\n ''\r'", "'"),
    Enclosure { open: "$t$", close: "$t$" },
    Enclosure { open: "$$", close: "$$", escapes: [("$", "$ ")] },
  ],
  joins_strings: true,
  comments: [
    Enclosure { open: "--", close: "\n", escapes: [("\n", " "), ("\r", " ")] },
    Enclosure { open: "--", close: "\r", escapes: [("\n", " "), ("\r", " ")] },
    Enclosure { open: "/*!", close: " */", escapes: [("*", " * ")] },
    Enclosure { open: "/* +", close: " /*+ */ */", escapes: [("*", " * ")] },
    Enclosure { open: "/* /* ", close: " */ ; ' */", escapes: [("*", " * ")] },
    Enclosure { open: "/* ", close: " /* ; */ */", escapes: [("*", " * ")] },
    Enclosure { open: "/* /* */ ", close: " */", escapes: [("*", " * ")] },
  ],
  hints: [
    Enclosure { open: "/*+", close: " */", escapes: [("*", " * ")] },
    Enclosure { open: "/*+ /* ", close: " */ ; ' */", escapes: [("*", " * ")] },
  ],
  prefixes: [":"],
  blocks: [("(", ")"), ("begin /**/ Atomic x", ";\nEND")],
  has_copy: true,
  client_mark: `\`,
  marker: "$",
  is_numbered: true,
}

const mysql_syntax = Syntax {
  dialect: mysql,
  words: [
    "a$b", "1--1", "(", "[", "$$", "$1", "@id", "top:LOOP", "@a := 1", "BEGIN", "a DELIMITER",
  ],
  strings: [
    backslashed("'", "'"),
    backslashed(`"`, `"`),
    doubled_with_backslashes("'", "'"),
    doubled_with_backslashes(`"`, `"`),
    doubled("`", "`"),
  ],
  comments: [to_line_end("-- "), to_line_end("--\t"), to_line_end("#"), flat_comment],
  client_comments: [to_line_end("--x"), to_line_end("-----1")],
  executable_comments: [
    Enclosure { open: "/*!50000 ", close: " */" },
    Enclosure { open: "/*M!100100 a; ", close: "*/" },
  ],
  prefixes: [":"],
  terminator_command: :delimiter,
  marker: "?",
}

const sqlite_syntax = Syntax {
  dialect: sqlite,
  words: ["a$b", "(", "]", "BEGIN", "a END", "CREATE TABLE trigger", "DELIMITER //", "$ $", `E'\'`],
  strings: [
    doubled("'", "'"),
    doubled(`"`, `"`),
    doubled("`", "`"),
    Enclosure { open: "[", close: "]", escapes: [("]", "")] },
  ],
  comments: [to_line_end("--"), flat_comment, Enclosure { ..flat_comment, open: "/*!" }],
  client_comments: [to_line_end("#"), to_line_end("##")],
  prefixes: [":", "@", "$", "#"],
  blocks: [
    ("CREATE TRIGGER t BEGIN", "; END"),
    ("create temp\ntrigger t begin", ";/**/end"),
    ("CREATE TEMPORARY TRIGGER t BEGIN", "; -- c\nEnd"),
  ],
  client_mark: ".",
  marker: "?",
}

const made_up: Dialect = Dialect {
  rules: [
    :quote(Quote { open: "'''", close: "'''", has_doubling: false }),
    :quote(Quote { open: "'", close: "'" }),
    :quote(Quote { open: "[", close: "]" }),
    :quote(Quote { open: "«", close: "»", has_doubling: false, has_backslashes: true }),
    :tagged_string(TaggedString {
      open: TagFrame { before: `R"`, after: "(" },
      close: TagFrame { before: ")", after: `"` },
    }),
    :line_comment(LineComment { open: "REM", needs_space: true }),
    :line_comment(LineComment { open: "\n~", only_between_statements: true }),
    :line_comment(LineComment { open: "¶", only_between_statements: true }),
    :block_comment(BlockComment { open: "(*", close: "*)", form: :nested }),
    :block_comment(BlockComment { open: "<%", close: "%>", form: :executable }),
    :placeholder(PlaceholderPrefix { mark: "&" }),
    :placeholder(PlaceholderPrefix { mark: "%%", is_reserved: true }),
  ],
  blocks: [
    Block { open: ["BEGIN"], close: ["END"], lookalikes: ["BEGIN WORK", "END IF"] },
    Block { open: ["CASE"], close: ["END", "END CASE"], lookalikes: ["END IF"] },
    Block { open: ["<<"], close: [">>"] },
  ],
  terminator: "GO",
  terminator_commands: [TerminatorCommand { keyword: "SET TERM", is_terminated: true }],
  marker: :at_p_number,
  hint_openers: ["(*$", "REM plan"],
}

const made_up_syntax = Syntax {
  dialect: made_up,
  first_terminator: "GO",
  words: ["CARGO GOTO go", "REMOVE", "a&b", "--", `"`, ":id", "?", "t.end", "BEGIN WORK", "END IF"],
  strings: [
    Enclosure { open: "''' ", close: " '''", escapes: [("''", "' ' ")] },
    doubled("' ", "'"),
    doubled("[", "]"),
    backslashed("«", "»"),
    Enclosure { open: `r"x(`, close: `)x"` },
  ],
  comments: [
    to_line_end("rem "),
    Enclosure { open: "(* (* ", close: " *) GO ' *)", escapes: [("*", " * ")] },
  ],
  client_comments: [to_line_end("\n~"), to_line_end("¶")],
  executable_comments: [Enclosure { open: "<% GO ", close: "%>" }],
  hints: [
    to_line_end("rem PLAN"),
    Enclosure { open: "(*$", close: " *)", escapes: [("*", " * ")] },
  ],
  prefixes: ["&", "%%"],
  blocks: [("begin", "END"), ("CASE", "End (**) Case"), ("CASE", "END x"), ("< <", ">>")],
  terminator_command: :set_term,
  marker: "@p",
  is_numbered: true,
}

pub const syntaxes: List<Syntax> = [
  postgres_syntax,
  Syntax {
    ..postgres_syntax,
    dialect: Dialect { ..postgres, terminator_commands: mysql.terminator_commands },
    terminator_command: :delimiter,
  },
  mysql_syntax,
  sqlite_syntax,
  made_up_syntax,
]
