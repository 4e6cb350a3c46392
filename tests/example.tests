// README.md's example of a caller's own table, which callers copy.

import ../dialect { Block, Dialect, LineComment, PlaceholderPrefix, Quote, TerminatorCommand }
import ./helpers { placed }

const mine: Dialect = Dialect {
  rules: [
    :quote(Quote { open: "'", close: "'" }),
    :line_comment(LineComment { open: "--" }),
    :placeholder(PlaceholderPrefix { mark: "@" }),
  ],
  blocks: [
    Block { open: ["BEGIN"], close: ["END"], lookalikes: ["BEGIN;", "BEGIN WORK", "END IF"] },
    Block { open: ["CASE"], close: ["END", "END CASE"] },
  ],
  terminator_commands: [TerminatorCommand { keyword: "SET TERM", is_terminated: true }],
  marker: :at_p_number,
}

const readme: [u8] = embed "../README.md"

const this_file: [u8] = embed "example.tests"

fn table_in(file: [u8]) -> [u8] {
  rest = file.cut_bytes("\nconst mine: ").1 else panic("expected the table")
  rest.cut_bytes("\n}\n").0
}

test "the table here is README.md's" { expect table_in(readme) == table_in(this_file) }

test "an IF inside a CASE leaves its block whole" {
  block = "BEGIN CASE x WHEN 1 THEN IF a THEN b; END IF; END CASE; IF c THEN d; END IF; "
    + "DELETE FROM t; END"
  expect placed("{block}; SELECT 1", mine) == [(block, 1, 0), ("SELECT 1", 1, 97)]
}
