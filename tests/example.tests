// README.md's example of a caller's own table, which callers copy.

import ../dialect { Block, Dialect, LineComment, PlaceholderPrefix, Quote, TerminatorCommand }
import ./helpers { placed }

const mine: Dialect = Dialect {
  rules: [
    :quote(Quote { open: "'", close: "'" }),
    :line_comment(LineComment { open: "--" }),
    :placeholder(PlaceholderPrefix { mark: "@" }),
  ],
  blocks: [
    Block { open: ["BEGIN"], close: ["END"], lookalikes: ["BEGIN;", "BEGIN WORK", "END IF"] },
    Block { open: ["CASE"], close: ["END", "END CASE"], lookalikes: ["END IF"] },
  ],
  terminator_commands: [TerminatorCommand { keyword: "SET TERM", is_terminated: true }],
  marker: :at_p_number,
}

const readme: [u8] = embed "../README.md"

const this_file: [u8] = embed "example.tests"

fn table_in(file: [u8]) -> [u8] {
  rest = file.cut_bytes("\nconst mine: ").1 else panic("expected the table")
  rest.cut_bytes("\n}\n").0
}

test "the table here is README.md's" { expect table_in(readme) == table_in(this_file) }

test "an IF inside a CASE leaves its block whole" {
  block = "BEGIN CASE x WHEN 1 THEN IF a THEN b; END IF; END CASE; IF c THEN d; END IF; "
    + "DELETE FROM t; END"
  expect placed("{block}; SELECT 1", mine) == [(block, 1, 0), ("SELECT 1", 1, 97)]
}

// The ways to nest that the table names.
table Compound    | open: Str              | close: Str {
  block           | "BEGIN"                | "END"
  case_statement  | "CASE x WHEN 1 THEN"   | "END CASE"
  case_expression | "y = CASE WHEN a THEN" | "END"
  if_statement    | "IF a THEN"            | "END IF"
}

type Step = open(Compound) | close | delete | transaction

test "a block is one statement, however its parts nest" (steps: List<Step>) {
  var block = "BEGIN a;", closers = List<Text>()
  for step in steps {
    match step {
      :open(compound) => {
        block.add(" {compound.open} b;")
        closers.push(compound.close)
      }
      :close => if closers.pop() is some(closer) { block.add(" {closer};") }
      :delete => block.add(" DELETE FROM t;")
      :transaction => block.add(" BEGIN; BEGIN WORK;")
    }
  }

  for closer in reverse closers { block.add(" {closer};") }
  block.add(" END")
  expect placed("{block}; z", mine) == [(block, 1, 0), ("z", 1, block.size + 2)]
}
