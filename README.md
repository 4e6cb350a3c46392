# splitter

Splits a database script into statements, finds their named placeholders, and rewrites those into
the positional markers that a driver takes. It doesn't parse SQL. A table of rules tells it what the
dialect's quotes, comments and blocks look like, and tables for Postgres, MySQL and SQLite come
with it.

Add it to a Stet program with `stet add PATH_TO_THIS_FOLDER db/splitter`. It needs no permissions.

```stet
import db/splitter { Argument }
import db/splitter/dialect

fn main() {
  script = "SELECT ';';\nDELETE FROM t WHERE a = :a AND id IN (:ids);"
  arguments: Map<Text, Argument<Int>> = Map.of_pairs([("a", :one(7)), ("ids", :list([4, 8]))])
  for statement in splitter.split(script, dialect.postgres) {
    bound = statement.bind(arguments)
    Console.print("{statement.line}: {bound.text} {bound.values}")
  }
}
```
```text
1: SELECT ';' []
2: DELETE FROM t WHERE a = $1 AND id IN ($2, $3) [7, 4, 8]
```
demo/main.stet is a slightly longer program.

## Calls

| Call | What it does |
|-|-|
| `split(script, dialect)` | Returns the statements, each with its `text`, `line`, `offset` and `placeholders`. The text leaves out the terminator and the comments before and after it. Empty statements are left out. |
| `statement.rewrite(list_sizes)` | Returns the `text` with positional markers, and `bindings`, which gives the `name` and the list `item` for each marker. A name that isn't in `list_sizes` takes one value. |
| `statement.bind(arguments)` | Does the same from your own values, of any type, and returns the `text` and the `values` in order. |

`split` fails with a `ScriptError`, which has the `problem`, `line` and `offset`, for an unclosed
quote, comment or block, or a terminator command with no terminator. `rewrite` and `bind` fail with
a `RewriteError` for an empty list, a missing argument, or a statement that has the dialect's
markers already. A migration tool has nothing to bind, and just sends `statement.text`.

Each use of a name gets its own marker, and a list gets no parentheses, so write `IN (:ids)`.

## Dialects

| | Strings and names | Comments | Blocks | Placeholders | Marker |
|-|-|-|-|-|-|
| `postgres` | `'…'` `E'…'` `"…"` `$tag$…$tag$` | `--`, nested `/* */` | `( )`, `BEGIN ATOMIC` | `:a` | `$1` |
| `mysql` | `'…'` `"…"` with backslashes, `` `…` `` | `-- ` `#` `/* */`, and `/*! */` is kept as code | None: use `DELIMITER` | `:a` | `?` |
| `sqlite` | `'…'` `"…"` `` `…` `` `[…]` | `--` `/* */` | Triggers | `:a` `@a` `$a` | `?` |

To change one, write `Dialect { ..dialect.postgres, marker: :question_mark }`. Or describe your
own, from the rules that dialect.stet explains:

```stet
import db/splitter
import db/splitter/dialect { Block, Dialect, LineComment, PlaceholderPrefix, Quote, TerminatorCommand }

const mine: Dialect = Dialect {
  rules: [
    :quote(Quote { open: "'", close: "'" }),
    :line_comment(LineComment { open: "--" }),
    :placeholder(PlaceholderPrefix { mark: "@" }),
  ],
  blocks: [
    Block { open: ["BEGIN"], close: ["END"], lookalikes: ["BEGIN;", "BEGIN WORK", "END IF"] },
    Block { open: ["CASE"], close: ["END", "END CASE"] },
  ],
  terminator_commands: [TerminatorCommand { keyword: "SET TERM", is_terminated: true }],
  marker: :at_p_number,
}

fn main() {
  for statement in splitter.split("BEGIN; BEGIN f(@x); END; SET TERM ^ ;\na; b^", mine) {
    Console.print(statement.rewrite().text)
  }
}
```
```text
BEGIN
BEGIN f(@p1); END
a; b
```

## Limits

- The script is UTF-8 text in memory. Typical SQL is split at about 20 MB a second. The time grows
  in step with the script's size, times the terminator's length at worst.
- It doesn't know a client's own commands, such as psql's `\i`, or the data after `COPY … FROM stdin`.
- It doesn't follow a `SET` that changes how the server reads backslashes. Change the dialect to match.
- A placeholder inside `/*! … */` isn't rewritten. A marker there counts as one of the statement's.
- In Postgres, `xs[:n]` has a placeholder. For a slice, write `xs[: n]`.

## What's proved

- Each statement is an exact piece of the script, with the line that it starts on. The statements
  are in order and don't overlap.
- A statement is made of whole tokens, and each placeholder is one of them. So once a string or a
  comment has been read as a token, no statement ends in it and no placeholder is found in it.
- Once a quote's opener is recognized, its token runs to the first closer that's neither doubled nor
  escaped, and it's an error if there's none.
- The searches for the end of a tagged string, a line comment and a flat block comment stop at the
  first closer.
- `rewrite` replaces each placeholder with its markers, numbered from 1, and keeps all the other
  text. The bindings have one entry for each marker that it writes, in order. It fails only for an
  empty list, or a statement in which `split` found markers.
- `split`, `rewrite` and `bind` always end, and no index or sum in them goes out of range. That text
  is only cut between characters is checked on every call.

## What's only tested

- Recognizing openers, terminators, placeholders and markers that are already there.
- Nested and executable comments, blocks, terminator commands, and the three ready-made dialects.
- That no statement or placeholder is missed, and the values that `bind` returns.

The tests use examples, and generated scripts whose answers are known from how they were written.
