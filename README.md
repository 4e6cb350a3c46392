# splitter

This package is for migration tools and database drivers, which have to send a script's statements one
at a time. It splits a script into statements, finds named placeholders such as `:id`, and rewrites those
into the positional markers that a driver takes, such as `$1` or `?`.

It doesn't parse SQL, and it never talks to a database. A table of rules, called a dialect, tells it what
quotes, comments and blocks look like. Tables for Postgres, MySQL and SQLite come with it.

Its main rules are [proved](#whats-proved), and the rest are [only tested](#whats-only-tested). A few of
its [limits](#limits) can make you run the wrong SQL, so read those before you rely on it.

## Splitting a script

To see it work, run `stet run demo/main.stet` in this folder. To use it, run
`stet add PATH_TO_THIS_FOLDER db/splitter` in your own Stet project. It needs no permissions.

This program splits a script, and prints each statement's line, the text to send and the values to bind.
Save it as src/main.stet, and run it with `stet run src/main.stet`.

```stet
import db/splitter { Argument }
import db/splitter/dialect

fn main() {
  script = "SELECT ';';\nDELETE FROM t WHERE a = :a AND id IN (:ids);"
  arguments: Map<Text, Argument<Int>> = Map.of_pairs([("a", :one(7)), ("ids", :list([4, 8]))])
  for statement in splitter.split(script, dialect.postgres) {
    bound = statement.bind(arguments)
    Console.print("{statement.line}: {bound.text} {bound.values}")
  }
}
```
```text
1: SELECT ';' []
2: DELETE FROM t WHERE a = $1 AND id IN ($2, $3) [7, 4, 8]
```

## Calls

| Call | What it does |
|-|-|
| `split(script, dialect)` | Returns the statements, each with its `text`, `line`, `offset` and `placeholders`. The text leaves out the terminator and the comments before and after it, but starts at any [hint](#hints) in front. Empty statements are left out. |
| `split_dump(script, dialect)` | Returns the pieces of a whole dump: its statements and its client's commands, each with any rows of data. See [Dumps](#dumps). |
| `statement.rewrite(list_sizes)` | Returns the `text` with positional markers, and `bindings`, which gives the `name` and the list `item` for each marker. A name that isn't in `list_sizes` takes one value. |
| `statement.bind(arguments)` | Does the same from your own values, of any type, and returns the `text` and the `values` in order. |

A migration tool has nothing to bind, and just sends `statement.text`.

`split` fails with a `ScriptError`, which has the `problem`, `line` and `offset`, and then returns no
statement. It refuses a script in these cases:
- A quote, a comment or a block is never closed.
- A terminator command, such as MySQL's `DELIMITER //`, is malformed or over its `max_size`.
- Rows of data follow a statement, or there's a client's command, such as psql's `\connect`. Use
  `split_dump` for those.

`rewrite` and `bind` fail with a `RewriteError` in these cases, and accept every other statement:
- A list is empty, or `bind` is missing an argument.
- The statement has the dialect's markers already.
- The rewritten text wouldn't be read with just the markers that were written, as when one would land
  in a comment, a string or a name.

A byte order mark between statements is skipped like a space, so joined files can be split as one
script. One inside a statement stays in its text, and offsets count the bytes of both.

Each use of a name gets its own marker, and a list gets no parentheses, so write `IN (:ids)`.

## Hints

In Postgres, a block comment that opens with `/*+` is a hint to the planner. A statement starts at the
first hint in front of it, so `-- report` is dropped here and the rest is one statement:

```sql
-- report
/*+ SeqScan(t) */ -- why
SELECT a FROM t WHERE b = :b;
```

Its `text`, `line` and `offset` are from the hint on, and so are its placeholders' offsets. Both ways to
split do this, and `rewrite` and `bind` keep the hint. A hint is dropped if it's after a statement's last
code, or if a terminator, a command, a [client's comment](#dialects), a byte order mark outside any comment
or the script's end comes before any code does.

MySQL and SQLite have no hints. A table lists how its hints open, and its rules say where those comments
end, as in `Dialect { ..dialect.sqlite, hint_openers: ["/*+", "--+"] }`.

## Dumps

A dump also has rows of data, and commands for the database's own client. `split_dump` returns each
piece as a `:statement` or a `:command`, with its rows if it has any. It never carries a command out.
Where `split` succeeds, both give the same statements.

```stet
import db/splitter
import db/splitter/dialect

fn main() {
  dump = "\\connect shop\nCOPY t FROM stdin;\nO'Brien;\n\\.\nANALYZE t;\n"
  for piece in splitter.split_dump(dump, dialect.postgres) {
    match piece {
      :command(command, _) => Console.print("command {command.name}: {command.argument}")
      :statement(statement, none) => Console.print(statement.text)
      :statement(statement, some(rows)) => Console.print("{statement.text} <- {rows.text.trim()}")
    }
  }
}
```
```text
command connect: shop
COPY t FROM stdin <- O'Brien;
ANALYZE t
```

**Rows** have their exact `text`, with its last line break, and the `line` and `offset` that it starts at.
- In Postgres, a statement takes rows if its code starts with `COPY` and has `FROM STDIN` or `FROM STDOUT`
  outside parentheses. So does a `\copy` command, in either case, whose line would as a statement,
  if a space, a tab, the terminator or the line's end follows those words. So `stdin.csv` is a file.
  That line is only read as far as a quote or a comment that's left open.
- They start on the next line, and end before the first line that's exactly `\.`. That holds even
  inside a CSV quote. The end line ends with LF, CR LF or the script, and isn't returned.
- If only spaces, line breaks and byte order marks are left in the script, the piece's rows are
  `none`, and the driver sends them. If `\.` comes at once, it has rows whose text is empty.

**A client's command** starts between statements, even in mid-line, with `\` in Postgres and `.` in SQLite.
MySQL has none. It runs to the next line feed, whatever it holds, and has no placeholders. It has
its `name`, which ends at the first space or tab, its trimmed `argument`, its `line` and its `offset`.

If a dump has an error, no piece is returned, and you get the first error that reading comes upon. Besides
the errors for something unclosed and for a terminator command, a dump can have these four:

| Problem | At | From `split_dump` | From `split` |
|-|-|-|-|
| `rows_follow` | The statement that takes rows | More than spaces follow its terminator on that line | More than spaces follow its terminator, even a comment |
| `unended_rows` | The piece that takes rows | They have no end line | |
| `misplaced_command` | The mark | A Postgres statement has a `\` outside its strings, quoted names and comments | The same, and any other command |
| `stray_end_line` | The mark | A Postgres command is named `.` | |

A table describes all this in `row_statements`, `end_line` and `client`, as in
`Dialect { ..dialect.sqlite, end_line: "@end", client: Client { mark: "@", row_commands: [RowCommand { name: "data" }] } }`.

## Dialects

| | Strings and names | Comments | Blocks | Placeholders | Marker |
|-|-|-|-|-|-|
| `postgres` | `'…'` `E'…'` `"…"` `$tag$…$tag$` | `--`, nested `/* */`, and `/*+ */` is a hint | `( )`, `BEGIN ATOMIC` | `:a` | `$1` |
| `mysql` | `'…'` `"…"` with backslashes, `` `…` `` | `-- ` `#` `/* */`, and `--` between statements. `/*! */` is kept as code | None: use `DELIMITER` | `:a` | `?` |
| `sqlite` | `'…'` `"…"` `` `…` `` `[…]` | `--` `/* */`, and `#` between statements | Triggers | `:a` `@a` `$a` `#a` | `?` |

A **client's comment** only opens where a statement could start, even in mid-line, and runs to the next line
feed. MySQL's is `--` with no space after it, and SQLite's is `#`. It's never in a statement's text, and inside
a statement its opener is code, as in `1--1` and `SELECT #a`. A table describes one with a rule such as
`:line_comment(LineComment { open: "#", only_between_statements: true })`.

MySQL's `DELIMITER` line may end with the old terminator, after a space, as in `DELIMITER // ;`.

The types that make up a table, such as `Dialect` and `Client`, are imported from `db/splitter/dialect`.
To change a table, write `Dialect { ..dialect.postgres, marker: :question_mark }`. You can also describe
your own, from the rules that dialect.stet explains:

```stet
import db/splitter
import db/splitter/dialect { Block, Dialect, LineComment, PlaceholderPrefix, Quote, TerminatorCommand }

const mine: Dialect = Dialect {
  rules: [
    :quote(Quote { open: "'", close: "'" }),
    :line_comment(LineComment { open: "--" }),
    :placeholder(PlaceholderPrefix { mark: "@" }),
  ],
  blocks: [
    Block { open: ["BEGIN"], close: ["END"], lookalikes: ["BEGIN;", "BEGIN WORK", "END IF"] },
    Block { open: ["CASE"], close: ["END", "END CASE"], lookalikes: ["END IF"] },
  ],
  terminator_commands: [TerminatorCommand { keyword: "SET TERM", is_terminated: true }],
  marker: :at_p_number,
}

fn main() {
  for statement in splitter.split("BEGIN; BEGIN f(@x); END; SET TERM ^ ;\na; b^", mine) {
    Console.print(statement.rewrite().text)
  }
}
```
```text
BEGIN
BEGIN f(@p1); END
a; b
```
A block's lookalikes only count for that block. So if your dialect has `END LOOP` or `END WHILE` too, list
them beside `END IF` in every block that `END` closes.

## Limits

### Limits that can run the wrong SQL

These usually give no error, so read them before you run a script that you didn't write.

**Code that shouldn't run, or data, can come back as a statement.**
- A client's commands, such as `\if`, `\q` and `\set`, aren't carried out. If you just skip them, you may
  run code that psql wouldn't.
- A second command on a line takes no rows, and nor does `\copy … from pstdin`, so those rows are read as code.
- A `\.` line inside a CSV value ends the rows, so what follows it is read as code.
- A script that's cut short is accepted if nothing is left open, so a `DELETE` may have lost its `WHERE`.
- A `SET` that changes how the server reads backslashes isn't followed, so a string may be cut. Change the
  dialect to match.

**A statement can be cut in the wrong place.**
- A MySQL routine with no `DELIMITER` line is cut at each `;`, as MySQL's own client cuts it.
- A byte order mark straight after `DELIMITER` hides the command. So does a `USE shop` with no terminator
  before it, since `USE` needs one like any other statement.
- MySQL's `\d` isn't known, and nor are SQLite's `GO` and `/` lines. A terminator command that's spelled as
  a comment, such as `--#SET TERMINATOR`, is never found.
- A terminator such as `GO` or `__` is only found as a whole word, so `END__` doesn't end a statement.
- The terminator `GO` is found in `t.GO` and `@GO`. Use `"\nGO"` to avoid that. But that still isn't a whole
  line, so after `GO 5` the next statement starts with `5`.
- A `;` in the arguments of a SQLite virtual table ends the statement, as in `fts4(a;b)`.
- In Postgres, a column `begin` with the alias `atomic` opens a block, unless it's written with `AS`.
- Inside a MySQL statement, `--` before a control character that isn't a space opens no comment, though it
  does for the server.
- A word straight after a dot is never a keyword, even in `1.END`. Write `1. END`.
- A block's phrase or an executable comment's closer that's beyond ASCII, such as `⟧`, needs a space
  to part it from a word.

**A statement can be missed.**
- A `\.` line with a space after it ends nothing, so the code up to the next end line is taken for rows.
- A column named `stdout` after `FROM` makes a `COPY` take rows, as in `WHERE x IS DISTINCT FROM stdout`.
- psql's `\\`, which parts the commands on a line, is just more of the first one's argument.
- A carriage return alone counts as no line. A client's command runs past it, and so does a MySQL or SQLite
  comment.
- A file that's joined to another has to end its last statement, and its last line if that's a
  comment, a client's command or an end line.

**A colon can be taken for a placeholder by mistake.**
- In Postgres, `xs[:n]` has a placeholder. For a slice, write `xs[: n]`.
- `JSON_OBJECT('k' :v)` has a placeholder. Write `JSON_OBJECT('k': v)`.
- A `:` in the arguments of a SQLite virtual table starts a placeholder, as in `fts4(dc:title)`.

### Placeholders that aren't rewritten
- In Postgres and MySQL, `LIMIT:n` has no placeholder. Write `LIMIT :n`.
- A placeholder inside `/*! … */` isn't rewritten, though the server runs that code. A marker there
  counts as one of the statement's.
- SQLite's names from Tcl, such as `$a::b` and `$a(x)`, aren't known.

### What's refused
- A command that ends a statement in psql, such as `\g` or `\gset`, is refused.
- An empty list is refused. `IN ()` isn't valid in most databases, and `NULL` in its place would make
  `NOT IN` match no row.
- Named placeholders can't be mixed with positional markers, which would have no bindings. Only markers of
  the table's own form count as being there already. With `$1` markers, SQLite's `:a, ?` becomes `$1, ?`.
- A script may set a terminator of at most 64 bytes, unless the table gives its command another
  `max_size`. A huge one would make splitting crawl.

### Hints
- A hint doesn't reach past a client's command, so put it after a line such as `\timing`.
- If a joined file ends with a hint, that starts the next file's first statement, unless that file starts
  with a byte order mark.

### Size and encoding
- The script is UTF-8 text in memory. A dump's rows are text too, so one in another encoding, or with
  binary rows, can't be split.
- Typical SQL is split at 20 MB a second or more, and rewriting a statement that has placeholders takes
  about as long again. With the ready-made tables, the time grows in step with the script's size.

## What's proved

In short, these are proved for every script and every table:
- You get all of your code back, unchanged and in order, and each statement has the right line.
- A statement is never cut inside a string, a comment or an open block, and a script that leaves one
  of those unclosed is refused.
- A dump's rows come back byte for byte, and are never also returned as code.
- Rewriting leaves strings and comments alone, and gives you one binding for each marker that it writes,
  in order. That the markers don't land in a string or a comment is checked on every call.
- No script makes the package crash or loop forever, as long as memory lasts.

The proofs say what happens once a placeholder, a tagged string such as `$$…$$`, or a keyword such as
`BEGIN ATOMIC`, `COPY` or `DELIMITER` has been recognized. **Recognizing those is only tested**, so the
proofs alone wouldn't catch one that's missed. They also go by the table, and not by what a real database
or its client does.

The rest of this section says exactly what's proved.

**Strings and comments**
- A quote or a comment is always recognized at its opener, unless that starts inside a word, a string, another
  comment or a terminator. Where several rules fit, the longest opener wins, unless the terminator is as long.
- A terminator never ends a statement where an opener reaches past its end, if that opener starts where it
  does or after the spaces that it starts with.
- A client's comment is recognized in the same way where a statement could start, and never in a statement's code.
- A quote runs to the first closer that isn't doubled or escaped, unless the string goes on in a later
  line. A tagged string runs to the first closer with its tag.
- A line comment runs to its line's end, a flat comment to its first closer, and a nested one to the
  closer that balances it. An executable one, such as `/*! … */`, runs to the first closer outside its
  own strings and comments.
- A string or a block comment with no such closer is an error.

**`split`**
- Each statement is an exact part of the script, with the line that it starts on. The statements
  are in order and don't overlap.
- No code is lost. All that's left out is byte order marks, spaces, comments, terminators and
  terminator commands.
- A statement starts at its first hint, or else at its code, and never with a byte order mark. A hint
  counts if only spaces and comments come between it and the code, and none of those is a client's.
- A statement ends with its last code before the first terminator that's outside every string, comment
  and block, or before the script's end.
- A statement lists every placeholder that's recognized in it, with its name and place, and nothing else.
  None is from a string or a comment.
- A terminator command takes nothing from the lines after its keyword, unless the old terminator has a
  line break in it. It never sets a terminator that's over its `max_size`.
- A statement takes rows just when its code starts with a keyword from `row_statements`, and has that
  keyword's phrase outside parentheses. The script is refused if more than spaces and byte order marks
  follow that statement's terminator.
- A client's command is refused where a statement would start. If the client's mark is reserved, as
  Postgres's `\` is, a command inside a statement is refused too.
- A script with an unclosed quote, comment or block is refused. Of several errors, you get the first that
  reading comes upon. The only other refusals come from reading a keyword or a terminator command.

**`split_dump`**
- Wherever `split` succeeds, it gives the same statements, with no rows and no commands.
- All code outside the rows is in a piece, apart from terminator commands. A piece is a command just if
  it starts with the client's mark. A statement's text, line, hints and placeholders are as for `split`.
- A command is the rest of its line, parted into its name and its argument, with the line that it's on.
- A piece that takes rows has every byte from the next line to the first end line, with the line that
  they start on. It has none just when only spaces and byte order marks are left. No other piece has any.
- The pieces and their rows are in order and don't overlap, so the rows that are returned are never also
  read as code. All that follows an end line is code again, even if that line was inside a CSV value.
- It fails with the first error that reading comes upon, which is one of the four under Dumps, or one
  that `split` gives for something unclosed, a keyword or a terminator command. It accepts every other script.

**`rewrite` and `bind`**
- `rewrite` replaces each placeholder with its markers, numbered from 1, and may put a space before them.
  It keeps all the other text. The bindings have one entry for each marker that it writes, in order.
- It refuses an empty list, and a statement that has a marker already, even in an executable comment.
  A lookalike in a string or a plain comment doesn't count.
- A statement with no placeholders and no markers is always accepted, and its text is unchanged.
- If there were placeholders, it reads its own result again with the same table. It refuses that if a string
  or a comment is left open, or if the markers aren't exactly where it wrote them. So each such call checks
  that its markers and bindings match.
- It accepts every other statement, and each refusal has the `RewriteError` for its reason.
- `bind` gives `rewrite`'s text, and for each binding the value that it names. It fails just when
  `rewrite` would, or an argument is missing. That's proved for Int values. The code is the same for
  other types.

`split`, `split_dump`, `rewrite` and `bind` always end and never panic, as long as memory lasts.
Nothing is proved about how long they take.

## What's only tested

Tests check the following jobs, and no proof covers them:
- The package recognizes placeholders, tagged strings and keywords, and so finds where a block opens and
  closes. Looking for a keyword only fails at something unclosed or at a client's command.
- It knows which characters are spaces, and where a word or a name ends. That decides whether a terminator
  such as `GO`, or a marker such as `@p1`, is a whole word.
- It decides whether a client's command takes rows when its line leaves a quote, a comment or a block open,
  or ends with the phrase, as `\copy t from stdin` does.
- It finds which terminator a terminator command sets, where on its line that command ends, and whether
  it's malformed. That includes whether the old terminator is part of it.
- A script gives the same statements with and without byte order marks between them.
- A string goes on in a later line where the table says so, as Postgres's `E'…'` can.
- The inside of an executable comment is read by the table's rules, and the later rule wins a tie. A tie is
  what makes SQLite's `#a` a comment between statements, and MySQL's `-- ` the server's comment.
- A marker gets a space before it when it needs one.
- Ordinary SQL passes the check that `rewrite` makes of its own result.
- `bind` gives the right `RewriteError`, and an error holds the right name.
- The three ready-made tables describe their databases. No test runs a database, and [Limits](#limits)
  lists the differences that are known.

The tests in tests/ use examples, and two kinds of generated input:
- generated.tests writes scripts and dumps whose answers are known from how they were written. It uses the
  syntax of Postgres, MySQL, SQLite and a made-up dialect.
- tables.tests makes random tables and scripts, which a slow, separate splitter (model.tests) has to read the
  same way. That also says which statements `rewrite` has to accept, and where their markers are.

example.tests tries the table `mine` above on generated blocks. test/large.stet runs scripts of several megabytes.

## Working on the package

Run `stet prove` for the proofs, and `stet test --scripts` for the tests. NOTES.md has the rules that a
change has to keep.

Start reading at splitter.stet. It finds where the next statement starts (starts.stet) and then reads that
statement (statements.stet). Both work on tokens (tokens.stet), and each file's first comment says what it's for.
