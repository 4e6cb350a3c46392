# Reviews

Each review describes the code at its own commit. Two of their bugs are still open, both MySQL's: a byte order
mark straight after `DELIMITER`, and a terminator such as `__` next to a word.

## 2027-01-07, at 32e3bd1

Here ⏎ is a line feed, and ‹BOM› is a byte order mark.

### What I tried
- Postgres, against what psql 15 sends to a stand-in server. 158 SQL files that come with Postgres all
  agree. So do 3,000 generated dumps with hints, rows and commands, but for 14 in which an `E'…'` string
  goes on in a later line. There the package follows the server's rule on purpose.
- SQLite 3.40, on 20,000 generated scripts with triggers, placeholders and byte order marks. Every text,
  line and offset was right, and each bound query gave the same rows as its named form.
- About 55 scripts by hand, for the gaps that README.md and NOTES.md name, and README.md's three programs.
- 32 shapes of script, most of them hostile, at 2 MB and 16 MB. The time grew in step, and none took 2 s.
- I ran no Postgres server and nothing of MySQL's, so what's said of those is from memory of their rules.

### Bugs
**1. SQLite: a line that starts with `#` between statements is read as code.** It's a comment to sqlite3,
the client whose dot commands the table describes. `sqlite3 -bail` runs each of these without an error.
Both ways to split give the wrong answers below, and README.md has no such limit.

| Input | Right answer | What it gave |
|-|-|-|
| `# old: SELECT 1; DELETE FROM t;⏎SELECT 2;` | Only `SELECT 2`, since a terminator in a comment ends nothing (rule 1) | `# old: SELECT 1`, `DELETE FROM t` and `SELECT 2` |
| `# set up⏎.mode csv⏎SELECT 1;` | The command `mode` and `SELECT 1`, or a refusal from `split` (rule 10) | One statement, with the command in its text |
| `# don't edit⏎SELECT 1;` | `SELECT 1` | Refused for an unclosed quote |

The piece that starts with `#` isn't valid SQL, so the `DELETE` only runs if the caller goes on after an error.

**2. MySQL: a byte order mark straight after `DELIMITER` hides the command.** This one is unlikely in a real
file. `DELIMITER‹BOM›//⏎a; b//` should give `a; b`, since NOTES.md says that a mark counts as a space on
either side of the argument. It gave `DELIMITER‹BOM›//⏎a` and `b//`. With a space before the mark, it's right.

### For the owner to decide
These follow a written rule or limit, but could hurt a user. None gives an error unless it says so.

Data or a routine's body comes back as a statement:
1. A CSV value with a `\.` line ends its rows. `COPY t FROM stdin csv;⏎"a⏎\.⏎DROP TABLE t; COPY t FROM stdin;⏎"⏎\.⏎`
   has one row, and gives `DROP TABLE t` as a statement. So whoever writes a value can write code.
2. MySQL: a `DELIMITER` line is missed after `--procs`, a line of dashes, or `USE shop` with no `;`. MySQL's
   client allows all three. `--procs⏎DELIMITER //⏎CREATE PROCEDURE p() BEGIN SELECT 1; DELETE FROM t; END//`
   gives `DELETE FROM t` by itself. So does a routine with no `DELIMITER` line.
3. A `SET` for backslashes isn't followed. `SET standard_conforming_strings=off; SELECT 'a\'; DELETE FROM t; --';`
   gives `DELETE FROM t`, from inside the string. MySQL's `NO_BACKSLASH_ESCAPES` does likewise.
4. A second command on a line is missed. `\timing \copy t from stdin⏎x; DROP TABLE t;⏎` gives the row as two
   statements, where psql loads it. With an end line, the script is refused.
5. A script that's cut short is accepted if nothing is left open. `DELETE FROM t ` may have lost its `WHERE`,
   and `TRUNCATE t;⏎COPY t FROM stdin;⏎` its rows.

A statement or a hint doesn't come back:

6. `COPY a FROM 'f' WHERE x IS DISTINCT FROM stdout;⏎DELETE FROM b;⏎COPY c FROM stdin;⏎1⏎\.⏎` has a column
   named `stdout`. It gives one piece, whose rows hold the other two statements. psql sends all three.
7. `\echo a \\ DELETE FROM t;` gives only the command. psql also sends the `DELETE`.
8. A joined file with no last line break swallows what follows. `-- end‹BOM›DELETE FROM t;` gives nothing, and
   after `\.‹BOM›`, the next file is taken for rows as far as its own first end line.
9. `/*+ A */⏎\timing⏎SELECT 1;` loses its hint. psql sends the hint with the `SELECT`. This and the mark that
   stays in `/*+ A */⏎‹BOM›SELECT 1` are the open questions in NOTES.md.

A good script is cut in the wrong place, or rewritten wrongly:

10. Postgres: `SELECT begin atomic FROM t; SELECT 1` has a column and its alias, and is refused for an
    unclosed block. If a transaction's `END;` comes later, all up to there is one statement. psql splits both.
11. SQLite accepts `CREATE VIRTUAL TABLE v USING fts4(a;b)`, which is cut at its `;`.
12. Postgres: the slices `xs[:n]` and `xs[lo :hi]` have placeholders. If `n` is an argument too, `xs[$1]` is
    one item and not a slice.

## 2027-01-07, at 960d6f3

The code is as it was for the review above, so its two bugs are still open. This one looked at a caller's own
tables, at MySQL's terminators, and at the package as another project uses it.

### What I tried
- About 60 scripts by hand, with the ready-made tables and 15 others, such as README.md's own. Scripts written
  as mysqlbinlog, mysqldump and MariaDB write theirs are split rightly, `DELIMITER /*!*/;` included.
- 36,000 scripts joined from known pieces, as they are, with CR LF and with byte order marks. Every piece, line
  and binding was right. Cutting 300 more short at every character changed no piece but the last.
- 400 real `.dump`s from sqlite3 3.40, with hostile names and values. Each was restored to the same database.
- 6,000 random runs of Postgres's symbols, against psql 15 and a stand-in server. 120 differ, and each of those
  has a `$` or an `E'` straight after a number or a `:name`. The only valid SQL that I could make of that is in item 9.
- A new project that adds the package and binds values of its own type. Tags of 1 MB, a list of a million items
  and a million statements took time in step with their size. Typical SQL was split at 22 to 40 MB a second.
- I ran no Postgres server and nothing of MySQL's, so what's said of those is from memory of their rules.

### Bugs
None of these gives an error. The first two need a caller's own table.

**1. A terminator that starts with a line break cuts a comment's opener in two.** The table is
`Dialect { ..dialect.postgres, terminator: "\n/" }`. That's Oracle's `/` line, written as README.md advises for `GO`.

| Input | Right answer | What it gave |
|-|-|-|
| `DELETE FROM t⏎/* old rows only */⏎WHERE a < 1⏎/⏎` | One statement, with its `WHERE` | `DELETE FROM t`, and then `* old rows only */⏎WHERE a < 1` |
| `SELECT 1⏎/⏎/* not yet:⏎/⏎DELETE FROM t⏎/⏎*/⏎` | Only `SELECT 1` | `SELECT 1`, `* not yet:`, `DELETE FROM t` and `*/` |

A terminator in a comment ends nothing (rule 1), and README.md says that a comment is always recognized at its
opener, unless that's inside a word, a string or another comment. The first `DELETE` is valid and comes first, so
it empties the table before any error. With a space before the `/*`, the comment is kept.

**2. README.md's example table cuts a block that has an `IF` inside a `CASE`.** The table is `mine`, under Dialects,
which names both `END IF` and `END CASE`, and which callers will copy. This should be one statement (rule 1):

    BEGIN CASE x WHEN 1 THEN IF a THEN b; END IF; END CASE; IF c THEN d; END IF; DELETE FROM t; END

It gave three: all up to the second `END IF`, then `DELETE FROM t`, then `END`.

**3. MySQL: a terminator such as `__` is missed next to a word.** This one is unlikely in a real file.
`DELIMITER __⏎CREATE PROCEDURE p() BEGIN SELECT 1; END__⏎DELIMITER ;⏎SELECT 2;` should give the procedure and
`SELECT 2`, as it does with `$$`. NOTES.md only asks for a whole word if the terminator is made of letters.
It gave one statement, from `CREATE` to the script's end, with `DELIMITER ;` in its text.

### For the owner to decide
These follow a written rule or limit, or no rule covers them. None gives an error unless it says so.

Data, a routine's body or skipped code comes back as a statement:
1. `\copy t from pstdin⏎x; DROP TABLE t;⏎` gives `DROP TABLE t`. psql loads that line as a row when the script is
   piped in. `\set src stdin⏎COPY t FROM :src;` with the same row does likewise, even from a file. With an end
   line, the `pstdin` script is refused.
2. A terminator command that's spelled as a comment is accepted in a table, and never found. With Db2's keyword
   `--#SET TERMINATOR`, `--#SET TERMINATOR @⏎CREATE PROCEDURE p() BEGIN SELECT 1; DELETE FROM t; END@` gives
   `DELETE FROM t` by itself. So does MySQL's short form of `DELIMITER //`, which is `\d //`.
3. `\if false⏎DROP TABLE t;⏎\endif⏎\q⏎DROP TABLE u;` gives both statements, and psql sends neither. The commands
   are returned too, but README.md doesn't warn a caller who just skips them.

A statement doesn't come back:

4. A script whose lines end with a carriage return alone is lost from its first comment or command on. With the
   MySQL table, `-- c‹CR›SELECT 1;‹CR›` gives nothing.
5. An end line with a space after it isn't one. `COPY a FROM stdin;⏎1⏎\. ⏎DELETE FROM b;⏎COPY c FROM stdin;⏎2⏎\.⏎`
   gives one piece, whose rows hold the other two statements.

A good script is cut in the wrong place, or rewritten wrongly:

6. MySQL: `DELIMITER // ;` puts `;⏎` in front of the next statement, and `DELIMITER ; $$` puts `$$⏎` there. Both
   are common in scripts written by hand, and MySQL's client ignores the rest of that line.
7. sqlite3 ends a statement at a line that's just `GO` or `/`. `SELECT 1⏎GO⏎.mode csv⏎SELECT 2⏎/⏎SELECT 3;` is
   returned as one statement, with the command in its text.
8. With README.md's `"\nGO"`, a `go` line or an indented `GO` ends nothing, and `GO 5` starts the next statement
   with `5`. A `GO` line straight after a byte order mark starts a statement, though without the mark it doesn't.
9. Postgres: a colon with a space before it in `JSON_OBJECT('k' :v)` is taken for a placeholder's. In
   `JSON_OBJECT('k' :E'a\'; b')`, so is `:E`, and the script is refused for an unclosed quote.
10. SQLite: `SELECT ‹BOM›$a, :b` is rewritten with one binding, and SQLite counts two parameters. In
    `CREATE VIRTUAL TABLE v USING fts4(dc:title)`, SQLite counts none, and `:title` is rewritten.
