# Reviews

## 2027-01-07, at 32e3bd1

Here ⏎ is a line feed, and ‹BOM› is a byte order mark.

### What I tried
- Postgres, against what psql 15 sends to a stand-in server. 158 SQL files that come with Postgres all
  agree. So do 3,000 generated dumps with hints, rows and commands, but for 14 in which an `E'…'` string
  goes on in a later line. There the package follows the server's rule on purpose.
- SQLite 3.40, on 20,000 generated scripts with triggers, placeholders and byte order marks. Every text,
  line and offset was right, and each bound query gave the same rows as its named form.
- About 55 scripts by hand, for the gaps that README.md and NOTES.md name, and README.md's three programs.
- 32 shapes of script, most of them hostile, at 2 MB and 16 MB. The time grew in step, and none took 2 s.
- I ran no Postgres server and nothing of MySQL's, so what's said of those is from memory of their rules.

### Bugs
**1. SQLite: a line that starts with `#` between statements is read as code.** It's a comment to sqlite3,
the client whose dot commands the table describes. `sqlite3 -bail` runs each of these without an error.
Both ways to split give the wrong answers below, and README.md has no such limit.

| Input | Right answer | What it gave |
|-|-|-|
| `# old: SELECT 1; DELETE FROM t;⏎SELECT 2;` | Only `SELECT 2`, since a terminator in a comment ends nothing (rule 1) | `# old: SELECT 1`, `DELETE FROM t` and `SELECT 2` |
| `# set up⏎.mode csv⏎SELECT 1;` | The command `mode` and `SELECT 1`, or a refusal from `split` (rule 10) | One statement, with the command in its text |
| `# don't edit⏎SELECT 1;` | `SELECT 1` | Refused for an unclosed quote |

The piece that starts with `#` isn't valid SQL, so the `DELETE` only runs if the caller goes on after an error.

**2. MySQL: a byte order mark straight after `DELIMITER` hides the command.** This one is unlikely in a real
file. `DELIMITER‹BOM›//⏎a; b//` should give `a; b`, since NOTES.md says that a mark counts as a space on
either side of the argument. It gave `DELIMITER‹BOM›//⏎a` and `b//`. With a space before the mark, it's right.

### For the owner to decide
These follow a written rule or limit, but could hurt a user. None gives an error unless it says so.

Data or a routine's body comes back as a statement:
1. A CSV value with a `\.` line ends its rows. `COPY t FROM stdin csv;⏎"a⏎\.⏎DROP TABLE t; COPY t FROM stdin;⏎"⏎\.⏎`
   has one row, and gives `DROP TABLE t` as a statement. So whoever writes a value can write code.
2. MySQL: a `DELIMITER` line is missed after `--procs`, a line of dashes, or `USE shop` with no `;`. MySQL's
   client allows all three. `--procs⏎DELIMITER //⏎CREATE PROCEDURE p() BEGIN SELECT 1; DELETE FROM t; END//`
   gives `DELETE FROM t` by itself. So does a routine with no `DELIMITER` line.
3. A `SET` for backslashes isn't followed. `SET standard_conforming_strings=off; SELECT 'a\'; DELETE FROM t; --';`
   gives `DELETE FROM t`, from inside the string. MySQL's `NO_BACKSLASH_ESCAPES` does likewise.
4. A second command on a line is missed. `\timing \copy t from stdin⏎x; DROP TABLE t;⏎` gives the row as two
   statements, where psql loads it. With an end line, the script is refused.
5. A script that's cut short is accepted if nothing is left open. `DELETE FROM t ` may have lost its `WHERE`,
   and `TRUNCATE t;⏎COPY t FROM stdin;⏎` its rows.

A statement or a hint doesn't come back:

6. `COPY a FROM 'f' WHERE x IS DISTINCT FROM stdout;⏎DELETE FROM b;⏎COPY c FROM stdin;⏎1⏎\.⏎` has a column
   named `stdout`. It gives one piece, whose rows hold the other two statements. psql sends all three.
7. `\echo a \\ DELETE FROM t;` gives only the command. psql also sends the `DELETE`.
8. A joined file with no last line break swallows what follows. `-- end‹BOM›DELETE FROM t;` gives nothing, and
   after `\.‹BOM›`, the next file is taken for rows as far as its own first end line.
9. `/*+ A */⏎\timing⏎SELECT 1;` loses its hint. psql sends the hint with the `SELECT`. This and the mark that
   stays in `/*+ A */⏎‹BOM›SELECT 1` are the open questions in NOTES.md.

A good script is cut in the wrong place, or rewritten wrongly:

10. Postgres: `SELECT begin atomic FROM t; SELECT 1` has a column and its alias, and is refused for an
    unclosed block. If a transaction's `END;` comes later, all up to there is one statement. psql splits both.
11. SQLite accepts `CREATE VIRTUAL TABLE v USING fts4(a;b)`, which is cut at its `;`.
12. Postgres: the slices `xs[:n]` and `xs[lo :hi]` have placeholders. If `n` is an argument too, `xs[$1]` is
    one item and not a slice.
