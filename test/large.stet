// Runs large scripts through the package. Work that grew with the square of their size wouldn't
// end.

import splitter
import splitter/dialect { Dialect, TagFrame, TaggedString, mysql, postgres, sqlite }

const count = 200_000

fn check(holds: Bool, what: Str) {
  if not holds { panic("wrong answer for {what}") }
}

fn main() {
  check_statements()
  check_terminators()
  check_strings()
  check_comments()
  check_blocks()
  check_rows()
  check_client_commands()
  check_rewriting()
}

fn check_statements() {
  rows = splitter.split("INSERT INTO t VALUES (1, 'it''s; here', :a);\n".repeat(count), postgres)
  check(rows.size == count and rows.last()?.line == count, "many statements")

  bom = "\u{feff}"
  joined = splitter.split(bom.repeat(count) + "DELIMITER;{bom}a;{bom}".repeat(count), mysql)
  check(joined.size == count, "many joined files, with no spaces")
}

fn check_terminators() {
  changes = splitter.split("DELIMITER //\na; b//\nDELIMITER ;\nc;\n".repeat(count), mysql)
  check(changes.size == 2 * count, "many changes of terminator")

  ended = splitter.split("DELIMITER // ;\na; b//\nDELIMITER ; //\nc;\n".repeat(count), mysql)
  check(
    ended.size == 2 * count and ended.last()?.text == "c",
    "many commands that end with the old terminator",
  )

  padded = splitter.split("DELIMITER //" + " ".repeat(10 * count) + "; a//", mysql)
  check(padded.size == 1 and padded[0].text == "a", "an old terminator after many spaces")

  oracle = Dialect { ..postgres, terminator: "\n/" }
  kept_whole = splitter.split("a" + "\n/* b */".repeat(count) + " c\n/\nd", oracle)
  check(kept_whole.size == 2, "many comments that start like the terminator")

  nearly = splitter.split("DELIMITER {"/".repeat(63)}!\n" + "/".repeat(10 * count), mysql)
  check(nearly.size == 1, "the longest terminator, which nearly matches everywhere")
}

fn check_strings() {
  near_misses =
    splitter.split("$t$" + "$t;$".repeat(count) + " $t$ " + "$a BEGIN ".repeat(count), postgres)
  check(near_misses.size == 1, "tags and keywords that nearly match")

  frame = TagFrame { before: "«", after: "|" }
  wide = Dialect { rules: [:tagged_string(TaggedString { open: frame, close: frame })] }
  check(splitter.split("«a".repeat(count), wide).size == 1, "openers that could be part of a tag")
}

fn check_comments() {
  comments = splitter.split("/*;".repeat(count) + "*/".repeat(count), postgres)
  check(comments.is_empty(), "deep comments")

  for (open, table_of_client) in [("--", mysql), ("#", sqlite)] {
    remarks = splitter.split("{open}it's;\na; {open}b; c\n".repeat(count), table_of_client)
    check(remarks.size == count, "many of a client's comments")
  }

  subtractions = splitter.split("/*! 1--1 */;\n".repeat(count), mysql)
  check(subtractions.size == count, "many executable comments with dashes in them")

  hinted = splitter.split("/*+ A */\nSELECT :a;\n".repeat(count), postgres)
  check(hinted.size == count and hinted.last()?.line == 2 * count - 1, "many hinted statements")

  hints = "/*+ A */ -- b\n".repeat(count)
  check(
    splitter.split_dump("{hints};{hints}a;{hints}", postgres) is [:statement(kept, none)]
      and kept.text == "{hints}a",
    "many hints, in front of a statement and of none",
  )
}

fn check_blocks() {
  blocks = splitter.split("(;".repeat(count) + ")".repeat(count), postgres)
  check(blocks.size == 1, "deep blocks")

  long_phrase = splitter.split("BEGIN" + " /**/".repeat(count) + " ATOMIC a; END; b", postgres)
  check(long_phrase.size == 2, "a phrase with many comments in it")
}

fn check_rows() {
  copies = splitter.split("COPY t (a) FROM 'f';\n".repeat(count), postgres)
  check(copies.size == count, "many statements that take no rows")

  dump = "COPY t" + " FROM /**/ (a)".repeat(count) + " FROM stdin;\n" + "a'; b\n".repeat(count)
  var has_rows = false
  _ = splitter.split(dump, postgres) catch error { has_rows = error.problem is :rows_follow }
  check(has_rows, "rows after a long statement")

  table_rows = "1\tO'Brien; -- :x\n\\.x\n".repeat(count)
  [:statement(_, some(loaded)), :statement(last, none)] = splitter.split_dump(
    "COPY t FROM stdin;\n{table_rows}\\.\na",
    postgres,
  ) else panic("not two statements")
  check(loaded.text == table_rows and last.line == 2 * count + 3, "many rows")
}

fn check_client_commands() {
  tables = splitter.split_dump("\\c a\nCOPY t FROM stdin;\n1\n\\.\n".repeat(count), postgres)
  check(tables.size == 2 * count, "many commands and tables")

  open_quotes = splitter.split_dump("\\copy t from ' stdin\n".repeat(count), postgres)
  check(open_quotes.size == count, "many commands that leave a quote open")

  files = splitter.split_dump("\\copy t" + " from stdin.csv".repeat(count) + "\na", postgres)
  check(files.size == 2, "a command with many phrases that don't count")

  long_line = "\\copy t" + " FROM /**/ (a)".repeat(count) + " FROM stdout" + " (".repeat(count)
  check(
    splitter.split_dump("{long_line}\n\\.", postgres) is [:command(_, some(_))],
    "rows after a long command",
  )
}

fn check_rewriting() {
  [executable] = splitter.split("/*!" + " 'a;?' /* ? */ b,".repeat(count) + " ? */", mysql)
    else panic("not one statement")
  var has_marker = false
  _ = executable.rewrite() catch error { has_marker = error is :already_positional }
  check(has_marker, "a marker at the end of a long executable comment")

  [query] = splitter.split(":a, ".repeat(count) + ":ids", postgres) else panic("not one statement")
  rewritten = query.rewrite(Map.of_pairs([("ids", count)]))
  check(rewritten.bindings.size == 2 * count, "many bindings")
  check(rewritten.text.bytes.ends_with(", ${2 * count}"), "many markers")
}
