# Notes

## Open questions about the spec
- Should a byte order mark straight after `DELIMITER` count as a space, and should a terminator such as `__`
  be found in `END__`? Neither does today, and REVIEWS.md calls both bugs. Mending them would change the
  answers for scripts that the owner asked to keep as they are.

## Rules that must always hold
1. A terminator inside a string, a comment or an open block never ends a statement.
2. No code is lost, repeated or changed by splitting, and each statement has the line that it starts on.
3. What only looks like a placeholder, inside a string or a comment, is left untouched.
4. The binding list has exactly one entry for each positional marker, in order.
5. An unclosed quote is an error, and no statement of that script is returned.
6. No script makes the package crash or hang.
7. Rows come back byte for byte with the piece that takes them, and no part of them is ever read as
   code or as a command. `split` refuses a script that has any.
8. A byte order mark between statements starts a new file, so it drops any hint before it. Otherwise it
   changes no statement's text, line or placeholders.
9. A good statement is never refused by `rewrite` or `bind`. They only refuse for README.md's reasons, and
   accept every statement that has no placeholders and no markers.
10. A client command is never returned as a statement, or as part of one.
11. Where `split` succeeds, `split_dump` gives the same statements.
12. A hint in front of a statement comes back with it, exactly as it was written.
13. No part of a comment or of an open block comes back as a statement of its own.

## Other rules
- A new terminator ends at the first space, or at the old terminator if the command ends with that.
  It may start with the old one, as in `SET TERM ;; ;`.
- A new terminator that starts with one of the dialect's quotes is the text inside it, as it's
  written. The quote has to close on that line.
- The old terminator is part of a command such as `DELIMITER // ;` if it comes next on that line, has a
  space, a byte order mark or the line's end after it, and opens no comment, not even an executable one.
  Anything else that follows a terminator command on its line is more of the script, and isn't thrown away.
- A terminator is matched in its exact case. One made of ASCII letters, such as `GO`, is only found as a whole word.
- A terminator or an opener may start with a space or a line break, so `"\nGO"` only counts at the
  start of a line other than the first.
- A terminator loses to an opener that reaches past its end, if that starts where it does or after any of
  the spaces that it starts with. So `"\n/"` isn't found in `"\n/*"`, even where it would end a command.
- A terminator that's the whole of a block's closer only closes the block, and the statement goes on.
- A word that directly follows `.` or `@` is never a block keyword.
- The end of a terminator, a terminator command or a comment's closer is never such a sign, nor a
  value before a prefix. So `@@BEGIN` has a keyword if `@@` is the terminator. They're known by their
  spelling, so if `*)` closes comments, `t.*):a` has a placeholder.
- A block's closer is ordinary code when that block isn't the innermost open one.
- A statement that takes rows has its keyword as its first code, with not even a symbol before it. A hint
  isn't code. Its parentheses count whatever the table's blocks are, and a `)` with no `(` is ordinary code.
- A byte order mark on the rest of a terminator's line counts as a space, when rows follow.
- If a terminator ends with a line feed, the rows start straight after it.
- A client's mark and an end line are matched in their exact case. A terminator, a string or a comment
  that starts at the same place wins over the mark, which wins over a placeholder or a terminator command.
- A carriage return ends a command's name even with no line feed after it. Tabs count among the spaces
  that are trimmed from its argument, and byte order marks don't.
- A command that's spelled like the table's end line, up to the end of its name, is a stray end line.
  `split` refuses it as it does any other command.
- `\copy`'s line is read as far as the terminator that would end it as a statement. A backslash or an
  open block there is no error.
- A command's phrase only counts if a space, a tab, the terminator or the line's end follows it. A carriage
  return counts as the line's end, as it does after the name. A form feed or a vertical tab doesn't count.
- A statement starts at the first hint in front of it, and an error about its rows is there too.
- A client's comment is a rule like any other where a statement could start, so the longest opener wins.
  MySQL's `--` before a space is the server's own comment, and keeps the hint before it.
- A hint's opener is matched at the start of any comment, with its ASCII letters in either case, and has
  to lie within that comment.
- The code after a hint is read as it would be without the hint.
- The first error is the first that reading comes upon. So in `(a \g`, it's the backslash, and not the
  block that's never closed.
- Lines are counted by line feeds.
- A file may end with no line break before the next one's byte order mark. So a mark ends a
  terminator such as `GO`, and counts as a space on either side of a command's unquoted argument.
- A placeholder's name is made of letters, digits, `_`, `$` and any character beyond ASCII, and keeps its case.
  The terminator cuts it short, and so does an opener such as `«` that isn't a letter. Both cut a word too.
- A marker that's there already counts wherever the server would read it, and `@P1` counts as `@p1` does,
  but `@p1_total` doesn't. In an executable comment that's inside another, it counts even in a string.
- A marker gets a space before it where it would join what's there, so `LIMIT:n` becomes `LIMIT ?`.
- Rewriting is refused if the table wouldn't read each marker where it's written, as when `REM:a`
  would become the comment `REM ?`. A marker may be part of what looks like the terminator, as in `a=?`
  after `DELIMITER =?`.
