# Notes

## Rules that must always hold
1. A terminator inside a string, a comment or an open block never ends a statement, and no part of
   one of those comes back as a statement of its own.
2. No code is lost, repeated or changed by splitting, and each statement has the line that it starts on.
3. What only looks like a placeholder, inside a string or a comment, is left untouched.
4. The binding list has exactly one entry for each positional marker, in order.
5. An unclosed quote is an error, and no statement of that script is returned.
6. No script makes the package crash or hang.
7. Rows come back byte for byte with the piece that takes them, and no part of them is ever read as
   code or as a command. `split` refuses a script that has any.
8. A byte order mark between statements starts a new file, so it drops any hint before it. Otherwise it
   changes no statement's text, line or placeholders. The file before it needs no last line break, so it
   counts as a space after a terminator, even `GO` or one that rows follow, and on either side of a
   terminator command's unquoted argument. It isn't a space straight after a keyword such as `DELIMITER`,
   where it hides the command, nor on the line of a client's command.
9. A good statement is never refused by `rewrite` or `bind`. They only refuse for README.md's reasons, and
   accept every statement that has no placeholders and no markers.
10. A client's command is never returned as a statement, or as part of one.
11. Where `split` succeeds, `split_dump` gives the same statements.
12. A hint in front of a statement comes back with it, exactly as it was written, and doesn't change how
    the code after it is read.

## Other rules

### Terminators and openers
- A terminator is matched in its exact case.
- A terminator cuts a word or a placeholder's name short, as in `END$$`, unless it starts with an ASCII
  letter, a digit or `_`, as `GO` and `__` do. An opener such as `«` that isn't a letter cuts them too.
- A terminator or an opener may start with a space or a line break, so `"\nGO"` only counts at the
  start of a line other than the first.
- The end of a terminator, a terminator command or a comment's closer is never taken for the `.` or `@`
  before a name, nor for a value before a placeholder's prefix. So `@@BEGIN` has a keyword if `@@` is the
  terminator. They're known by their spelling, so if `*)` closes comments, `t.*):a` has a placeholder.
- A hint's opener is matched at the start of any comment, with its ASCII letters in either case, and has
  to lie within that comment.

### Terminator commands
- A new terminator ends at the first space, or at the old terminator if the command has to end with that.
  It may start with the old one, as in `SET TERM ;; ;`. If it starts with one of the dialect's quotes, it's
  the text inside that, as it's written, and the quote has to close on that line.
- Where the old terminator has to end the command, it loses to an opener as it would in a statement.
- Where it's optional, as in `DELIMITER // ;`, it's part of the command if it comes next on that line, has a
  space or the line's end after it, and opens no comment, not even an executable one.
- Anything else that follows a terminator command on its line is more of the script.

### Blocks
- A word that directly follows `.` or `@` is never a keyword.
- A block's closer is ordinary code when that block isn't the innermost open one.
- A terminator that's the whole of a block's closer only closes the block, and the statement goes on.

### Rows and a client's commands
- A statement that takes rows has its keyword as its first code, with not even a symbol before it. A hint
  isn't code. Its parentheses count whatever the table's blocks are, and a `)` with no `(` is ordinary code.
- If a terminator ends with a line feed, the rows start straight after it.
- A client's mark and an end line are matched in their exact case. A terminator, a string or a comment
  that starts at the same place wins over the mark, which wins over a placeholder or a terminator command.
- A carriage return ends a client command's name or its phrase, even with no line feed after it. A form feed
  or a vertical tab ends neither. All of those, and tabs, are trimmed from its argument.
- A client's command that's spelled like the table's end line, up to the end of its name, is a stray end line.
- `\copy`'s line is read as far as the terminator that would end it as a statement. A backslash or an
  open block there is no error.

### Placeholders and markers
- A placeholder's name is made of letters, digits, `_`, `$` and any character beyond ASCII, and keeps its case.
- A marker that's there already counts wherever the server would read it, and `@P1` counts as `@p1` does,
  but `@p1_total` doesn't. In an executable comment that's inside another, it counts even in a string.
- A marker gets a space before it where it would join what's there, so `LIMIT:n` becomes `LIMIT ?`.
  Rewriting is refused if that space opens a comment, as in `REM:a`.
- A marker may be part of what looks like the terminator, as in `a=?` after `DELIMITER =?`.
