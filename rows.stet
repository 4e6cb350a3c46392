// Reads the rows of data after a piece that takes them. row_takers.stet decides which do.

import ./dialect { Mark }
import ./lines { count_line_breaks, line_at }
import ./problems { ScriptError, error_at }
import ./words { between, line_end, padding_end, skip_padding, spaces }

pub data Rows {
  // Just as the script has them, with their last line break and without the end line.
  text: Text,
  // The line of the script that they start on, and where, in bytes.
  line: Int,
  offset: Size,
}

// Reads the rows of the piece that runs from `offset`, on that line, to `end`. Also returns where
// the script goes on.
pub fn read_rows(script: Str, end_line: Mark?, offset: Size, line: Int, end: Size) -> (Rows?, Size)
    fails ScriptError {
  require offset < end <= script.size
  proved require line == line_at(script, offset) and script.bytes.is_boundary(end)
  claim never panics
  claim terminates
  spec whole = after_rows(script, end_line, offset, end)
  claim if whole fails error { fails error }
  claim if whole returns next { succeeds and result.1 == next }
  claim if succeeds {
    (rows, next) = result
    are_rows_after(script, end_line, end, rows)
      and (if rows is some(found) { end_of_rows(found) < next } else { true })
      and script.bytes.is_boundary(next)
  }

  content = skip_padding(script, end, spaces)
  if content == script.size { return (none, end) }

  // A terminator's last byte may be the line feed itself.
  line_feed = line_end(script, end - 1)
  if content <= line_feed { fail error_at(script, offset, :rows_follow) }
  start = line_feed + 1
  mark = end_line else fail error_at(script, offset, :unended_rows)
  stop = find_end_line(script, mark, start) else fail error_at(script, offset, :unended_rows)
  rows = Rows {
    text: between(script, start, stop),
    line: line + count_line_breaks(script.bytes[offset..start]),
    offset: start,
  }

  (rows, stop + mark.size)
}

fn find_end_line(script: [u8], mark: Mark, start: Size) -> Size? {
  require 0 < start <= script.size and script[start - 1] == '\n'
  claim never panics
  claim terminates
  claim if result is some(stop) { start <= stop and is_end_line(script, mark, stop) }
  claim every at in start..(result else script.size) { not is_end_line(script, mark, at) }

  var at = start
  while at < script.size {
    // Only the start of each line is tried, since no end line starts anywhere else.
    invariant every passed in start..at { not is_end_line(script, mark, passed) }

    if script[at..].strip_prefix(mark) is some(rest) {
      if rest.is_empty() or rest.starts_with("\n") or rest.starts_with("\r\n") { return at }
    }

    at = line_end(script, at) + 1
  }

  none
}

// Where the script goes on, after a piece that takes rows and runs from `offset` to `end`.
pub spec fn after_rows(script: Str, end_line: Mark?, offset: Int, end: Int) -> Int
    fails ScriptError {
  require 0 <= offset < end <= script.size
  claim if succeeds { end <= result <= script.size }

  if padding_end(script, end, spaces) == script.size { return end }
  start = line_end(script, end - 1) + 1
  if start > script.size or padding_end(script, end, spaces) < start {
    fail error_at(script, offset, :rows_follow)
  }

  if end_line is some(mark) and find_end_line(script, mark, start) is some(stop) {
    return stop + mark.size
  }

  fail error_at(script, offset, :unended_rows)
}

// Whether the rows are every byte from the next line to the first end line, with only spaces before
// them. There are none just if only spaces are left.
pub spec fn are_rows_after(script: [u8], end_line: Mark?, end: Int, rows: Rows?) -> Bool {
  found = rows else return padding_end(script, end, spaces) == script.size
  start = found.offset
  stop = end_of_rows(found)
  0 < end <= start <= stop <= script.size
    and padding_end(script, end, spaces) < script.size
    and script[start - 1] == '\n'
    and (every at in end - 1..start - 1 { script[at] != '\n' })
    and start <= padding_end(script, end, spaces)
    and found.text.bytes == script[start..stop]
    and found.line == line_at(script, start)
    and end_line is some(mark)
    and is_end_line(script, mark, stop)
    and every at in start..stop { not is_end_line(script, mark, at) }
}

pub spec fn end_of_rows(rows: Rows) -> Int { rows.offset + rows.text.size }

// Whether the line that starts at `at` is exactly the mark.
spec fn is_end_line(script: [u8], mark: [u8], at: Int) -> Bool {
  after = at + mark.size
  script.get(at - 1) == '\n'
    and appears_at(script, mark, at)
    and (after == script.size or script.get(after) == '\n' or appears_at(script, "\r\n", after))
}
