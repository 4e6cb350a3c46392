// Finds the terminator that's in force, and decides between it and an opener.

part of tokens

// The terminator loses to a longer opener, which may come after the spaces that it starts with. So
// neither "/" nor "\n/" is found in "\n/*".
pub fn Lexer.terminator_wins_at(self, start: Size) -> Bool {
  require start < @script.size
  claim never panics
  claim terminates
  claim result == (@has_terminator_at(start) and not @cuts_opener(start, start + @terminator.size))

  if not @has_terminator_at(start) { return false }
  end = start + @terminator.size
  for at in start..end {
    if @longest_opener(at) is some(opener) and opener.end > end { return false }
    if not spaces.has(@script[at]) { break }
  }

  true
}

// Whether an opener starts between the offsets, with only spaces before it, and reaches past them.
spec fn Lexer.cuts_opener(self, start: Int, end: Int) -> Bool {
  0 <= start <= end <= @script.size and any at in start..end {
    (every before in start..at { spaces.has(@script[before]) })
      and @longest_opener(at) is some(opener)
      and opener.end > end
  }
}

// A terminator that's a word, such as GO, isn't found at the start of GOTO. A byte order mark
// after it is between statements, and so isn't more of the word.
pub fn Lexer.has_terminator_at(self, at: Size) -> Bool {
  require at < @script.size
  claim if result { appears_at(@script, @terminator, at) }
  claim if not is_ascii_name_byte(@terminator[@terminator.size - 1]) {
    result == appears_at(@script, @terminator, at)
  }

  if not @script.bytes[at..].starts_with(@terminator) { return false }
  end = at + @terminator.size
  goes_on = end < @script.size
    and is_word_byte(@script[end])
    and not (@has_wide_symbol_at(end) or has_order_mark_at(@script, end))
  not (is_ascii_name_byte(@script[end - 1]) and goes_on)
}
