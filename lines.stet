// Counts a script's lines, by its line feeds.

// Gives the lines of offsets that come in order, and counts each part of the script just once.
pub type LineCounter { pub readonly line: Int, pub readonly offset: Size }

pub fn LineCounter.new() -> LineCounter { LineCounter { line: 1, offset: 0 } }

// Returns the line that the offset is on.
pub fn LineCounter.move_to(edit self, script: [u8], offset: Size) -> Int {
  require @offset <= offset <= script.size
  proved require @is_right_for(script)
  claim result == line_at(script, offset) and @offset == offset and @is_right_for(script)

  @line += count_line_breaks(script[@offset..offset])
  @offset = offset
  @line
}

pub spec fn LineCounter.is_right_for(self, script: [u8]) -> Bool {
  @offset <= script.size and @line == line_at(script, @offset)
}

pub fn count_line_breaks(text: [u8]) -> Size { text.count(byte => byte == '\n') }

pub spec fn line_at(script: [u8], offset: Int) -> Int {
  require 0 <= offset <= script.size

  1 + script[..offset].count(byte => byte == '\n')
}
