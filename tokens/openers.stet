// Finds which of the dialect's rules opens a string, a comment or a placeholder at an offset.

part of tokens

const value_ends = ascii_set(")]'\"`")

// A rule whose opener has matched, and the offset just after that opener.
pub data Opener { rule: read Rule, end: Size }

pub fn Lexer.longest_opener(self, start: Size) -> Opener? {
  require start < @script.size
  claim if result is some(opener) { @holds_opener(start, opener) }
  claim if result is some(opener) {
    @rules.has(opener.rule) and @opener_end(start, opener.rule) == opener.end
  }

  // No rule is overlooked.
  claim every rule in @rules {
    if @opener_end(start, rule) is some(end) { result is some(opener) and end <= opener.end }
  }

  var longest: Opener? = none
  for rule in @rules {
    end = @opener_end(start, rule) else continue
    if end >= (longest?.end else start) { longest = Opener { rule, end } }
  }

  longest
}

// Whether the opener lies in the script, along with the tag or the name that its rule calls for.
spec fn Lexer.holds_opener(self, start: Int, opener: Opener) -> Bool {
  start < opener.end <= @script.size
    and @script.bytes.is_boundary(opener.end)
    and match opener.rule {
      :tagged_string(string) =>
        start + string.open.before.size + string.open.after.size <= opener.end
      :placeholder(_) => opener.end < @script.size
      else => true
    }
}

fn Lexer.opener_end(self, start: Size, rule: Rule) -> Size? {
  require start < @script.size
  claim match rule {
    :quote(quote) => @is_mark_end(start, quote.open, result)
    :block_comment(comment) => @is_mark_end(start, comment.open, result)
    :line_comment(comment) => {
      lacks_space = @script.get(start + comment.open.size) is some(next) and not spaces.has(next)
      is_out_of_place = comment.only_between_statements and not @is_between_statements
      if is_out_of_place or (comment.needs_space and lacks_space) {
        result is none
      } else {
        @is_mark_end(start, comment.open, result)
      }
    }
    // These need their marks, but what else they need is only tested.
    :tagged_string(string) =>
      result is none or appears_in_any_case(@script, string.open.before, start)
    :placeholder(prefix) => result is none or @is_mark_end(start, prefix.mark, result)
  }

  match rule {
    :quote(quote) => @mark_end(start, quote.open)
    :tagged_string(string) => @tagged_opener_end(start, string.open)
    :block_comment(comment) => @mark_end(start, comment.open)
    :placeholder(prefix) => @name_start(start, prefix)
    :line_comment(comment) => {
      end = try @mark_end(start, comment.open)
      if not @is_in_force(rule) { return none }
      if comment.needs_space and end < @script.size and not spaces.has(@script[end]) {
        none
      } else {
        end
      }
    }
  }
}

// Whether `end` is just after the mark if it's at `start`, and is none if it isn't.
spec fn Lexer.is_mark_end(self, start: Int, mark: [u8], end: Size?) -> Bool {
  if appears_in_any_case(@script, mark, start) { end == start + mark.size } else { end is none }
}

fn Lexer.is_in_force(self, rule: Rule) -> Bool {
  @is_between_statements or not (rule is :line_comment(comment) and comment.only_between_statements)
}

fn Lexer.mark_end(self, start: Size, mark: Str) -> Size? {
  require start < @script.size
  claim if mark.size > 0 and result is some(end) { @script.bytes.is_boundary(end) } by {
    words.mark_is_whole(@script, mark, start)
  }

  // This runs for each rule at each token, and the first byte nearly always rules the mark out.
  // A letter's two cases only differ in the bit 0x20.
  if mark.get(0) is some(first) and (first | 0x20) != (@script[start] | 0x20) { return none }

  if @script.bytes[start..].starts_with_no_case_ascii(mark) { start + mark.size } else { none }
}

fn Lexer.tagged_opener_end(self, start: Size, open: TagFrame) -> Size? {
  require start < @script.size

  tag_start = try @mark_end(start, open.before)
  for at in tag_start..@script.size {
    if @mark_end(at, open.after) is some(end) { return end }
    byte = @script[at]
    if not is_name_byte(byte) or (at == tag_start and byte.is_digit()) { break }
    if @has_wide_symbol_at(at) { break }
  }

  none
}

fn Lexer.name_start(self, start: Size, prefix: PlaceholderPrefix) -> Size? {
  require start < @script.size

  at = try @mark_end(start, prefix.mark)
  initial = try @script.get(at)
  if not is_word_byte(initial) or @cuts_word(at) { return none }
  if prefix.is_reserved { return at }
  if initial.is_digit() or initial == '$' { return none }
  previous = @code_before(start) else return at
  if previous == prefix.mark[0] or is_word_byte(previous) or value_ends.has(previous) {
    none
  } else {
    at
  }
}

// The byte just before the offset, unless it's the last of a terminator, a comment or a terminator
// command.
pub fn Lexer.code_before(self, at: Size) -> u8? {
  require at <= @script.size

  if at <= @origin { return none }
  passed = @script.bytes[@origin..at]
  follows_comment = @rules.any(rule => {
    rule is :block_comment(comment) and ends_with_mark(passed, comment.close)
  })

  if follows_comment or ends_with_mark(passed, @terminator) { none } else { @script[at - 1] }
}

pub fn Lexer.opens_comment_between_statements(self, start: Size) -> Bool {
  require start < @script.size

  opener = Lexer { ..self, is_between_statements: true }.longest_opener(start) else return false
  opener.rule is :line_comment(_) | :block_comment(_)
}

// A character beyond ASCII is taken for a letter, unless it isn't one and starts an opener, as «
// may.
fn Lexer.has_wide_symbol_at(self, at: Size) -> Bool {
  require at < @script.size
  claim if result { @script.bytes.is_boundary(at) }

  @script[at] >= 128
    and @rules.any(rule => @mark_end(at, opening_mark(rule)) is not none and @is_in_force(rule))
    and @script.bytes.decode_char(at) is some((character, _))
    and not unicode.is_letter(character)
}

fn opening_mark(rule: Rule) -> Str {
  match rule {
    :quote(quote) => quote.open
    :tagged_string(string) => string.open.before
    :line_comment(comment) => comment.open
    :block_comment(comment) => comment.open
    :placeholder(prefix) => prefix.mark
  }
}
