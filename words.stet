// What every dialect has in common: spaces and words.

import ./dialect { Mark }

pub const byte_order_mark = "\u{feff}"

pub const spaces = ascii_set(" \t\n\r\u{b}\u{c}")

pub const line_ends = ascii_set("\r\n")

pub fn is_ascii_name_byte(byte: u8) -> Bool { byte is 'a'..='z' | 'A'..='Z' | '0'..='9' | '_' }

// Databases take every character beyond ASCII for a letter.
pub fn is_name_byte(byte: u8) -> Bool { is_ascii_name_byte(byte) or byte >= 128 }

// A dollar sign can continue a word, as in `v$session`, but can't start one.
pub fn is_word_byte(byte: u8) -> Bool {
  // A word never swallows a space, a quote or any other symbol.
  claim result == (byte.is_letter() or byte.is_digit() or byte is '_' | '$' | 128..=255)

  is_name_byte(byte) or byte == '$'
}

pub fn has_order_mark_at(script: [u8], at: Size) -> Bool {
  require at <= script.size
  claim result == is_order_mark(script, at)

  script[at..].starts_with(byte_order_mark)
}

// Returns where the padding ends. That's any run of the given spaces and byte order marks.
pub fn skip_padding(script: Str, from: Size, allowed: AsciiSet) -> Size {
  require from <= script.size
  claim never panics
  claim terminates
  claim from <= result <= script.size
  claim result == padding_end(script, from, allowed)
  claim every at in from..result { allowed.has(script[at]) or script[at] >= 128 }
  claim if script.bytes.is_boundary(from) { script.bytes.is_boundary(result) }

  var at = from
  while at < script.size {
    invariant padding_end(script, at, allowed) == padding_end(script, from, allowed)
    invariant if script.bytes.is_boundary(from) { script.bytes.is_boundary(at) }

    if has_order_mark_at(script, at) {
      proof utf8_match(script, byte_order_mark, at)
      at += byte_order_mark.size
    } else if allowed.has(script[at]) {
      at += 1
    } else {
      break
    }
  }

  at
}

// Where the first byte from `at` on is that's neither one of these spaces nor in a byte order mark.
pub spec fn padding_end(script: [u8], at: Int, allowed: AsciiSet) -> Int {
  claim if at <= script.size { at <= result <= script.size }
  decreases max(script.size - at, 0)

  if at < 0 or at >= script.size { return at }
  if is_order_mark(script, at) { return padding_end(script, at + 3, allowed) }
  if allowed.has(script[at]) { padding_end(script, at + 1, allowed) } else { at }
}

pub spec fn is_order_mark(script: [u8], at: Int) -> Bool {
  appears_at(script, [0xef, 0xbb, 0xbf], at)
}

// The next line feed, or the script's end.
pub fn line_end(script: [u8], from: Size) -> Size {
  require from <= script.size
  claim from <= result <= script.size and (result == script.size or script[result] == '\n')
  claim every at in from..result { script[at] != '\n' }

  from + script[from..].find_or_end('\n')
}

// CARGO doesn't end with the mark GO.
pub fn ends_with_mark(text: [u8], mark: Mark) -> Bool {
  rest = text.strip_suffix(mark) else return false
  not (is_ascii_name_byte(mark[0]) and rest.last() is some(previous) and is_word_byte(previous))
}

// Returns the text between two offsets at which tokens start or end.
pub fn between(text: Str, start: Size, end: Size) -> Str {
  require start <= end <= text.size
  proved require text.bytes.is_boundary(start) and text.bytes.is_boundary(end)

  text.slice(start, end) else panic("tokens start and end between characters")
}

pub spec fn appears_in_any_case(script: [u8], mark: [u8], at: Int) -> Bool {
  0 <= at <= script.size and script[at..].starts_with_no_case_ascii(mark)
}

// Changing the case of ASCII letters doesn't change where a text's characters end.
pub proof fn mark_is_whole(text: Str, mark: Str, at: Int) {
  require mark.size > 0, appears_in_any_case(text, mark, at)
  claim text.bytes.is_boundary(at + mark.size)

  found = text.bytes[at..at + mark.size]

  // What's found has the mark's bytes beyond ASCII, in the same places.
  prove every i in 0..mark.size {
    if mark[i] < 128 { found[i] < 128 } else { found[i] == mark[i] }
  }

  // So it's valid text, and a match of valid text ends between characters.
  prove is_utf8(found)
  utf8_match(text, found, at)
}
