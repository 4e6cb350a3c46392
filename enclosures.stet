// Finds where a string or a comment ends. Each function is given the offset just after the opener,
// and returns the offset just after the closer, or none if the script ends first.

import ./dialect { BlockComment, LineComment, Quote, TagFrame }
import ./words { appears_in_any_case, line_ends, spaces }

pub fn quote_end(script: Str, inside: Size, quote: Quote) -> Size? {
  claim if result is some(end) { end == closer_of(script, inside, quote) + quote.close.size }
  claim (result is none) == (closer_of(script, inside, quote) == script.size)

  // Whatever the rules for escapes say, a quote is never closed without a closer.
  claim if result is some(end) {
    inside + quote.close.size <= end and appears_at(script, quote.close, end - quote.close.size)
  }

  var at = inside
  while at < script.size {
    // What's been passed holds no closer that counts.
    invariant inside <= at and closer_of(script, at, quote) == closer_of(script, inside, quote)

    if script.bytes[at..].starts_with(quote.close) {
      at += quote.close.size
      if quote.has_doubling and script.bytes[at..].starts_with(quote.close) {
        at += quote.close.size
      } else {
        at = resumption(script, at, quote) else return at
      }
    } else if quote.has_backslashes and script[at] == '\\' {
      at += 2
    } else {
      at += 1
    }
  }

  none
}

// Where the inside of a quote resumes, if it goes on after the closer that ends at `closer_end`.
fn resumption(script: Str, closer_end: Size, quote: Quote) -> Size? {
  require closer_end <= script.size
  claim never panics
  claim terminates
  claim if result is some(inside) {
    quote.continuation is some(continuation)
      and closer_end < inside - continuation.open.size
      and appears_at(script, continuation.open, inside - continuation.open.size)
  }

  continuation = try quote.continuation
  var at = closer_end, is_later_line = false
  while at < script.size {
    if is_later_line and script.bytes[at..].starts_with(continuation.open) {
      return at + continuation.open.size
    } else if script.bytes[at..].starts_with(continuation.line_comment) {
      at += continuation.line_comment.size
      at += script.bytes[at..].find_in_or_end(line_ends)
    } else if spaces.has(script[at]) {
      if line_ends.has(script[at]) { is_later_line = true }
      at += 1
    } else {
      break
    }
  }

  none
}

// Where the first closer is that's neither doubled, escaped nor followed by more of the string, or
// the script's size if none is.
pub spec fn closer_of(script: Str, at: Int, quote: Quote) -> Int {
  decreases max(script.size - at, 0)

  size = quote.close.size
  if at < 0 or at >= script.size { return script.size }
  if appears_at(script, quote.close, at) {
    is_doubled = quote.has_doubling and appears_at(script, quote.close, at + size)
    if is_doubled { return closer_of(script, at + 2 * size, quote) }
    inside = resumption(script, at + size, quote) else return at
    return closer_of(script, inside, quote)
  }

  closer_of(script, at + if quote.has_backslashes and script[at] == '\\' { 2 } else { 1 }, quote)
}

pub fn tagged_string_end(script: [u8], inside: Size, close: TagFrame, tag: [u8]) -> Size? {
  require inside <= script.size
  claim ends_at_first(script, inside, close.before.bytes + tag + close.after.bytes, result)

  // Proofs need this to know that there's room for the closer, and so that each token can be read.
  if close.before.size + tag.size + close.after.size > script.size - inside { return none }
  closer = concat([close.before, tag, close.after])
  inside + try script[inside..].find_bytes(closer) + closer.size
}

// Whether `end` is just after the first closer from `inside` on, and is none only if there's none.
pub spec fn ends_at_first(script: [u8], inside: Int, closer: [u8], end: Size?) -> Bool {
  match end {
    some(after) => inside + closer.size <= after
      and appears_at(script, closer, after - closer.size)
      and every at in inside..after - closer.size { not appears_at(script, closer, at) }
    none => every at in inside..script.size { not appears_at(script, closer, at) }
  }
}

// The line break isn't part of the comment, and the script's end closes it too.
pub fn line_comment_end(script: [u8], inside: Size, comment: LineComment) -> Size {
  require inside <= script.size
  claim ends_with_line(script, inside, comment, result)

  rest = script[inside..]
  inside
    + if comment.ends_at_return { rest.find_in_or_end(line_ends) } else { rest.find_or_end('\n') }
}

// Whether `end` is the first line break from `inside` on, or the script's end if there's none.
pub spec fn ends_with_line(script: [u8], inside: Int, comment: LineComment, end: Int) -> Bool {
  0 <= inside <= end <= script.size
    and (end == script.size or ends_line(script[end], comment))
    and every at in inside..end { not ends_line(script[at], comment) }
}

spec fn ends_line(byte: u8, comment: LineComment) -> Bool {
  byte == '\n' or (byte == '\r' and comment.ends_at_return)
}

pub fn block_comment_end(script: [u8], inside: Size, comment: BlockComment) -> Size? {
  claim ends_comment(script, inside, comment, result)

  // However comments nest, one is never closed without a closer.
  claim if result is some(end) {
    inside + comment.close.size <= end
      and appears_at(script, comment.close, end - comment.close.size)
  }

  var at = inside, depth = 1
  while at < script.size {
    invariant inside <= at and depth >= 1

    // What's been passed holds no closer that counts.
    invariant if comment.form is not :nested {
      depth == 1 and every passed in inside..at { not appears_at(script, comment.close, passed) }
    }

    invariant if comment.form is :nested {
      nested_end(script, at, comment, depth) == nested_end(script, inside, comment, 1)
    }

    if script[at..].starts_with(comment.close) {
      at += comment.close.size
      depth -= 1
      if depth == 0 { return at }
    } else if comment.form is :nested and script[at..].starts_with_no_case_ascii(comment.open) {
      at += comment.open.size
      depth += 1
    } else {
      at += 1
    }
  }

  none
}

pub spec fn ends_comment(script: [u8], inside: Int, comment: BlockComment, end: Size?) -> Bool {
  if comment.form is :nested {
    end == nested_end(script, inside, comment, 1)
  } else {
    ends_at_first(script, inside, comment.close, end)
  }
}

// Just after the closer that leaves none of `depth` comments open, counting those that open on the
// way.
spec fn nested_end(script: [u8], at: Int, comment: BlockComment, depth: Int) -> Int? {
  decreases max(script.size - at, 0)

  if depth <= 0 { return at }
  if at < 0 or at >= script.size { return none }
  if appears_at(script, comment.close, at) {
    nested_end(script, at + comment.close.size, comment, depth - 1)
  } else if appears_in_any_case(script, comment.open, at) {
    nested_end(script, at + comment.open.size, comment, depth + 1)
  } else {
    nested_end(script, at + 1, comment, depth)
  }
}
