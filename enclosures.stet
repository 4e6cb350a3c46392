// Finds where a string or a comment ends. Each function is given the offset just after the opener,
// and returns the offset just after the closer, or none if the script ends first.

import ./dialect { BlockComment, LineComment, Quote, TagFrame }

const line_ends = ascii_set("\r\n")

pub fn quote_end(script: [u8], inside: Size, quote: Quote) -> Size? {
  var at = inside
  while at < script.size {
    if script[at..].starts_with(quote.close) {
      at += quote.close.size
      if not (quote.has_doubling and script[at..].starts_with(quote.close)) { return at }
      at += quote.close.size
    } else if quote.has_backslashes and script[at] == '\\' {
      at += 2
    } else {
      at += 1
    }
  }

  none
}

pub fn tagged_string_end(script: [u8], inside: Size, close: TagFrame, tag: [u8]) -> Size? {
  require inside <= script.size

  closer = concat([close.before, tag, close.after])
  inside + try script[inside..].find_bytes(closer) + closer.size
}

// The line break isn't part of the comment, and the script's end closes it too.
pub fn line_comment_end(script: [u8], inside: Size, comment: LineComment) -> Size {
  require inside <= script.size

  rest = script[inside..]
  inside
    + if comment.ends_at_return { rest.find_in_or_end(line_ends) } else { rest.find_or_end('\n') }
}

pub fn block_comment_end(script: [u8], inside: Size, comment: BlockComment) -> Size? {
  var at = inside, depth = 1
  while at < script.size {
    if script[at..].starts_with(comment.close) {
      at += comment.close.size
      depth -= 1
      if depth == 0 { return at }
    } else if comment.form is :nested and script[at..].starts_with_no_case_ascii(comment.open) {
      at += comment.open.size
      depth += 1
    } else {
      at += 1
    }
  }

  none
}
