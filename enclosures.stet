// Finds where a string or a comment ends. Each function is given the offset just after the opener,
// and returns the offset just after the closer, or none if the script ends first.

import ./dialect { Quote }

pub fn quote_end(script: [u8], inside: Size, quote: Quote) -> Size? {
  var at = inside
  while at < script.size {
    if script[at..].starts_with(quote.close) {
      at += quote.close.size
      if not (quote.has_doubling and script[at..].starts_with(quote.close)) { return at }
      at += quote.close.size
    } else if quote.has_backslashes and script[at] == '\\' {
      at += 2
    } else {
      at += 1
    }
  }

  none
}
