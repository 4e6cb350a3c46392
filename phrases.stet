// Matches a dialect's keyword phrases against a script's tokens.

import ./dialect { Phrase }
import ./problems { ScriptError }
import ./tokens { Lexer, Token, runs_join }
import ./words { is_ascii_name_byte, is_word_byte, spaces }

// Returns the end of the longest of the phrases that starts with the given token.
pub fn longest_phrase_end(lexer: Lexer, first: Token, phrases: [Phrase]) -> Size?
    fails ScriptError {
  require first.start < first.end <= lexer.script.size
  claim never panics
  claim terminates
  claim if succeeds and result is some(end) { first.end <= end <= lexer.script.size }
  claim if succeeds and result is some(end) { lexer.reaches(first.end, end) }
  claim if first.kind is not :word | :symbol | :terminator { succeeds and result is none }

  var longest: Size? = none
  for phrase in phrases {
    end = phrase_end(lexer, first, phrase) else continue
    longest = max(end, longest else end)
  }

  longest
}

// A terminator that ends the phrase has to be there, but is left to end the statement.
pub fn phrase_end(lexer: Lexer, first: Token, phrase: Phrase) -> Size? fails ScriptError {
  require first.start < first.end <= lexer.script.size
  claim never panics
  claim terminates
  claim if succeeds and result is some(end) { first.end <= end <= lexer.script.size }
  claim if succeeds and result is some(end) { lexer.reaches(first.end, end) }
  claim if first.kind is not :word | :symbol | :terminator { succeeds and result is none }
  claim if succeeds and result is some(end) and lexer.script.bytes.is_boundary(first.end) {
    lexer.script.bytes.is_boundary(end)
  }

  var rest = try strip_token(phrase, lexer, first)
  var at = first.end, end = first.end
  while not rest.is_empty() {
    if at >= lexer.script.size { return none }
    token = lexer.token_in_statement(at)
    proof runs_join(lexer, first.end, at, token.end)
    at = token.end
    if token.is_blank() { continue }
    rest = try strip_token(rest, lexer, token)
    if token.kind is not :terminator { end = at }
  }

  if is_qualified(lexer, first) { none } else { end }
}

// Returns the rest of a phrase that starts with the token.
fn strip_token(phrase: [u8], lexer: Lexer, token: Token) -> [u8]? {
  require token.start < token.end <= lexer.script.size

  text = lexer.script.bytes[token.start..token.end]
  if token.kind is not :word | :symbol | :terminator { return none }
  if not phrase.starts_with_no_case_ascii(text) { return none }
  is_word = token.kind is :word or is_ascii_name_byte(text[text.size - 1])
  if is_word and phrase.get(text.size) is some(next) and is_word_byte(next) { return none }

  phrase[phrase.skip(text.size, spaces)..]
}

// The words in `booking.end` and `@end` are names, and not keywords.
fn is_qualified(lexer: Lexer, token: Token) -> Bool {
  require token.start <= lexer.script.size

  token.kind is :word and lexer.code_before(token.start) is some('.' | '@')
}
