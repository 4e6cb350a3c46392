// Keeps track of the blocks that are open in a statement.

import ./dialect { Block, Phrase }
import ./phrases { longest_phrase_end }
import ./problems { ScriptError }
import ./tokens { Lexer, Token }

data OpenBlock { block: read Block, start: Size }

pub type Nesting { blocks: [Block], open: List<OpenBlock> }

pub fn Nesting.new(blocks: [Block]) -> Nesting { Nesting { blocks, open: [] } }

pub fn Nesting.is_empty(self) -> Bool { @open.is_empty() }

// Closes the innermost block, or else opens a new one, if the token starts a phrase that does so.
// Returns the end of that phrase, or else of the token.
pub fn Nesting.pass(edit self, lexer: Lexer, token: Token) -> Size fails ScriptError {
  require token.start < token.end <= lexer.script.size
  claim if succeeds { token.end <= result <= lexer.script.size }
  claim if succeeds { lexer.reaches(token.end, result) }
  claim if (old self).starts_within(lexer.script) { @starts_within(lexer.script) }

  if @open.last() is some(innermost) {
    if keyword_end(lexer, token, innermost.block, innermost.block.close) is some(end) {
      _ = @open.pop()
      return end
    }
  }

  var longest: OpenBlock? = none
  var longest_end = token.end
  for block in @blocks {
    if keyword_end(lexer, token, block, block.open) is some(end) and end >= longest_end {
      longest = OpenBlock { block, start: token.start }
      longest_end = end
    }
  }

  if longest is some(opened) { @open.push(opened) }
  longest_end
}

// Where the innermost open block starts.
pub fn Nesting.innermost_start(self) -> Size? { @open.last()?.start }

fn keyword_end(lexer: Lexer, token: Token, block: Block, keywords: [Phrase]) -> Size?
    fails ScriptError {
  require token.start < token.end <= lexer.script.size

  end = try longest_phrase_end(lexer, token, keywords)
  if longest_phrase_end(lexer, token, block.lookalikes) is none { end } else { none }
}

pub spec fn Nesting.starts_within(self, script: [u8]) -> Bool {
  every each in @open { each.start < script.size }
}
