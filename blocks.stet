// Keeps track of the blocks that are open in a statement.

import ./dialect { Block, Phrase }
import ./phrases { longest_phrase_end }
import ./problems { ScriptError, error_at }
import ./tokens { Lexer, Token }

pub data OpenBlock { block: read Block, start: Size }

// A block whose opening phrase has matched, and the offset just after that phrase.
data Opening { block: read Block, end: Size }

pub type Nesting { blocks: [Block], open: List<OpenBlock> }

pub fn Nesting.new(blocks: [Block]) -> Nesting { Nesting { blocks, open: [] } }

pub fn Nesting.is_empty(self) -> Bool { @open.is_empty() }

// Closes the innermost block, or else opens a new one, if the token starts a phrase that does so.
// Returns the end of that phrase, or else of the token.
pub fn Nesting.pass(edit self, lexer: Lexer, token: Token) -> Size fails ScriptError {
  require token.start < token.end <= lexer.script.size
  claim if succeeds { token.end <= result <= lexer.script.size }
  claim if succeeds { lexer.reaches(token.end, result) }
  claim if (old self).starts_within(lexer.script) { @starts_within(lexer.script) }

  // Reading on from the result finds what reading from this token would.
  spec goes_on = lexer.token_in_statement(token.start) returns same
    and same == token
    and not token.is_blank()
    and not (token.kind is :terminator and (old self).is_empty())
  claim if goes_on and (old self).stop(lexer, token.start) returns stop {
    succeeds and @stop(lexer, result) returns later and later == stop
  }

  claim if goes_on and (old self).stop(lexer, token.start) fails error {
    if succeeds { @stop(lexer, result) fails error } else { fails error }
  }

  if @open.last() is some(innermost) {
    if keyword_end(lexer, token, innermost.block, innermost.block.close) is some(end) {
      _ = @open.pop()
      return end
    }
  }

  opening = longest_opening(lexer, token, @blocks) else return token.end
  @open.push(OpenBlock { block: opening.block, start: token.start })
  opening.end
}

// Where the innermost open block starts.
pub fn Nesting.innermost_start(self) -> Size? { @open.last()?.start }

// Where a statement at the start of the text stops, which is at its terminator or at the text's
// end.
pub fn first_stop(lexer: Lexer, blocks: [Block]) -> Size fails ScriptError {
  claim never panics
  claim terminates
  claim if succeeds { result <= lexer.script.size }
  spec whole = stop_of(lexer, blocks, 0, [])
  claim if whole returns stop { succeeds and result == stop }

  var nesting = Nesting(blocks), at = 0
  while at < lexer.script.size {
    invariant if whole returns stop { nesting.stop(lexer, at) returns later and later == stop }

    token = lexer.token_in_statement(at)
    if token.kind is :terminator and nesting.is_empty() { break }
    at = if token.is_blank() { token.end } else { nesting.pass(lexer, token) }
  }

  at
}

fn longest_opening(lexer: Lexer, token: Token, blocks: [Block]) -> Opening? fails ScriptError {
  from blocks
  require token.start < token.end <= lexer.script.size
  claim never panics
  claim terminates
  claim if succeeds and result is some(opening) {
    blocks.has(opening.block)
      and keyword_end(lexer, token, opening.block, opening.block.open) == opening.end
  }

  // No block is overlooked.
  claim if succeeds {
    every block in blocks {
      if keyword_end(lexer, token, block, block.open) returns some(end) {
        result is some(opening) and end <= opening.end
      }
    }
  }

  var longest: Opening? = none
  for block in blocks {
    end = keyword_end(lexer, token, block, block.open) else continue
    if end >= (longest?.end else end) { longest = Opening { block, end } }
  }

  longest
}

fn keyword_end(lexer: Lexer, token: Token, block: Block, keywords: [Phrase]) -> Size?
    fails ScriptError {
  require token.start < token.end <= lexer.script.size
  claim never panics
  claim terminates
  claim if succeeds and result is some(end) {
    token.end <= end <= lexer.script.size and lexer.reaches(token.end, end)
  }

  // Nothing in a string or a comment opens or closes a block, and nor does a placeholder.
  claim if token.kind is not :word | :symbol | :terminator { succeeds and result is none }

  end = try longest_phrase_end(lexer, token, keywords)
  if longest_phrase_end(lexer, token, block.lookalikes) is none { end } else { none }
}

pub spec fn Nesting.starts_within(self, script: [u8]) -> Bool {
  every each in @open { each.start < script.size }
}

// Where a statement stops, read from `at` with these blocks open. That's at the first terminator
// that's outside every block, or else at the script's end, where no block may be open.
pub spec fn stop_of(lexer: Lexer, blocks: [Block], at: Int, open: [OpenBlock]) -> Int
    fails ScriptError {
  claim if succeeds and 0 <= at <= lexer.script.size { at <= result and lexer.can_stop_at(result) }
  decreases max(lexer.script.size - at, 0)

  if at < 0 or at >= lexer.script.size {
    if open.last() is some(innermost) and innermost.start <= lexer.script.size {
      fail error_at(lexer.script, innermost.start, :unclosed_block)
    }

    return lexer.script.size
  }

  token = lexer.token_in_statement(at)
  if token.kind is :terminator and open.is_empty() { return at }
  if token.kind is :space | :comment { return stop_of(lexer, blocks, token.end, open) }
  if open.last() is some(innermost)
      and keyword_end(lexer, token, innermost.block, innermost.block.close) is some(end) {
    stop_of(lexer, blocks, end, open[..open.size - 1])
  } else if longest_opening(lexer, token, blocks) is some(opening) {
    stop_of(lexer, blocks, opening.end, open + [OpenBlock { block: opening.block, start: at }])
  } else {
    stop_of(lexer, blocks, token.end, open)
  }
}

pub spec fn Nesting.stop(self, lexer: Lexer, at: Int) -> Int fails ScriptError {
  stop_of(lexer, @blocks, at, @open)
}
