// A slow, plain splitter, written from dialect.stet's comments, README.md and NOTES.md. It shares
// no code with the package, and has to stay that way.

import unicode

import ../dialect { Block, BlockComment, Dialect, Marker, Phrase, Quote, Rule, TerminatorCommand }
import ../splitter { ClientCommand, Placeholder, Problem, Rows, ScriptError }

pub data Modeled {
  text: Text,
  line: Int,
  offset: Size,
  placeholders: List<Placeholder> = [],
  marker_count: Int = 0,
}

pub type Dumped = statement(Modeled, Rows?) | command(ClientCommand, Rows?)

type Role = blank | client_comment | terminator | plain | sealed | placeholder(Text)

data Token { role: Role, start: Size, end: Size, marker_count: Int = 0 }

type Model { script: Text, dialect: Dialect, last_restart: Int = 0, is_between: Bool = false }

fn is_space(byte: u8) -> Bool { byte is ' ' | 9..=13 }
fn is_plain_letter(byte: u8) -> Bool { byte.is_letter() or byte.is_digit() or byte == '_' }
fn is_letter(byte: u8) -> Bool { is_plain_letter(byte) or byte > 127 }

// Both sides of the script are taken for spaces.
fn Model.byte(self, at: Int) -> u8 { @script.get(at) else ' ' }

fn Model.text(self, start: Int, end: Int) -> Text { @script.bytes[start..end].utf8_lossy() }

fn Model.has(self, at: Int, text: Str) -> Bool {
  @script.bytes.slice(at, at + text.size) == text.bytes
}

fn Model.has_opener(self, at: Int, text: Str) -> Bool {
  @script.bytes.slice(at, at + text.size) is some(found) and found.equals_no_case_ascii(text)
}

fn Model.has_order_mark(self, at: Int) -> Bool { @has(at, "\u{feff}") }

// Passes over these spaces, and any byte order marks among them.
fn Model.skip(self, from: Int, spaces: Str) -> Int {
  var at = from
  while at < @script.size and (spaces.bytes.has(@byte(at)) or @has_order_mark(at)) {
    at += if @has_order_mark(at) { 3 } else { 1 }
  }

  at
}

fn Model.line(self, at: Int) -> Int { @text(0, at).count("\n") + 1 }

fn Model.error(self, at: Size, problem: Problem) -> ScriptError {
  ScriptError { problem, line: @line(at), offset: at }
}

fn Model.has_terminator(self, at: Int) -> Bool {
  end = at + @dialect.terminator.size
  is_apart = @is_sign(end) or @has_order_mark(end)
  has_more = (is_letter(@byte(end)) or @byte(end) == '$') and not is_apart
  @has(at, @dialect.terminator) and not (is_plain_letter(@byte(end - 1)) and has_more)
}

// The terminator loses to a longer opener, at its start or after the spaces that it starts with.
fn Model.has_winning_terminator(self, at: Int) -> Bool {
  if not @has_terminator(at) { return false }
  size = @dialect.terminator.size
  for passed in 0..size {
    if @dialect.rules.any(rule => @opener_size(at + passed, rule) > size - passed) { return false }
    if not is_space(@byte(at + passed)) { break }
  }

  true
}

// What isn't code is taken for a zero, which no rule looks for.
fn Model.previous(self, at: Int) -> u8 {
  from = @last_restart
  var endings: List<Text> = [@dialect.terminator]
  for rule in @dialect.rules {
    if rule is :block_comment(comment) { endings.push(comment.close) }
  }

  for ending in endings {
    start = at - ending.size
    is_in_word = start > from and (is_letter(@byte(start - 1)) or @byte(start - 1) == '$')
    if start >= from and @has(start, ending) and not (is_in_word and is_plain_letter(ending[0])) {
      return 0
    }
  }

  if at == from { 0 } else { @byte(at - 1) }
}

fn Model.word_end(self, start: Int) -> Int {
  var end = start + 1
  while @is_in_word(end) { end += 1 }
  end
}

fn Model.is_in_word(self, at: Int) -> Bool {
  is_plain_letter(@byte(at))
    or ((@byte(at) > 127 or @byte(at) == '$') and not @has_terminator(at) and not @is_sign(at))
}

// Whether an opener starts here with a character beyond ASCII that's no letter.
fn Model.is_sign(self, at: Int) -> Bool {
  @dialect.rules.filter(rule => @counts(rule)).map(rule => mark_of(rule)).any(mark => {
    @has_opener(at, mark) and mark[0] > 127 and not unicode.is_letter(mark.char_list()[0])
  })
}

fn Model.counts(self, rule: Rule) -> Bool {
  :line_comment(comment) = rule else return true
  @is_between or not comment.only_between_statements
}

fn Model.markers_in(self, start: Int, end: Int) -> Int {
  List.filled_by(end - start, i => start + i).count(at => @has_marker(at))
}

fn Model.has_marker(self, at: Int) -> Bool {
  prefix = @dialect.marker.prefix
  var end = at + prefix.size
  while @byte(end).is_digit() { end += 1 }
  is_variable = prefix == "@p" and @is_in_word(end)
  @has_opener(at, prefix) and (prefix == "?" or end > at + prefix.size) and not is_variable
}

fn mark_of(rule: Rule) -> Text {
  match rule {
    :quote(quote) => quote.open
    :tagged_string(string) => string.open.before
    :line_comment(comment) => comment.open
    :block_comment(comment) => comment.open
    :placeholder(prefix) => prefix.mark
  }
}

// Returns 0 if the rule has no opener here.
fn Model.opener_size(self, at: Int, rule: Rule) -> Int {
  mark = mark_of(rule)
  if not @counts(rule) or not @has_opener(at, mark) { return 0 }
  next = @byte(at + mark.size)
  match rule {
    :line_comment(comment) if comment.needs_space and not is_space(next) => 0
    :placeholder(prefix) => {
      previous = @previous(at)
      is_other_use = next.is_digit()
        or next == '$'
        or is_letter(previous)
        or "$)]'\"`".has(previous)
        or previous == mark[0]
      if @is_in_word(at + mark.size) and (prefix.is_reserved or not is_other_use) {
        mark.size
      } else {
        0
      }
    }
    :tagged_string(string) => {
      var end = at + mark.size
      while not @has_opener(end, string.open.after) {
        if next.is_digit() or not is_letter(@byte(end)) or @is_sign(end) { return 0 }
        end += 1
      }

      end + string.open.after.size - at
    }
    else => mark.size
  }
}

fn Model.best_rule(self, at: Int) -> Rule? {
  sizes = @dialect.rules.map(rule => @opener_size(at, rule))
  longest = try sizes.max()
  @dialect.rules[try sizes.find_last_where(size => size > 0 and size == longest)]
}

fn Model.is_client_command(self, token: Token) -> Bool {
  client = @dialect.client else return false
  token.role is :plain | :placeholder(_) and @has(token.start, client.mark)
}

fn Model.token_in_statement(self, start: Size) -> Token fails ScriptError {
  token = @token_ignoring_client(start)
  if @is_client_command(token) and @dialect.client?.is_reserved == true {
    fail @error(start, :misplaced_command)
  }

  token
}

fn Model.token_ignoring_client(self, start: Size, is_inner: Bool = false) -> Token
    fails ScriptError {
  longest = @dialect.rules.map(rule => @opener_size(start, rule)).max() else 0
  if not is_inner and @has_winning_terminator(start) {
    end = start + @dialect.terminator.size
    return Token { role: :terminator, start, end, marker_count: @markers_in(start, end) }
  }

  if longest == 0 {
    if is_space(@byte(start)) { return Token { role: :blank, start, end: start + 1 } }
    end = if is_letter(@byte(start)) { @word_end(start) } else { start + 1 }
    return Token { role: :plain, start, end, marker_count: @markers_in(start, start + 1) }
  }

  var end = start + longest
  match @best_rule(start) else panic("it's there") {
    :quote(quote) => {
      loop {
        end = @quoted_part_end(end, quote) else fail @error(start, :unclosed_quote)
        end = @next_part(end, quote) else break
      }

      Token { role: :sealed, start, end }
    }
    :tagged_string(string) => {
      tag = @text(start + string.open.before.size, end - string.open.after.size)
      closer = "{string.close.before}{tag}{string.close.after}"
      while not @has(end, closer) {
        if end >= @script.size { fail @error(start, :unclosed_quote) }
        end += 1
      }

      Token { role: :sealed, start, end: end + closer.size }
    }
    :line_comment(comment) => {
      line_ends = if comment.ends_at_return { "\r\n" } else { "\n" }
      while end < @script.size and not line_ends.bytes.has(@byte(end)) { end += 1 }
      Token {
        role: if comment.only_between_statements { :client_comment } else { :blank },
        start,
        end,
      }
    }
    :block_comment(comment) => @block_comment(start, comment, is_inner)
    :placeholder(_) => Token {
      role: :placeholder(@text(end, @word_end(end))),
      start,
      end: @word_end(end),
      marker_count: if is_inner { @markers_in(start, start + 1) } else { 0 },
    }
  }
}

fn Model.quoted_part_end(self, inside: Int, quote: Quote) -> Int? {
  var end = inside
  while not @has(end, quote.close) or (quote.has_doubling and @has(end, quote.close.repeat(2))) {
    if end >= @script.size { return none }
    is_escape = quote.has_backslashes and @byte(end) == '\\'
    end += if @has(end, quote.close) { 2 * quote.close.size } else if is_escape { 2 } else { 1 }
  }

  end + quote.close.size
}

fn Model.next_part(self, part_end: Int, quote: Quote) -> Int? {
  continuation = try quote.continuation
  var at = part_end, passed = ""
  while not (@has(at, continuation.open) and (passed.has('\n') or passed.has('\r'))) {
    if @has(at, continuation.line_comment) {
      at += continuation.line_comment.size
      while at < @script.size and @byte(at) is not '\n' | '\r' { at += 1 }
    } else if at < @script.size and is_space(@byte(at)) {
      passed.add(@text(at, at + 1))
      at += 1
    } else {
      return none
    }
  }

  at + continuation.open.size
}

fn Model.block_comment(self, start: Size, comment: BlockComment, is_inner: Bool) -> Token
    fails ScriptError {
  var end = start + comment.open.size, marker_count = 0
  while not @has(end, comment.close) {
    if end >= @script.size { fail @error(start, :unclosed_comment) }
    if comment.form is :nested and @has_opener(end, comment.open) {
      end = @block_comment(end, comment, is_inner).end catch _ {
        fail @error(start, :unclosed_comment)
      }
    } else if comment.form is :executable and not is_inner {
      token = @token_ignoring_client(end, is_inner: true)
      marker_count += token.marker_count
      end = token.end
    } else {
      end += 1
    }
  }

  end += comment.close.size
  if comment.form is not :executable { return Token { role: :blank, start, end } }
  if is_inner { marker_count = @markers_in(start + comment.open.size, end) }
  Token { role: :sealed, start, end, marker_count }
}

fn Model.phrase_end(self, first: Token, phrase: Phrase) -> Int? fails ScriptError {
  var at = first.start, end = first.end, rest = phrase.lower_ascii()
  while not rest.is_empty() {
    while at < @script.size and @token_in_statement(at).role is :blank {
      at = @token_in_statement(at).end
    }

    if at == @script.size { return none }
    token = @token_in_statement(at)
    if token.role is not :plain | :terminator { return none }
    after: Text = try rest.strip_prefix(@text(at, token.end).lower_ascii())
    if is_letter(@byte(token.end - 1)) and is_letter(after.get(0) else ' ') { return none }
    rest = after.trim()
    at = token.end
    if token.role is :plain { end = at }
  }

  is_word = first.role is :plain and is_letter(@byte(first.start))
  if is_word and @previous(first.start) is '.' | '@' { none } else { end }
}

fn Model.keyword_end(self, first: Token, block: Block, phrases: [Phrase]) -> Int?
    fails ScriptError {
  end = try phrases.filter_map(phrase => @phrase_end(first, phrase)).max()
  if block.lookalikes.filter_map(phrase => @phrase_end(first, phrase)).is_empty() {
    end
  } else {
    none
  }
}

fn Model.statement(self, offset: Size) -> Modeled fails ScriptError {
  var tokens = List<Token>(), open = List<(Block, Size)>()
  var at = offset, phrase_end = 0
  while at < @script.size {
    token = @token_in_statement(at)
    if at >= phrase_end and token.role is not :blank {
      if token.role is :terminator and open.is_empty() { break }
      if open.last() is some((block, _)) and @keyword_end(token, block, block.close) is some(end) {
        _ = open.pop()
        phrase_end = end
      } else {
        ends = @dialect.blocks.map(block => @keyword_end(token, block, block.open) else 0)
        phrase_end = ends.max() else 0
        if ends.find_last_where(end => end > 0 and end == phrase_end) is some(index) {
          open.push((@dialect.blocks[index], at))
        }
      }
    }

    if token.role is not :blank { tokens.push(token) }
    at = token.end
  }

  if open.last() is some((_, opener)) { fail @error(opener, :unclosed_block) }
  Modeled {
    text: @text(offset, tokens[tokens.size - 1].end),
    line: @line(offset),
    offset,
    placeholders: tokens.filter_map(token => {
      :placeholder(name) = token.role else return none
      Placeholder { name, start: token.start - offset, end: token.end - offset }
    }),
    marker_count: tokens.sum(token => token.marker_count),
  }
}

// Returns the new terminator, which is empty if the line is malformed, and the command's end.
fn Model.argument(self, command: TerminatorCommand, keyword_end: Int) -> (Text, Int) {
  start = @skip(keyword_end, " \t")
  var end = start, new = ""
  if @best_rule(start) is some(:quote(quote)) {
    end = (@token_ignoring_client(start, is_inner: true) catch _ { return ("", start) }).end
    new = @text(start + quote.open.size, end - quote.close.size)
  } else {
    while command.is_terminated and @has_terminator(end) { end += @dialect.terminator.size }
    while not is_space(@byte(end)) and not (command.is_terminated and @has_terminator(end)) {
      end = if is_letter(@byte(end)) { @word_end(end) } else { end + 1 }
    }

    new = @text(start, end).cut_text("\u{feff}").0
    end = start + new.size
  }

  if @text(start, end).has('\n') or @text(start, end).has('\r') { return ("", end) }
  if not command.is_terminated { return (new, @after_old_terminator(end) else end) }
  end = @skip(end, " \t")
  if @has_winning_terminator(end) { (new, end + @dialect.terminator.size) } else { ("", end) }
}

// The old terminator is part of the command if it comes next on the line, has a space or the line's
// end after it, and opens no comment.
fn Model.after_old_terminator(self, from: Int) -> Int? {
  old_terminator = @dialect.terminator
  if old_terminator.has('\n') or old_terminator.has('\r') { return none }
  places = List.filled_by(@skip(from, " \t") - from + 1, i => from + i)
  between = Model { ..self, is_between: true }
  if places.any(at => between.best_rule(at) is some(:line_comment(_) | :block_comment(_))) {
    return none
  }

  places
    .filter(at => @has(at, old_terminator))
    .map(at => at + old_terminator.size)
    .first_where(end => is_space(@byte(end)) or @has_order_mark(end))
}

// Follows the terminator command that starts with the token, if one does, and returns its end.
fn Model.follow_terminator_command(edit self, first: Token) -> Int? fails ScriptError {
  for command in copy @dialect.terminator_commands {
    (new, end) = @argument(command, @phrase_end(first, command.keyword) else continue)
    if new.is_empty() { fail @error(first.start, :malformed_command) }
    if new.size > command.max_size { fail @error(first.start, :long_terminator) }
    @dialect.terminator = new
    @last_restart = end
    return end
  }

  none
}

// Returns where the terminator ends, for the statement that starts with the token, and whether that
// statement takes rows.
fn Model.finish(self, first: Token, code_end: Size) -> (Size, Bool) fails ScriptError {
  var tokens: List<Token> = [first]
  while tokens[tokens.size - 1].end < @script.size {
    last = tokens[tokens.size - 1]
    if last.start >= code_end and last.role is :terminator { break }
    tokens.push(@token_in_statement(last.end))
  }

  outside = @outside_parentheses(tokens.filter(each => each.start < code_end))
  takes_rows = @dialect.row_statements.any(kind => {
    @phrase_end(first, kind.keyword) is not none
      and outside.any(token => @phrase_end(token, kind.phrase) is not none)
  })

  (tokens[tokens.size - 1].end, takes_rows)
}

fn Model.outside_parentheses(self, tokens: [Token]) -> List<Token> {
  var outside = List<Token>(), depth = 0
  for token in tokens.filter(each => each.role is not :blank) {
    if depth == 0 { outside.push(token) }
    if token.role is :plain and @has(token.start, "(") { depth += 1 }
    if token.role is :plain and @has(token.start, ")") { depth = max(depth - 1, 0) }
  }

  outside
}

fn Model.is_all_space(self, from: Int, to: Int) -> Bool { @skip(from, " \t\n\u{b}\u{c}\r") >= to }

// The rows of what starts at `owner` and ends at `end`, and where the script goes on.
fn Model.rows(self, owner: Size, end: Size) -> (Rows?, Size) fails ScriptError {
  if @is_all_space(end, @script.size) { return (none, end) }
  var offset = end
  while offset < @script.size and @byte(offset - 1) != '\n' { offset += 1 }
  if not @is_all_space(end, offset) { fail @error(owner, :rows_follow) }

  var text = ""
  for line in @text(offset, @script.size).split_inclusive('\n') {
    if @dialect.end_line is some(mark) and ["", "\n", "\r\n"].any(rest => line == mark + rest) {
      return (Rows { text, line: @line(offset), offset }, offset + text.size + mark.size)
    }

    text.add(line)
  }

  fail @error(owner, :unended_rows)
}

// Returns the command, where it ends, and whether it takes rows.
fn Model.client_command(self, offset: Size) -> (ClientCommand, Size, Bool) fails ScriptError {
  client = @dialect.client else panic("only a client has commands")
  line: Text = @text(offset + client.mark.size, @script.size).cut('\n').0
  name: Text = line.cut(' ').0.cut('\t').0.cut('\r').0
  if @dialect.end_line == client.mark + name { fail @error(offset, :stray_end_line) }
  argument: Text = line.trim_prefix(name).trim_chars(ascii_set(" \t\u{b}\u{c}\r"))

  trailing = line.trim_prefix(name).cut_text(argument).1 else panic("it's there")
  alone = Model { script: argument, dialect: Dialect { ..@dialect, client: none } }
  takes_rows = client.row_commands.any(kind => {
    kind.name.lower_ascii() == name.lower_ascii()
      and if kind.phrase is some(phrase) {
        alone.starts_statement_with(phrase, trailing)
      } else {
        true
      }
  })

  command = ClientCommand { name, argument, line: @line(offset), offset }
  (command, offset + client.mark.size + line.size, takes_rows)
}

// Whether the text's first statement has the phrase outside parentheses, as far as it can be read.
// The phrase has to come before a space, a tab, the terminator or the end of the line, which is the
// text and its trailing spaces.
fn Model.starts_statement_with(self, phrase: Phrase, trailing: Str) -> Bool {
  var tokens = List<Token>(), at = 0
  while at < @script.size {
    token = @token_in_statement(at) catch _ { break }
    if token.role is not :blank { tokens.push(token) }
    at = token.end
  }

  first = tokens.first() else return false
  if first.role is :terminator { return false }
  code_end = (first.start + @statement(first.start).text.size) catch _ { at }
  line = "{@script}{trailing}\n"
  @outside_parentheses(tokens.filter(each => each.start < code_end)).any(token => {
    end = (@phrase_end(token, phrase) catch _ { none }) else return false
    " \t\r\n".bytes.has(line[end])
      or tokens.any(each => each.start == end and each.role is :terminator)
  })
}

fn Model.starts_code(self, at: Int) -> Bool {
  not @has_winning_terminator(at) and match @best_rule(at) {
    some(:line_comment(_)) => false
    some(:block_comment(comment)) => comment.form is :executable
    some(_) => true
    none => not is_space(@byte(at))
  }
}

fn Model.is_hint(self, token: Token) -> Bool {
  text = @text(token.start, token.end).lower_ascii()
  token.role is :blank
    and @best_rule(token.start) is not none
    and @dialect.hint_openers.any(open => text.starts_with(open.lower_ascii()))
}

// The statement, from the first hint among the blanks in front of it.
fn Model.with_hints(self, take statement: Modeled, blanks: [Token]) -> Modeled {
  hint = blanks.first_where(token => @is_hint(token)) else return statement
  front = @text(hint.start, statement.offset)
  Modeled {
    ..statement,
    text: front + statement.text,
    line: @line(hint.start),
    offset: hint.start,
    placeholders: statement.placeholders.map(each => Placeholder {
      ..each,
      start: front.size + each.start,
      end: front.size + each.end,
    }),
  }
}

pub fn split(script: Str, dialect: Dialect) -> List<Modeled> fails ScriptError {
  read_all(script, dialect, is_dump: false).map(each => {
    :statement(statement, none) = each else panic("only a dump has rows and commands")
    statement
  })
}

pub fn read_all(script: Str, dialect: Dialect, is_dump: Bool) -> List<Dumped> fails ScriptError {
  var model = Model { script, dialect }, found = List<Dumped>()
  var at = 0, passed = List<Token>()
  while at < script.size {
    if model.has_order_mark(at) {
      at += 3
      model.last_restart = at
      passed.clear()
      continue
    }

    between = Model { ..model, is_between: true }
    token = if between.starts_code(at) {
      model.token_ignoring_client(at)
    } else {
      between.token_ignoring_client(at)
    }

    if token.role is :blank {
      passed.push(token)
      at = token.end
      continue
    }

    blanks = replace(edit passed, [])
    if token.role is :terminator | :client_comment {
      at = token.end
    } else if model.is_client_command(token) {
      if not is_dump { fail model.error(at, :misplaced_command) }
      (command, end, takes_rows) = model.client_command(at)
      (rows, next) = if takes_rows { model.rows(at, end) } else { (none, end) }
      found.push(:command(command, rows))
      at = next
    } else if model.follow_terminator_command(token) is some(end) {
      at = end
    } else {
      statement = model.with_hints(model.statement(at), blanks)
      (end, takes_rows) = model.finish(token, statement.offset + statement.text.size)
      if takes_rows and not is_dump and not model.is_all_space(end, script.size) {
        fail model.error(statement.offset, :rows_follow)
      }

      (rows, next) = if takes_rows { model.rows(statement.offset, end) } else { (none, end) }
      found.push(:statement(statement, rows))
      at = next
    }
  }

  found
}

// Where a server finds the markers in the text. There, one such as $1 is no placeholder.
pub fn marker_starts(text: Str, dialect: Dialect) -> List<Int> fails ScriptError {
  model = Model { script: text, dialect }
  var at = 0, starts = List<Int>()
  while at < text.size {
    token = model.token_ignoring_client(at)
    match token.role {
      :placeholder(_) | :plain => if model.has_marker(at) { starts.push(at) }
      :terminator => for inside in at..token.end {
        if model.has_marker(inside) { starts.push(inside) }
      }
      // No marker is ever written in an executable comment, so its place doesn't matter.
      :sealed | :blank | :client_comment => starts.grow_by(token.marker_count, -1)
    }

    at = token.end
  }

  starts
}

// The text with two markers for each of these names and one for any other, and where those start.
pub fn with_pairs(statement: Modeled, marker: Marker, paired: [Text]) -> (Text, List<Int>) {
  source = statement.text.bytes
  var text = "", starts = List<Int>(), at = 0
  for placeholder in statement.placeholders {
    text.add(source[at..placeholder.start].utf8_lossy())
    previous = source.get(placeholder.start - 1) else ' '
    if is_letter(previous) or previous is '$' | ':' | '@' { text.add(" ") }
    count = if paired.has(placeholder.name) { 2 } else { 1 }
    for item in 0..count {
      if item > 0 { text.add(", ") }
      starts.push(text.size)
      text.add(if marker.is_numbered { "{marker.prefix}{starts.size}" } else { "{marker.prefix}" })
    }

    at = placeholder.end
  }

  (text + source[at..].utf8_lossy(), starts)
}
