// Writes scripts from generated parts, so that the right answers are known without reading them.

import ../dialect { Dialect }
import ../splitter { Argument, Binding, Problem, ScriptError, split }
import ./helpers { Seen, pieces, texts }
import ./syntaxes { Syntax, syntaxes }

// What a string or a comment might hold to mislead a reader.
table Noise     | text: Str {
  semicolon     | ";"
  slashes       | "//"
  single_quote  | "'"
  double_quote  | `"`
  backslash     | `\`
  dollars       | "$$"
  dashes        | "-- "
  comment_open  | "/*"
  comment_close | "*/"
  parenthesis   | "("
  end           | " END "
  lookalike     | " :id"
  marker        | " $1"
  command       | "\nDELIMITER //\n"
  letter        | "é"
  backtick      | "`"
  bracket       | "]"
  guillemet     | "»"
  hash          | "#"
  question_mark | "?"
  other_marker  | " @p1"
  other_prefix  | " &id"
  go            | "\nGO\n"
  line_return   | "\r"
  near_end_line | "\n\\. "
  client_line   | "\n\\q\n.q\n"
}

type Noises = List<Noise> where it.size <= 6

// Picks one of a syntax's ways to write something.
type Choice = Int where 0 <= it < 16

// What follows a part: a space, as little as it needs, or a byte order mark where one may come.
type Spacing = spaced | tight | new_file

type Spelling = bare | quoted

// Whether a DELIMITER line has the old terminator after the new one.
type Ending = plain | terminated

type Part =
  | word(Choice)
  | string(Choice, Noises)
  | comment(Choice, Noises, Spacing)
  | client_comment(Choice, Noises, Spacing)
  | hint(Choice, Noises, Spacing)
  | executable_comment(Choice, Choice, Noises)
  | scalar(Choice)
  | list(Choice)
  | marker
  | executable_marker(Choice)
  | terminator(Spacing)
  | open_block(Choice)
  | close_block
  | change_terminator(Choice, Spelling, Ending, Spacing)
  | byte_order_mark

// What may come after the first word of a statement that's like COPY.
type Clause =
  | source(Choice, Noises)
  | near_miss(Choice)
  | quoted_source(Choice)
  | commented_source(Choice)
  | open_parenthesis
  | close_parenthesis

// What a dump has after some ordinary statements.
type Extra = command(Noises) | copy_statement(Noises) | copy_command(Noises)

type FewParts = List<Part> where it.size <= 8

type Section { parts: FewParts, extra: Extra, has_returns: Bool }

const near_misses: List<Text> = [
  "t", "TO stdin", "FROM stdin2", "xFROM stdin", "FROM 'stdin'", "FROM (stdin)", "t.from stdin",
]

const terminators: List<Text> = [";", "//", "§", "^^", "@@", "| |", "!;"]

data Expected {
  text: Text,
  line: Int,
  offset: Size,
  rewritten: Text,
  bindings: List<Binding>,
  has_markers: Bool = false,
}

data OpenBlock { offset: Size, closer: Text }

type Writer {
  syntax: Syntax,
  terminator: Text,
  script: Text = "",
  open: List<OpenBlock> = [],
  finished: List<Expected> = [],
  current: Expected? = none,
  // The spaces and comments since the last code.
  blanks: Text = "",
  // Where the first hint is, if a statement has begun with one and has no code yet.
  hint: Size? = none,
}

fn joined(noises: [Noise]) -> Text { noises.map(noise => noise.text).join("") }

fn pick<T: Owned + Copy>(choice: Choice, ways: [T]) -> T { ways[choice % ways.size] }

fn Writer.write(edit self, part: Part) {
  var after: Spacing = :spaced
  match part {
    :word(choice) => @code(pick(choice, @syntax.words))
    :string(choice, noises) => {
      @part_strings()
      @code(pick(choice, @syntax.strings).around(joined(noises)))
    }
    :comment(choice, noises, spacing) => {
      @blank(pick(choice, @syntax.comments).around(joined(noises)))
      after = spacing
    }
    :client_comment(choice, noises, spacing) => if not @syntax.client_comments.is_empty() {
      comment = pick(choice, @syntax.client_comments)
      if @current is none {
        @hint = none
        @blank(comment.around(joined(noises)))
        after = spacing
      } else {
        @code(comment.open)
      }
    }
    :hint(choice, noises, spacing) => if not @syntax.hints.is_empty() {
      if @current is none and @hint is none { @hint = @script.size }
      @blank(pick(choice, @syntax.hints).around(joined(noises)))
      after = spacing
    }
    :executable_comment(outer, inner, noises) => {
      enclosure = pick(inner, @syntax.strings + @syntax.comments)
      openers = @syntax.client_comments.map(each => each.open).join(" ")
      @executable(outer, "{enclosure.around(joined(noises))} {@syntax.prefixes[0]}id {openers}")
    }
    :scalar(choice) => @placeholder(choice, "id", [Binding { name: "id" }])
    :list(choice) => @placeholder(choice, "ids", [
      Binding { name: "ids", item: 0 },
      Binding { name: "ids", item: 1 },
    ])
    :marker => {
      @code(@marker(1))
      @note_marker()
    }
    :executable_marker(choice) => if not @syntax.executable_comments.is_empty() {
      @executable(choice, @marker(1))
      @note_marker()
    }
    :terminator(spacing) => {
      if @open.is_empty() { @end_statement() } else { @code(@terminator) }
      after = if spacing is :tight and @terminator_is_word() { :spaced } else { spacing }
    }
    :open_block(choice) => if not @syntax.blocks.is_empty() {
      (opener, closer) = pick(choice, @syntax.blocks)
      @open.push(OpenBlock { offset: @script.size, closer })
      @code(opener)
    }
    :close_block => if @open.pop() is some(block) { @code(block.closer) }
    :change_terminator(choice, spelling, ending, spacing) => {
      // The command writes its own spacing.
      @change_terminator(pick(choice, terminators), spelling, ending, spacing)
      after = :tight
    }
    :byte_order_mark => after = :new_file
  }

  @space(after)
}

fn Writer.space(edit self, spacing: Spacing) {
  match spacing {
    :tight => {}
    // Inside a statement, a byte order mark would be code.
    :new_file if @current is none => {
      @blank("\u{feff}")
      @hint = none
    }
    :new_file | :spaced => @blank(" ")
  }
}

// Such a terminator would join a word that came straight before or after it.
fn Writer.terminator_is_word(self) -> Bool { @terminator == "GO" }

fn Writer.blank(edit self, text: Str) {
  @script.add(text)
  @blanks.add(text)
}

fn Writer.code(edit self, text: Str) { @rewritable_code(text, text, []) }

// Keeps a new string from being more of the one before it.
fn Writer.part_strings(edit self) {
  follows_string = @current?.text.ends_with("'") else false
  if @syntax.joins_strings and follows_string and (@blanks.has('\n') or @blanks.has('\r')) {
    @code(",")
  }
}

fn Writer.executable(edit self, choice: Choice, inside: Str) {
  if @syntax.executable_comments.is_empty() { return }
  @code(pick(choice, @syntax.executable_comments).around(inside))
}

fn Writer.marker(self, number: Int) -> Text {
  if @syntax.is_numbered { "{@syntax.marker}{number}" } else { @syntax.marker }
}

fn Writer.note_marker(edit self) {
  if edit @current is some(statement) { statement.has_markers = true }
}

fn Writer.placeholder(edit self, choice: Choice, name: Str, bindings: [Binding]) {
  prefix = pick(choice, @syntax.prefixes)

  // At a statement's start, SQLite's #id would be a comment.
  if @current is none and @syntax.client_comments.any(each => each.open == prefix) { @code(",") }
  first = (@current?.bindings.size else 0) + 1
  markers = List.filled_by(bindings.size, i => @marker(first + i)).join(", ")
  would_join = @current is not none and (@script.ends_with("§") or @script.ends_with("@"))
  space = if would_join { " " } else { "" }
  @rewritable_code(prefix + name, space + markers, bindings)
}

fn Writer.rewritable_code(edit self, text: Str, rewritten: Str, bindings: [Binding]) {
  if edit @current is some(statement) {
    statement.text.add(@blanks + text)
    statement.rewritten.add(@blanks + rewritten)
    statement.bindings.extend(bindings)
  } else {
    offset = @hint.take() else @script.size
    front = @script.bytes[offset..].utf8_lossy()
    line = @script.count("\n") - front.count("\n") + 1
    @current = Expected { text: front + text, line, offset, rewritten: front + rewritten, bindings }
  }

  @script.add(text)
  @blanks = ""
}

fn Writer.end_statement(edit self) {
  @script.add(@terminator)
  @hint = none
  if @current.take() is some(statement) { @finished.push(statement) }
}

// Writes nothing if the syntax has no such command, or a statement is under way.
fn Writer.change_terminator(
  edit self,
  new: Str,
  spelling: Spelling,
  ending: Ending,
  spacing: Spacing,
) {
  form = @syntax.terminator_command else return
  if @current is not none { return }
  @hint = none

  // A bare argument would end at a space, or at the old terminator inside it.
  is_quoted = spelling is :quoted or new.has(' ') or new.bytes[1..].contains(@terminator)
  argument = if is_quoted { "'{new}'" } else { "{new}" }
  (command, least_after) = match form {
    :delimiter => @delimiter_command(argument, is_quoted, ending, spacing)
    :set_term => @set_term_command(argument, spacing)
  }

  @blank(command)
  match spacing {
    :spaced => @blank("\n")
    :tight => @blank(least_after)
    :new_file => @space(:new_file)
  }

  @terminator = new
}

// This and the next return the command, and what parts it from the next code if it's tight.
fn Writer.delimiter_command(
  self,
  argument: Str,
  is_quoted: Bool,
  ending: Ending,
  spacing: Spacing,
) -> (Text, Text) {
  // A bare argument runs to the next space, so only a quoted one can have something attached.
  can_attach = is_quoted and spacing is :tight
  match ending {
    :plain => ("DELIMITER {argument}", if can_attach { "/**/" } else { "\n" })
    // The old terminator is only part of the command if it has a space after it.
    :terminated => ("DELIMITER {argument}{if can_attach { "" } else { " " }}{@terminator}", " ")
  }
}

fn Writer.set_term_command(self, argument: Str, spacing: Spacing) -> (Text, Text) {
  // With no space, `;;` would be one new terminator, and `§GO` one word.
  would_join = argument == @terminator or (argument == "§" and @terminator_is_word())
  space = if spacing is :spaced or would_join { " " } else { "" }
  ("SET TERM {argument}{space}{@terminator}", if @terminator_is_word() { "\n" } else { "" })
}

// Returns whether the clauses have FROM STDIN or FROM STDOUT outside parentheses.
fn Writer.clauses(edit self, clauses: [Clause]) -> Bool {
  var depth = 0, has_source = false
  for clause in clauses {
    @blank(" ")
    match clause {
      :source(choice, noises) => {
        @code(pick<Text>(choice, ["FROM", "from", "From"]))
        @blank(" ")
        @write(:comment(choice, noises, :tight))
        @code(pick<Text>(choice, ["STDIN", "stdin", "STDOUT", "stdout"]))
        if depth == 0 { has_source = true }
      }
      :near_miss(choice) => @code(pick(choice, near_misses))
      :quoted_source(choice) => {
        @part_strings()
        @code(pick(choice, @syntax.strings).around(" ( FROM stdin "))
      }
      :commented_source(choice) => @blank(pick(choice, @syntax.comments).around(" ( FROM stdin "))
      :open_parenthesis => {
        @code("(")
        depth += 1
      }
      :close_parenthesis => {
        @code(")")
        if depth > 0 { depth -= 1 }
      }
    }
  }

  @code(")".repeat(depth) + " x")
  has_source
}

// Ends any statement that's under way.
fn Writer.part_statements(edit self) {
  @finish()
  @blank(" ")
  @write(:terminator(:spaced))
}

// Writes the section, and returns its pieces.
fn Writer.section(edit self, section: Section) -> List<Seen> {
  for part in section.parts { @write(part) }
  @part_statements()
  var seen: List<Seen> =
    replace(edit @finished, []).map(each => :statement(each.text, each.line, none))
  line = @script.count("\n") + 1
  line_break = if section.has_returns { "\r\n" } else { "\n" }
  match section.extra {
    :command(noises) => if @syntax.client_mark is some(mark) {
      argument = joined(noises).replace("\n", " ")
      @script.add("{mark}Echo {argument}{line_break}")
      seen.push(:command("Echo", argument.trim(), line, none))
    }
    :copy_statement(noises) => if @syntax.has_copy {
      rows = joined(noises) + line_break
      @script.add("COPY t FROM stdin{@terminator}{line_break}{rows}\\.{line_break}")
      seen.push(:statement("COPY t FROM stdin", line, (rows, line + 1)))
    }
    :copy_command(noises) => if @syntax.has_copy {
      rows = joined(noises) + line_break
      @script.add("\\copy t from stdin{line_break}{rows}\\.{line_break}")
      seen.push(:command("copy", "t from stdin", line, (rows, line + 1)))
    }
  }

  seen
}

// The last statement is left without a terminator.
fn Writer.finish(edit self) {
  while not @open.is_empty() { @write(:close_block) }
  if @current.take() is some(last) { @finished.push(last) }
}

fn Writer.error_at(self, offset: Size, problem: Problem) -> ScriptError {
  ScriptError { problem, line: 1 + @script.bytes[..offset].count(byte => byte == '\n'), offset }
}

// Writes the parts once in each syntax.
fn written(parts: [Part]) -> Writer {
  syntax = syntaxes[each(0..syntaxes.size)]
  var writer = Writer { syntax, terminator: syntax.first_terminator }
  for part in parts { writer.write(part) }
  writer
}

test "a script is read back as it was written" (parts: List<Part>) {
  var writer = written(parts)
  writer.finish()

  found = split(writer.script, writer.syntax.dialect)
  expect found.map(each => (each.text, each.line, each.offset))
    == writer.finished.map(each => (each.text, each.line, each.offset))

  list_sizes: Map<Text, Size> = Map.of_pairs([("ids", 2)])
  for index, expected in writer.finished {
    if expected.has_markers {
      expect found[index].rewrite(list_sizes) fails :already_positional
    } else {
      rewritten = found[index].rewrite(list_sizes)
      expect (rewritten.text, rewritten.bindings) == (expected.rewritten, expected.bindings)
    }
  }
}

test "a dump is read back as it was written" (sections: List<Section>) {
  var writer = written([])
  var expected = List<Seen>()
  for section in sections { expected.append(writer.section(section)) }
  expect pieces(writer.script, writer.syntax.dialect) == expected
}

test "a dump that's cut short in its rows is refused" (parts: List<Part>, noises: Noises) {
  var writer = written(parts)
  if not writer.syntax.has_copy { return }
  writer.part_statements()
  owner = each("COPY t FROM stdin{writer.terminator}", `\copy t from stdin`)
  rows = "1{joined(noises).replace(`\.`, `\N`)}\n\\"
  for size in 1..=rows.size {
    expect pieces(
      "{writer.script}{owner}\n{rows.first_bytes(size)}",
      writer.syntax.dialect,
    ) fails error and error == writer.error_at(writer.script.size, :unended_rows)
  }
}

test "a backslash in a statement is refused, whatever is around it" (
  parts: List<Part>,
  noises: Noises,
) {
  var writer = written(parts)
  if writer.syntax.client_mark != `\` { return }
  writer.code("x")
  script = "{writer.script}\\{joined(noises)}"
  expected = writer.error_at(writer.script.size, :misplaced_command)
  expect split(script, writer.syntax.dialect) fails error and error == expected
  expect pieces(script, writer.syntax.dialect) fails error and error == expected
}

test "an unclosed quote is an error, whatever comes before it" (
  parts: List<Part>,
  choice: Choice,
  noises: Noises,
) {
  var writer = written(parts)
  writer.part_strings()
  unclosed = pick(choice, writer.syntax.strings).unclosed(joined(noises))
  expect split(writer.script + unclosed, writer.syntax.dialect) fails error
    and error == writer.error_at(writer.script.size, :unclosed_quote)
}

test "whatever follows a statement that takes rows is refused, unless it's only spaces" (
  parts: List<Part>,
  choice: Choice,
  clauses: List<Clause>,
  rows: Noises,
  is_hinted: Bool,
) {
  var writer = written(parts)
  writer.part_statements()
  offset = writer.script.size
  if is_hinted and not writer.syntax.hints.is_empty() { writer.write(:hint(choice, rows, :spaced)) }
  keyword = pick<Text>(choice, ["COPY", "copy", "Copy", "COPYING", "x COPY"])
  writer.code(keyword)
  has_source = writer.clauses(clauses)
  writer.blank(" ")
  writer.write(:terminator(:spaced))
  if writer.syntax.has_copy and keyword.upper_ascii() == "COPY" and has_source {
    expect split("{writer.script}\n{joined(rows)}\n\\.\n", writer.syntax.dialect) fails error
      and error == writer.error_at(offset, :rows_follow)
    if not joined(rows).is_blank() {
      expect split(writer.script + joined(rows), writer.syntax.dialect) fails error
        and error == writer.error_at(offset, :rows_follow)
    }
  } else {
    writer.code("x")
    writer.finish()
  }

  expect split(writer.script, writer.syntax.dialect).map(each => each.text)
    == writer.finished.map(each => each.text)
}

test "a string, a comment or a terminator that starts with a symbol needs no space before it" (
  choice: Choice,
  code_choice: Choice,
  noises: Noises,
) {
  syntax = syntaxes[each(0..syntaxes.size)]
  dialect = Dialect { ..syntax.dialect, terminator: each(";", "§") }
  enclosed = (syntax.strings + syntax.comments).map(each => each.around(joined(noises)))
  executable = syntax.executable_comments.map(each => each.around(enclosed[0]))
  part = pick(choice, enclosed + executable)
  if part[0].is_letter() or part[0] == '$' { return }
  prefix = pick(choice, syntax.prefixes)
  code = pick(code_choice, ["x", "x 1", "x é", "x {prefix}id", "x {prefix}"])
  statement = "{code}{part} {code}"
  expect split("{statement}{dialect.terminator}y", dialect).map(each => each.text)
    == [statement, "y"]
}

test "a terminator that's spaces and the start of an opener never cuts what that opens" (
  choice: Choice,
  size_choice: Choice,
  spaces: List<Choice>,
  noises: Noises,
) {
  syntax = syntaxes[each(0..syntaxes.size)]
  opener = each("/*", "--", "E'", "$t$", "'''", "(*", "<%")
  ways = syntax.strings + syntax.comments + syntax.hints + syntax.executable_comments
  opened = ways.filter(each => each.open.starts_with(opener))
  if opened.is_empty() { return }
  way = pick(choice, opened)

  // An executable comment holds code, so its noise goes in a string.
  is_code = syntax.executable_comments.has(way)
  part = way.around(if is_code { syntax.strings[0].around(joined(noises)) } else { joined(noises) })
  lead = spaces.map(each => pick<Text>(each, ["\n", " ", "\r\n", "\t"])).join("")
  terminator = lead + opener.first_bytes(1 + size_choice % (opener.size - 1))
  statement = "x {lead}{part} y"
  expect texts("{statement} {terminator} z", Dialect { ..syntax.dialect, terminator })
    == [statement, "z"]
}

test "a longer name is never taken for a terminator or a marker that it has in it" (
  start: List<Choice>,
  end: List<Choice>,
) {
  letters: List<Text> = ["a", "Z", "_", "1", "é", "$"]
  before = start.map(choice => pick(choice, letters)).join("")
  after = end.map(choice => pick(choice, letters)).join("")
  dialect = Dialect { rules: [], terminator: "GO", marker: :at_p_number }
  if before.starts_with("$") or (before + after).is_empty() { return }
  expect split("x {before}GO{after} y", dialect).map(each => each.text) == ["x {before}GO{after} y"]

  variable = "@p1{after}"
  [statement] = split(variable, dialect) else panic("expected one statement")
  if after.bytes.all(byte => byte.is_digit()) {
    expect statement.rewrite() fails :already_positional
  } else {
    expect statement.rewrite().text == variable
  }
}

test "a good statement is accepted, whatever its names and the sizes of its lists" (
  names: List<(List<Choice>, Choice)>,
) {
  syntax = syntaxes[each(0..syntaxes.size)]
  letters: List<Text> = ["a", "Z", "_", "1", "é", "$", "billing_address"]
  var arguments = Map<Text, Argument<Int>>(), uses_of_names = List<Text>(), count = 0
  for index, (spelling, size) in names {
    name = "n{index}_" + spelling.map(choice => pick(choice, letters)).join("")
    arguments[name] = if size == 0 { :one(0) } else { :list(List.filled(size, 0)) }
    uses_of_names.push(pick(size, syntax.prefixes) + name)
    count += max(size, 1)
  }

  [statement] =
    split("f({uses_of_names.join(",")})", syntax.dialect) else panic("expected one statement")
  expect statement.rewrite().bindings.size == names.size
  expect statement.bind(arguments).values.size == count
}

test "a block that's left open is an error at the innermost opener" (parts: List<Part>) {
  writer = written(parts)
  innermost = writer.open.last() else return
  expect split(writer.script, writer.syntax.dialect) fails error
    and error == writer.error_at(innermost.offset, :unclosed_block)
}

test "noise is either refused or split into statements that split no further" (
  noises: List<Noise>,
) {
  // A statement that's read by itself wouldn't have the terminator that a command had set.
  dialect = Dialect { ..syntaxes[each(0..syntaxes.size)].dialect, terminator_commands: [] }
  statements = split(joined(noises), dialect) catch _ { return }
  for statement in statements {
    expect split(statement.text, dialect).map(each => each.text) == [statement.text]
  }
}

test "bind gives each marker the value that its binding names" (parts: List<Part>) {
  var writer = written(parts)
  writer.finish()
  arguments: Map<Text, Argument<Text>> =
    Map.of_pairs([("id", :one("id")), ("ids", :list(["ids0", "ids1"]))])
  found = split(writer.script, writer.syntax.dialect)
  expect found.size == writer.finished.size
  for index, expected in writer.finished {
    if expected.has_markers {
      expect found[index].bind(arguments) fails :already_positional
    } else {
      bound = found[index].bind(arguments)
      expect bound.text == expected.rewritten
      expect bound.values == expected.bindings.map(each => if each.item is some(item) {
        "{each.name}{item}"
      } else {
        each.name
      })
    }
  }
}
