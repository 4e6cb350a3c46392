// Writes scripts from generated parts, so that the right answers are known without reading them.

import ../dialect { Dialect, mysql, postgres }
import ../splitter { Argument, Binding, ScriptError, split }

// What a string or a comment might hold to mislead a reader.
table Noise     | text: Str {
  semicolon     | ";"
  slashes       | "//"
  single_quote  | "'"
  double_quote  | `"`
  backslash     | `\`
  dollars       | "$$"
  dashes        | "-- "
  comment_open  | "/*"
  comment_close | "*/"
  parenthesis   | "("
  end           | " END "
  lookalike     | " :id"
  marker        | " $1"
  command       | "\nDELIMITER //\n"
  letter        | "é"
}

type Noises = List<Noise> where it.size <= 6

type Part =
  | word
  | string(Noises)
  | escaped_string(Noises)
  | tagged_string(Noises)
  | line_comment(Noises)
  | nested_comment(Noises)
  | scalar
  | list
  | terminator
  | open_parenthesis
  | open_body
  | close_block
  | change_terminator

const with_commands: Dialect = Dialect {
  ..postgres,
  terminator_commands: mysql.terminator_commands,
}

data Expected { text: Text, line: Int, rewritten: Text, bindings: List<Binding> }

type Writer {
  script: Text = "",
  terminator: Text = ";",
  closers: List<Text> = [],
  finished: List<Expected> = [],
  current: Expected? = none,
  // The spaces and comments since the last piece of code.
  gap: Text = "",
}

fn joined(noises: [Noise]) -> Text { noises.map(noise => noise.text).join("") }

fn Writer.write(edit self, part: Part) {
  match part {
    :word => @code("a$b")
    :string(noises) => @code("'{joined(noises).replace("'", "''")}'")
    :escaped_string(noises) => @code("E'{joined(noises).replace(`\`, `\\`).replace("'", `\'`)}'")
    :tagged_string(noises) => @code("$t${joined(noises)}$t$")
    :line_comment(noises) => @blank("--{joined(noises).replace("\n", " ")}\n")
    :nested_comment(noises) => {
      inside = joined(noises).replace("*", " * ")
      @blank("/* {inside} /* {inside} */ {inside} */")
    }
    :scalar => @placeholder(":id", [Binding { name: "id" }])
    :list =>
      @placeholder(":ids", [Binding { name: "ids", item: 0 }, Binding { name: "ids", item: 1 }])
    :terminator => if @closers.is_empty() { @end_statement() } else { @code(@terminator) }
    :open_parenthesis => @open_block("(", ")")
    :open_body => @open_block("begin /**/ Atomic", ";\nEND")
    :close_block => if @closers.pop() is some(closer) { @code(closer) }
    :change_terminator => if @current is none {
      @terminator = if @terminator == ";" { "//" } else { ";" }
      @blank("DELIMITER {@terminator}\n")
    }
  }

  @blank(" ")
}

fn Writer.blank(edit self, text: Str) {
  @script.add(text)
  @gap.add(text)
}

fn Writer.code(edit self, text: Str) { @rewritable_code(text, text, []) }

fn Writer.placeholder(edit self, text: Str, bindings: [Binding]) {
  first = (@current?.bindings.size else 0) + 1
  @rewritable_code(text, List.filled_by(bindings.size, i => "${first + i}").join(", "), bindings)
}

fn Writer.rewritable_code(edit self, text: Str, rewritten: Str, bindings: [Binding]) {
  if edit @current is some(statement) {
    statement.text.add(@gap + text)
    statement.rewritten.add(@gap + rewritten)
    statement.bindings.extend(bindings)
  } else {
    @current = Expected { text, line: @script.count("\n") + 1, rewritten, bindings }
  }

  @script.add(text)
  @gap = ""
}

fn Writer.open_block(edit self, opener: Str, closer: Str) {
  @code(opener)
  @closers.push(closer)
}

fn Writer.end_statement(edit self) {
  @script.add(@terminator)
  if @current.take() is some(statement) { @finished.push(statement) }
}

// The last statement is left without a terminator.
fn Writer.finish(edit self) {
  while not @closers.is_empty() { @write(:close_block) }
  if @current.take() is some(last) { @finished.push(last) }
}

fn written(parts: [Part]) -> Writer {
  var writer = Writer {}
  for part in parts { writer.write(part) }
  writer
}

test "a script is read back as it was written" (parts: List<Part>) {
  var writer = written(parts)
  writer.finish()

  found = split(writer.script, with_commands).map(statement => {
    rewritten = statement.rewrite(Map.of_pairs([("ids", 2)]))
    Expected {
      text: statement.text,
      line: statement.line,
      rewritten: rewritten.text,
      bindings: rewritten.bindings,
    }
  })

  expect found == writer.finished
}

test "an unclosed quote is an error, whatever comes before it" (parts: List<Part>, noises: Noises) {
  before = written(parts).script
  inside = joined(noises).replace("'", "''")
  expect split("{before}{each("'", "$t$")}{inside}", with_commands) fails error
    and error
      == ScriptError { problem: :unclosed_quote, line: before.count("\n") + 1, offset: before.size }
}

test "noise is either refused or split into statements that split no further" (
  noises: List<Noise>,
) {
  statements = split(joined(noises), postgres) catch _ { return }
  for statement in statements {
    expect split(statement.text, postgres).map(each => each.text) == [statement.text]
  }
}

test "bind gives each marker the value that its binding names" (parts: List<Part>) {
  var writer = written(parts)
  writer.finish()
  arguments: Map<Text, Argument<Text>> =
    Map.of_pairs([("id", :one("id")), ("ids", :list(["ids0", "ids1"]))])
  found = split(writer.script, with_commands).map(statement => statement.bind(arguments))
  expect found.map(bound => (bound.text, bound.values)) == writer.finished.map(expected => {
    (
      expected.rewritten,
      expected.bindings.map(each => if each.item is some(item) {
        "{each.name}{item}"
      } else {
        each.name
      }),
    )
  })
}
