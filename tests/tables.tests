// Compares the package with a plain model, on generated tables and scripts. Both are made from a
// few scraps with nothing between them, so that rules overlap and openers tie.

import sim

import ../dialect {
  Block, BlockComment, Client, CommentForm, Continuation, Dialect, LineComment, Marker,
  PlaceholderPrefix, Quote, RowCommand, RowStatement, Rule, TagFrame, TaggedString,
  TerminatorCommand,
}
import ../splitter { ClientCommand, Placeholder, Rows, ScriptError, Statement, split, split_dump }
import ./model { Modeled }
import ./syntaxes { syntaxes }

const marks: List<Text> = `; ;; ' '' e' $ $$ /* */ /*! -- : @ ? § GO ( \`.words().map(each => each)
  + [" #", "\n", "\nGO", "\u{feff}#", "\n/", " \n;"]

const phrases: List<Text> =
  "BEGIN,END,END IF,IF,IF ?,BEGIN;,; END,; END ;,;,(,),$ 1".split(',').map(each => each)

const scraps: List<Text> = marks
  + [" ", " ", "\n", "\r", "\t", "\u{b}", "\u{c}"]
  + ["a", "_", "E'", "é", "1", "P1", ".", ")", "]", `"`, "`", " :a", "go"]
  + [" begin", " END", " if", "DELIMITER ", "SET TERM "]

fn any_bool() -> Bool { Sim.below(2) == 1 }

fn any_frame() -> TagFrame {
  TagFrame { before: sim.one_of(marks), after: sim.one_of(marks) }
}

fn any_continuation() -> Continuation? {
  if any_bool() { return none }
  Continuation { open: sim.one_of(marks), line_comment: sim.one_of(marks) }
}

fn any_rule() -> Rule {
  open = sim.one_of(marks)
  close = sim.one_of(marks)
  match Sim.below(5) {
    0 => :quote(Quote {
      open,
      close,
      has_doubling: any_bool(),
      has_backslashes: any_bool(),
      continuation: any_continuation(),
    })
    1 => :tagged_string(TaggedString { open: any_frame(), close: any_frame() })
    2 => :line_comment(LineComment {
      open,
      needs_space: any_bool(),
      ends_at_return: any_bool(),
      only_between_statements: any_bool(),
    })
    3 => :block_comment(BlockComment { open, close, form: sim.one_of(CommentForm.all) })
    else => :placeholder(PlaceholderPrefix { mark: open, is_reserved: any_bool() })
  }
}

fn any_block() -> Block {
  Block {
    open: List.filled_by(1 + Sim.below(2), _ => sim.one_of(phrases)),
    close: List.filled_by(1 + Sim.below(2), _ => sim.one_of(phrases)),
    lookalikes: List.filled_by(Sim.below(2), _ => sim.one_of(phrases)),
  }
}

fn any_client() -> Client? {
  if any_bool() { return none }
  Client {
    mark: sim.one_of(marks),
    is_reserved: any_bool(),
    row_commands: List.filled_by(Sim.below(3), _ => RowCommand {
      name: sim.one_of<Text>(["a", "A", "go", "."]),
      phrase: if Sim.below(4) == 0 { none } else { sim.one_of(phrases) },
    }),
  }
}

// Most start like one of the rules' comments.
fn any_hint_opener(rules: [Rule]) -> Text {
  opens: List<Text> = rules.filter_map(rule => match rule {
    :line_comment(comment) => comment.open
    :block_comment(comment) => comment.open
    else => none
  })

  sim.one_of(opens + [sim.one_of(marks)]) + sim.one_of<Text>(["", "", "a", "E'", " "])
}

fn any_dialect() -> Dialect {
  rules = List.filled_by(Sim.below(6), _ => any_rule())
  Dialect {
    hint_openers: List.filled_by(Sim.below(3), _ => any_hint_opener(rules)),
    rules,
    blocks: List.filled_by(Sim.below(4), _ => any_block()),
    terminator: if any_bool() { ";" } else { sim.one_of(marks) },
    terminator_commands: [
      TerminatorCommand { keyword: "DELIMITER", max_size: if any_bool() { 64 } else { 2 } },
      TerminatorCommand { keyword: "SET TERM", is_terminated: true },
    ],
    marker: sim.one_of(Marker.all),
    row_statements: List.filled_by(Sim.below(3), _ => RowStatement {
      keyword: sim.one_of(phrases),
      phrase: sim.one_of(phrases),
    }),
    end_line: if Sim.below(8) == 0 {
      none
    } else {
      sim.one_of(marks.filter(each => not each.has('\n')))
    },
    client: any_client(),
  }
}

// The marks and phrases that mean something in the dialect.
fn own_scraps(dialect: Dialect) -> List<Text> {
  var own: List<Text> = [dialect.terminator, "{dialect.marker.prefix}1", "\u{feff}"]

  // The terminator's last byte may be the first of an opener.
  for mark in marks {
    if mark.size > 1 and mark.bytes.is_ascii() and dialect.terminator.bytes.last() == mark[0] {
      own.push(dialect.terminator + mark.last_bytes(mark.size - 1))
    }
  }

  for rule in dialect.rules {
    match rule {
      :quote(quote) => {
        own += [quote.open, quote.close]
        if quote.continuation is some(more) {
          own.push("{quote.close}{if any_bool() { more.line_comment } else { " " }}\n{more.open}")
        }
      }
      :tagged_string(string) => for frame in [string.open, string.close] {
        own.push("{frame.before}{sim.one_of(["", "a", "A", "a1", "1"])}{frame.after}")
      }
      :line_comment(comment) => own += [comment.open, "\n"]
      :block_comment(comment) => own += [comment.open, comment.close]
      :placeholder(prefix) => own.push("{prefix.mark}a")
    }
  }

  for block in dialect.blocks {
    for phrase in block.open + block.close + block.lookalikes { own.push("{phrase} ") }
  }

  for kind in dialect.row_statements {
    own += ["{dialect.terminator} {kind.keyword} ", " {kind.phrase} "]
  }

  if not dialect.terminator_commands.is_empty() {
    own.push("DELIMITER {sim.one_of(marks)} {dialect.terminator}")
  }

  if dialect.client is some(client) { own.push(client.mark) }
  own + dialect.hint_openers + hints_of(dialect)
}

// Each hint's opener, with the closer of each comment that it could open.
fn hints_of(dialect: Dialect) -> List<Text> {
  dialect.hint_openers.flat_map(open => dialect.rules.filter_map(rule => match rule {
    :line_comment(comment) if open.starts_with(comment.open) => "{open}\n"
    :block_comment(comment) if open.starts_with(comment.open) => "{open}{comment.close}"
    else => none
  }))
}

fn any_script(dialect: Dialect) -> Text {
  own = own_scraps(dialect)
  body =
    List.filled_by(Sim.below(16), _ => sim.one_of(if any_bool() { own } else { scraps })).join("")
  if Sim.below(8) == 0 { "\u{feff}{body}" } else { body }
}

// A script of the dialect's statements and commands that take rows, among end lines and scraps.
fn any_dump(dialect: Dialect) -> Text {
  own = own_scraps(dialect)
  var lines = dialect.row_statements.map(kind => "{kind.keyword} {kind.phrase}{dialect.terminator}")
  if dialect.client is some(client) {
    lines.push("{client.mark}a")
    for kind in client.row_commands { lines.push("{client.mark}{kind.name} {kind.phrase else ""}") }
  }

  var script = ""
  for _ in 0..Sim.below(4) {
    while Sim.below(3) == 0 {
      script.add(sim.one_of(hints_of(dialect) + ["\n", "\u{feff}"]))
    }

    words = if lines.is_empty() { [] } else { sim.one_of(lines).split(' ').list() }
    for index, word in words {
      if index > 0 { script.add(" ") }
      script.add(word)
      if Sim.below(12) == 0 {
        script.add(sim.one_of(if any_bool() { own } else { scraps }))
      }

      while Sim.below(5) == 0 {
        script.add(" " + sim.one_of(if any_bool() { own } else { scraps }))
      }
    }

    for line in [any_script(dialect), dialect.end_line else ""] {
      if Sim.below(4) == 0 { continue }
      script.add(sim.one_of<Text>(["\n", "\n", "\n", "\r\n", "\r"]) + line)
    }

    script.add(sim.one_of<Text>(["\n", "\n", "\n", "\r\n", "\r", ""]))
  }

  script
}

data Summary {
  text: Text,
  line: Int,
  offset: Size,
  placeholders: List<Placeholder>,
  has_markers: Bool,
}

fn of_statement(statement: Statement) -> Summary {
  var has_markers = false
  _ = statement.rewrite() catch error { has_markers = error is :already_positional }
  Summary {
    text: statement.text,
    line: statement.line,
    offset: statement.offset,
    placeholders: statement.placeholders,
    has_markers,
  }
}

fn of_modeled(modeled: Modeled) -> Summary {
  Summary {
    text: modeled.text,
    line: modeled.line,
    offset: modeled.offset,
    placeholders: modeled.placeholders,
    has_markers: modeled.marker_count > 0,
  }
}

type Item = statement(Summary, Rows?) | command(ClientCommand, Rows?)

type Outcome = items(List<Item>) | refused(ScriptError)

fn by_package(script: Str, dialect: Dialect, is_dump: Bool) -> Outcome {
  if not is_dump {
    statements = split(script, dialect) catch error { return :refused(error) }
    return :items(statements.map(each => :statement(of_statement(each), none)))
  }

  found = split_dump(script, dialect) catch error { return :refused(error) }
  :items(found.map(each => match each {
    :statement(statement, rows) => :statement(of_statement(statement), rows)
    :command(command, rows) => :command(command, rows)
  }))
}

fn by_model(script: Str, dialect: Dialect, is_dump: Bool) -> Outcome {
  found = model.read_all(script, dialect, is_dump) catch error { return :refused(error) }
  :items(found.map(each => match each {
    :statement(modeled, rows) => :statement(of_modeled(modeled), rows)
    :command(command, rows) => :command(command, rows)
  }))
}

// Both ways to split agree with the model, and with each other if `split` accepts the script.
fn expect_agreement(script: Str, dialect: Dialect) {
  statements = by_package(script, dialect, is_dump: false)
  for is_dump in [false, true] {
    found = by_package(script, dialect, is_dump)
    expected = by_model(script, dialect, is_dump)
    if found != expected { Log.line("the script {script}, in {dialect}") }
    expect found == expected
    expect statements is :refused(_) or found == statements
  }
}

test "any table's scripts are split as the model splits them" (_run: Int) {
  dialect = any_dialect()
  for _ in 0..20 { expect_agreement(any_script(dialect), dialect) }
}

test "the databases' scripts are split as the model splits them" (_run: Int) {
  for syntax in syntaxes { expect_agreement(any_script(syntax.dialect), syntax.dialect) }
}

test "any table's dumps are split as the model splits them" (_run: Int) {
  dialect = any_dialect()
  for _ in 0..10 { expect_agreement(any_dump(dialect), dialect) }
}

test "the databases' dumps are split as the model splits them" (_run: Int) {
  for syntax in syntaxes { expect_agreement(any_dump(syntax.dialect), syntax.dialect) }
}

// Checks each statement with a list for just the name a, and then with one for every name. The
// dialect mustn't have terminator commands, since the model reads each text again by itself.
fn expect_rewriting_as_modeled(script: Str, dialect: Dialect) {
  statements = split(script, dialect) catch _ { return }
  for index, modeled in model.split(script, dialect) {
    expect_markers(statements[index], modeled, dialect, ["a"])
    expect_markers(statements[index], modeled, dialect, modeled.placeholders.map(each => each.name))
  }
}

// A statement is accepted just when the model finds its markers where they were written, and then
// has one binding for each. The `paired` names are lists of two.
fn expect_markers(statement: Statement, modeled: Modeled, dialect: Dialect, paired: [Text]) {
  sizes: Map<Text, Size> = Map.of(paired, name => (name, 2))
  (text, written) = model.with_pairs(modeled, dialect.marker, paired)
  if modeled.marker_count > 0 {
    expect statement.rewrite(sizes) fails :already_positional
  } else if modeled.placeholders.is_empty() or markers_found(text, dialect) == written {
    rewritten = statement.rewrite(sizes)
    if rewritten.bindings.size != written.size { Log.line("{statement.text}, in {dialect}") }
    expect (rewritten.text, rewritten.bindings.size) == (text, written.size)
  } else {
    expect statement.rewrite(sizes) fails :marker_in_comment
  }
}

// None is found in a text that leaves a string or a comment open.
fn markers_found(text: Str, dialect: Dialect) -> List<Int> {
  model.marker_starts(text, dialect) catch _ { [] }
}

test "any table's statements are rewritten as the model rewrites them" (_run: Int) {
  dialect = Dialect { ..any_dialect(), terminator_commands: [] }
  for _ in 0..20 {
    script = any_script(dialect)
    expect_rewriting_as_modeled(script, dialect)

    // A statement that's sent unchanged has no bindings, so it can't have a marker either.
    for modeled in model.split(script, dialect) catch _ { [] } {
      if modeled.marker_count > 0 or not modeled.placeholders.is_empty() { continue }
      expect markers_found(modeled.text, dialect).is_empty()
    }
  }
}

test "rewriting agrees with the model even if a marker could spell the terminator" (_run: Int) {
  base = if any_bool() { any_dialect() } else { sim.one_of(syntaxes).dialect }
  around_marker = "{sim.one_of(scraps)}{base.marker.prefix}{sim.one_of(["", "1", ", ?"])}"
  terminator = if any_bool() { base.terminator } else { around_marker }
  dialect = Dialect { ..base, terminator, terminator_commands: [] }
  for _ in 0..20 { expect_rewriting_as_modeled(any_script(dialect), dialect) }
}

test "the databases' tables hide no marker, even if a rewritten text is split again" (_run: Int) {
  for syntax in syntaxes {
    dialect = Dialect { ..syntax.dialect, terminator_commands: [] }
    statements = split(any_script(dialect), dialect) catch _ { continue }
    for statement in statements {
      rewritten = statement.rewrite(Map.of_pairs([("a", 2)])) catch error {
        // The made-up dialect has one way to hide a marker. REM%%a would become `REM @p1`, and the
        // space makes that a comment.
        is_after_remark = statement.text.contains("REM%%")
        expect error is :already_positional or (error is :marker_in_comment and is_after_remark)
        continue
      }

      marker_count = model.split(rewritten.text, dialect).sum(each => each.marker_count)
      if marker_count != rewritten.bindings.size { Log.line("the statement {statement.text}") }
      expect marker_count == rewritten.bindings.size
    }
  }
}

test "a statement with no placeholders is accepted, even if its end would read otherwise alone" {
  // In the script the terminator follows "\nGO", which so opens no comment.
  dialect = Dialect {
    rules: [
      :line_comment(LineComment { open: "\nGO", needs_space: true }),
      :block_comment(BlockComment { open: ";;", close: "GO", form: :executable }),
    ],
  }

  expect split(";;\nGO;", dialect).map(each => each.rewrite().text) == [";;\nGO"]
  expect model.marker_starts(";;\nGO", dialect) fails ScriptError { problem: :unclosed_comment, .. }
  expect_rewriting_as_modeled(";;\nGO;", dialect)
}

test "a name is no marker, even if its end would read as a terminator that has one" {
  // In the script, more of a word follows the first two, so only the third is the terminator.
  dialect = Dialect { rules: [], terminator: "é$1", marker: :dollar_number }
  expect split("é$1é$1é$1", dialect).map(each => each.rewrite().text) == ["é$1é$1"]
  expect markers_found("é$1é$1", dialect) == [6]
  expect_rewriting_as_modeled("é$1é$1é$1", dialect)
}
