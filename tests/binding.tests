import ../dialect { mysql }
import ../splitter { Argument, RewriteError }
import ./helpers { only_statement }

fn arguments() -> Map<Text, Argument<Int>> {
  Map.of_pairs([("a", :one(7)), ("ids", :list([1, 2, 3])), ("empty", :list([]))])
}

test "the values come in the order of the markers" {
  bound = only_statement("f(:ids, :a, ':b', :ids)", mysql).bind(arguments())
  expect bound.text == "f(?, ?, ?, ?, ':b', ?, ?, ?)"
  expect bound.values == [1, 2, 3, 7, 1, 2, 3]
}

test "a missing argument or an empty list is refused" {
  expect only_statement(":a, :A", mysql).bind(arguments()) fails :missing_argument("A")
  expect only_statement(":a, :empty", mysql).bind(arguments()) fails :empty_list("empty")
}

fn message(error: RewriteError) -> Text { "{error}" }

test message {
  :missing_argument("id") => "the placeholder id has no argument"
  :empty_list("ids")      => "the list for the placeholder ids is empty"
  :marker_in_comment      => "a placeholder's marker would be read as part of a comment, a string or a name"
  :already_positional     => "the statement already has positional markers"
}
