// Lays a caller's own values out in the order that a rewritten statement takes them.

part of statements

pub type Argument<Value: Owned> = one(Value) | list(List<Value>)

// The first value is for the first marker in the text, and so on.
pub data Bound<Value: Owned> { text: Text, values: List<Value> }

// Rewrites the statement for these arguments. It may have no use for some of them, so one map can
// serve a whole script.
pub fn Statement.bind<Value: Owned + Copy>(
  self,
  arguments: Map<Text, Argument<Value>>,
) -> Bound<Value> fails RewriteError {
  claim never panics
  claim terminates

  var list_sizes = Map<Text, Size>()
  var values = List<Value>()
  for placeholder in @placeholders {
    argument = arguments.get(placeholder.name) else fail :missing_argument(placeholder.name)
    match argument {
      :one(value) => values.push(value)
      :list(items) => {
        list_sizes[placeholder.name] = items.size
        values.extend(items)
      }
    }
  }

  Bound { text: @rewrite(list_sizes).text, values }
}
