// Lays a caller's own values out in the order that a rewritten statement takes them.

part of statements

pub type Argument<Value: Owned> = one(Value) | list(List<Value>)

// The first value is for the first marker in the text, and so on.
pub data Bound<Value: Owned> { text: Text, values: List<Value> }

// Rewrites the statement for these arguments. It may have no use for some of them, so one map can
// serve a whole script.
pub fn Statement.bind<Value: Owned + Copy>(
  self,
  arguments: Map<Text, Argument<Value>>,
) -> Bound<Value> fails RewriteError {
  claim never panics
  claim terminates
  claim if @placeholders.any(each => not arguments.has(each.name)) { fails }

  // Otherwise it does what `rewrite` does for these lists, and each value is the one its binding
  // names.
  claim if @placeholders.all(each => arguments.has(each.name)) {
    any sizes: Map<Text, Size> {
      (every each in @placeholders { sizes.get(each.name) == list_size(arguments, each.name) })
        and if @rewrite(sizes) returns rewritten {
          succeeds
            and result.text == rewritten.text
            and are_values_for(rewritten.bindings, arguments, result.values)
        } else {
          fails
        }
    }
  }

  var list_sizes = Map<Text, Size>()
  var values = List<Value>()
  for index, placeholder in @placeholders {
    invariant every name, size in list_sizes { list_size(arguments, name) == size }
    invariant every each in @placeholders[..index] {
      arguments.has(each.name) and list_sizes.get(each.name) == list_size(arguments, each.name)
    }

    invariant are_values_for(bindings_with(@placeholders[..index], arguments), arguments, values)

    argument = arguments.get(placeholder.name) else fail :missing_argument(placeholder.name)
    match argument {
      :one(value) => values.push(value)
      :list(items) => {
        list_sizes[placeholder.name] = items.size
        values.extend(items)
      }
    }
  }

  proof same_bindings(@placeholders, arguments, list_sizes)
  Bound { text: @rewrite(list_sizes).text, values }
}

spec fn list_size<Value: Owned>(arguments: Map<Text, Argument<Value>>, name: Str) -> Size? {
  if arguments.get(name) is some(:list(items)) { items.size } else { none }
}

// Whether there's one value for each binding, and it's the argument or the item that that names.
spec fn are_values_for<Value: Owned>(
  bindings: [Binding],
  arguments: Map<Text, Argument<Value>>,
  values: [Value],
) -> Bool {
  values.size == bindings.size and every i, binding in bindings {
    match arguments.get(binding.name) {
      some(:one(value)) => binding.item is none and identical(values[i], value)
      some(:list(items)) =>
        binding.item is some(item) and item < items.size and identical(values[i], items[item])
      none => false
    }
  }
}

spec fn bindings_with<Value: Owned>(
  placeholders: [Placeholder],
  arguments: Map<Text, Argument<Value>>,
) -> [Binding] {
  placeholders.flat_map(each => bindings_of(each.name, list_size(arguments, each.name)))
}

proof fn same_bindings<Value: Owned>(
  placeholders: [Placeholder],
  arguments: Map<Text, Argument<Value>>,
  sizes: Map<Text, Size>,
) {
  require every each in placeholders { sizes.get(each.name) == list_size(arguments, each.name) }
  claim bindings_for(placeholders, sizes) == bindings_with(placeholders, arguments)
}
