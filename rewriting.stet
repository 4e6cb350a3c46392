// Rewrites a statement's named placeholders into positional markers.

part of statements

// The value to bind to one marker: a whole argument, or one item of a list, counting from 0.
pub data Binding { name: Text, item: Size? = none }

// The first binding is for the first marker in the text, and so on.
pub data Rewritten { text: Text, bindings: List<Binding> }

pub type RewriteError =
  // `IN ()` is invalid in most databases, and NULL in its place would make NOT IN match no row.
  | empty_list(Text)
  // The statement's own markers would take values that are meant for its placeholders.
  | already_positional
  // Only `bind` fails with this.
  | missing_argument(Text)

RewriteError is Shown {
  fn text(self) -> Text {
    match self {
      :empty_list(name) => "the list for the placeholder {name} is empty"
      :already_positional => "the statement already has positional markers"
      :missing_argument(name) => "the placeholder {name} has no argument"
    }
  }
}

// Replaces each placeholder with the dialect's marker. One that's named in `list_sizes` gets that
// many markers, with commas between them. Each use of a name gets markers of its own.
pub fn Statement.rewrite(self, list_sizes: Map<Text, Size> = Map()) -> Rewritten
    fails RewriteError {
  claim terminates

  if @has_markers { fail :already_positional }

  var out = Rewritten { text: "", bindings: [] }
  var copied_to = 0
  for placeholder in @placeholders {
    out.text.add(between(@text, copied_to, placeholder.start))
    if needs_space(@text, placeholder.start) { out.text.push(' ') }
    out.add_placeholder(@marker, placeholder.name, list_sizes.get(placeholder.name))
    copied_to = placeholder.end
  }

  out.text.add(between(@text, copied_to, @text.size))
  out
}

// Without a space, LIMIT:n would become LIMIT$1, which is one word.
fn needs_space(text: [u8], start: Size) -> Bool {
  text.get(start - 1) is some(previous) and (is_word_byte(previous) or previous is ':' | '@')
}

fn Rewritten.add_placeholder(edit self, marker: Marker, name: Str, list_size: Size?)
    fails RewriteError {
  size = list_size else {
    @add_marker(marker, Binding { name })
    return
  }

  if size == 0 { fail :empty_list(name) }
  for item in 0..size {
    if item > 0 { @text.add(", ") }
    @add_marker(marker, Binding { name, item })
  }
}

fn Rewritten.add_marker(edit self, marker: Marker, take binding: Binding) {
  @bindings.push(binding)
  @text.add(marker.prefix)
  if marker.is_numbered { @text.add_int(@bindings.size) }
}
