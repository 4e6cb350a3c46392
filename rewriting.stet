// Rewrites a statement's named placeholders into positional markers.

part of statements

// The value to bind to one marker: a whole argument, or one item of a list, counting from 0.
pub data Binding { name: Text, item: Size? = none }

// The first binding is for the first marker in the text, and so on.
pub data Rewritten { text: Text, bindings: List<Binding> }

// A rewritten statement that's yet to be checked, and where its markers were written.
data Draft { text: Text = "", bindings: List<Binding> = [], marker_starts: List<Size> = [] }

pub type RewriteError =
  // `IN ()` is invalid in most databases, and NULL in its place would make NOT IN match no row.
  | empty_list(Text)
  // The statement's own markers would take values that are meant for its placeholders.
  | already_positional
  // The server wouldn't find a marker where it's written. If `<?` opens a comment, `a<:b` has this.
  | marker_in_comment
  // Only `bind` fails with this.
  | missing_argument(Text)

RewriteError is Shown {
  fn text(self) -> Text {
    match self {
      :empty_list(name) => "the list for the placeholder {name} is empty"
      :already_positional => "the statement already has positional markers"
      :marker_in_comment =>
        "a placeholder's marker would be read as part of a comment, a string or a name"
      :missing_argument(name) => "the placeholder {name} has no argument"
    }
  }
}

// Replaces each placeholder with the dialect's marker. One that's named in `list_sizes` gets that
// many markers, with commas between them. Each use of a name gets markers of its own.
pub fn Statement.rewrite(self, list_sizes: Map<Text, Size> = Map()) -> Rewritten
    fails RewriteError {
  claim never panics
  claim terminates
  claim if succeeds { @is_rewritten_as(list_sizes, result.text, result.bindings) }

  // A statement with no placeholders and no markers is always accepted, as it is.
  claim if @placeholders.is_empty() and not @has_markers {
    succeeds and result.text == @text and result.bindings.is_empty()
  }

  // Read again, the text has just as many markers as there are bindings.
  claim if succeeds and not @placeholders.is_empty() {
    @lexer_for(result.text).marker_starts() is some(found) and found.size == result.bindings.size
  }

  // These are the only refusals. They're stated without the check below or any of its helpers, so
  // that a slip there can't refuse a good statement.
  claim if @has_markers {
    fails :already_positional
  } else if @has_empty_list(list_sizes) {
    fails :empty_list(_)
  } else {
    any text: Text {
      text.bytes == @rewritten_text(list_sizes)
        and if @placeholders.is_empty() or @shows_markers(text, list_sizes) {
          succeeds
        } else {
          fails :marker_in_comment
        }
    }
  }

  if @has_markers { fail :already_positional }
  draft = @draft(list_sizes)
  if @hides_marker(draft) { fail :marker_in_comment }
  Rewritten { text: draft.text, bindings: draft.bindings }
}

// A marker may join its neighbors into an opener, so the only way to know is to read the text
// again.
fn Statement.hides_marker(self, draft: Draft) -> Bool {
  not @placeholders.is_empty() and @lexer_for(draft.text).marker_starts() != draft.marker_starts
}

fn Statement.lexer_for(self, text: Str) -> Lexer {
  Lexer { script: text, rules: @rules.value, terminator: @terminator, origin: 0, marker: @marker }
}

fn Statement.draft(self, list_sizes: Map<Text, Size>) -> Draft fails RewriteError {
  claim never panics
  claim terminates
  claim if @has_empty_list(list_sizes) { fails :empty_list(_) } else { succeeds }
  claim if succeeds { @is_rewritten_as(list_sizes, result.text, result.bindings) }
  claim if succeeds { result.marker_starts.size == result.bindings.size }
  claim if succeeds {
    result.marker_starts == @starts_through(@placeholders.size, list_sizes)
  }

  var out = Draft {}
  var copied_to = 0
  for index, placeholder in @placeholders {
    invariant copied_to == @end_of_first(index)
    invariant out.text.bytes == @rewritten_through(index, list_sizes)
    invariant out.marker_starts == @starts_through(index, list_sizes)
    invariant out.bindings.size
      == @placeholders[..index].sum(each => marker_count(each, list_sizes))

    out.text.add(between(@text, copied_to, placeholder.start))
    if needs_space(@text, placeholder.start) { out.text.push(' ') }
    out.add_placeholder(@marker, placeholder.name, list_sizes.get(placeholder.name))
    copied_to = placeholder.end
  }

  out.text.add(between(@text, copied_to, @text.size))
  out
}

// Without a space, LIMIT:n would become LIMIT$1, which is one word.
fn needs_space(text: [u8], start: Size) -> Bool {
  text.get(start - 1) is some(previous) and (is_word_byte(previous) or previous is ':' | '@')
}

fn Draft.add_placeholder(edit self, marker: Marker, name: Str, list_size: Size?)
    fails RewriteError {
  claim if list_size == 0 { fails :empty_list(_) } else { succeeds }
  claim if succeeds { @bindings == old @bindings + bindings_of(name, list_size) }
  claim if succeeds {
    @marker_starts
      == old @marker_starts
        + starts_of(marker, old @bindings.size, list_size else 1, old @text.size)
  }

  claim if succeeds {
    @text.bytes == old @text.bytes + markers(marker, old @bindings.size, list_size else 1)
  }

  size = list_size else {
    @add_marker(marker, Binding { name })
    return
  }

  if size == 0 { fail :empty_list(name) }
  for item in 0..size {
    if item > 0 { @text.add(", ") }
    @add_marker(marker, Binding { name, item })
  }
}

fn Draft.add_marker(edit self, marker: Marker, take binding: Binding) {
  @bindings.push(binding)
  @marker_starts.push(@text.size)
  @text.add(marker.prefix)
  if marker.is_numbered { @text.add_int(@bindings.size) }
}

// The claims above are written in terms of these definitions.

// Whether each placeholder is replaced by its markers, with one binding for each, and nothing else
// is.
spec fn Statement.is_rewritten_as(
  self,
  list_sizes: Map<Text, Size>,
  text: [u8],
  bindings: [Binding],
) -> Bool {
  bindings == bindings_for(@placeholders, list_sizes)
    and bindings.size == @placeholders.sum(each => marker_count(each, list_sizes))
    and text == @rewritten_text(list_sizes)
}

spec fn Statement.rewritten_text(self, list_sizes: Map<Text, Size>) -> [u8] {
  count = @placeholders.size
  @rewritten_through(count, list_sizes) + @text.bytes[@end_of_first(count)..]
}

// Whether the text, read with the statement's table, has markers just where the placeholders' were
// written. So none of those is in a comment, a string or a name, and no other has appeared.
spec fn Statement.shows_markers(self, text: Str, list_sizes: Map<Text, Size>) -> Bool {
  lexer = Lexer {
    script: text,
    rules: @rules.value,
    terminator: @terminator,
    origin: 0,
    marker: @marker,
  }

  lexer.can_find_markers()
    and lexer.markers_before(text.size) == @starts_through(@placeholders.size, list_sizes)
}

spec fn Statement.has_empty_list(self, list_sizes: Map<Text, Size>) -> Bool {
  @placeholders.any(each => marker_count(each, list_sizes) == 0)
}

spec fn marker_count(placeholder: Placeholder, list_sizes: Map<Text, Size>) -> Int {
  list_sizes.get(placeholder.name) else 1
}

spec fn bindings_for(placeholders: [Placeholder], list_sizes: Map<Text, Size>) -> [Binding] {
  placeholders.flat_map(each => bindings_of(each.name, list_sizes.get(each.name)))
}

spec fn bindings_of(name: Str, list_size: Size?) -> [Binding] {
  claim result.size == (list_size else 1)

  if list_size is some(size) { item_bindings(name, size) } else { [Binding { name }] }
}

spec fn item_bindings(name: Str, count: Size) -> [Binding] {
  claim result.size == count
  claim every i, binding in result { binding.name == name and binding.item == i }

  if count == 0 {
    []
  } else {
    item_bindings(name, count - 1) + [Binding { name, item: count - 1 }]
  }
}

// That many markers with commas between them, numbered on from the earlier ones.
spec fn markers(marker: Marker, earlier: Int, count: Int) -> [u8] {
  if count <= 0 { return [] }
  last = marker.prefix.bytes + if marker.is_numbered { signed_decimal(earlier + count) } else { [] }
  if count == 1 { last } else { markers(marker, earlier, count - 1) + ", ".bytes + last }
}

// Where each of them starts, if they're written at `first`.
spec fn starts_of(marker: Marker, earlier: Int, count: Int, first: Int) -> [Int] {
  claim result.size == max(count, 0)

  if count <= 0 { return [] }
  if count == 1 { return [first] }
  last = first + markers(marker, earlier, count - 1).size + ", ".size
  starts_of(marker, earlier, count - 1, first) + [last]
}

// The rewritten text, as far as the end of the first few placeholders.
spec fn Statement.rewritten_through(self, count: Int, list_sizes: Map<Text, Size>) -> [u8] {
  require 0 <= count <= @placeholders.size

  if count == 0 { return [] }
  last = @placeholders[count - 1]
  earlier = @placeholders[..count - 1].sum(each => marker_count(each, list_sizes))
  @rewritten_through(count - 1, list_sizes)
    + @text.bytes[@end_of_first(count - 1)..last.start]
    + (if needs_space(@text, last.start) { " ".bytes } else { [] })
    + markers(@marker, earlier, marker_count(last, list_sizes))
}

// Where each of those markers starts in the rewritten text.
spec fn Statement.starts_through(self, count: Int, list_sizes: Map<Text, Size>) -> [Int] {
  require 0 <= count <= @placeholders.size

  if count == 0 { return [] }
  earlier = @placeholders[..count - 1].sum(each => marker_count(each, list_sizes))
  own = marker_count(@placeholders[count - 1], list_sizes)
  first = @rewritten_through(count, list_sizes).size - markers(@marker, earlier, own).size
  @starts_through(count - 1, list_sizes) + starts_of(@marker, earlier, own, first)
}

spec fn Statement.end_of_first(self, count: Int) -> Int {
  require 0 <= count <= @placeholders.size

  if count == 0 { 0 } else { @placeholders[count - 1].end }
}
