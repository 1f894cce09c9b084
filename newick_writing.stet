// Writes trees in Newick format.

part of tree

// Returns text that `from_newick` reads as the same tree.
pub fn Tree.to_newick(self) -> Text { @to_tagged_newick(_ => Tags {}) }

// The same text, with each node's NHX tags in its one comment.
internal fn Tree.to_tagged_newick(self, tags_of: fn(Node) -> Tags) -> Text {
  // A fork's parenthesis opens just before its first leaf.
  var openings: List<Size> = List.filled(@size(), 0)
  for node in 0..@size() {
    if not @is_leaf(node) { openings[@shape.first_leaf(node)] += 1 }
  }

  var text = ""
  for node, label in @labels.value {
    if @is_leaf(node) {
      if node > 0 { text.push(',') }
      for _ in 0..openings[node] { text.push('(') }
    } else {
      text.push(')')
    }

    write_label(edit text, label, @is_leaf(node), tags_of(node))
  }

  text + ";"
}

fn write_label(edit text: Text, label: Label, is_leaf: Bool, tags: Tags) {
  Label { name, support, length, joined_supports } = label
  looks_like_support =
    not is_leaf and (name.to_float() is not none or parse_joined(name) is not none)
  if looks_like_support or name.find_in(delimiters) is not none or name.starts_with("\u{feff}") {
    text.add(quoted(name))
  } else {
    text.add(name)
  }

  // Plain Newick has room for just one of a name, joined supports and a single support.
  is_plain = name.is_empty() and joined_supports.is_empty()
  if is_plain and support is some(value) { text.add("{value}") }
  for at, value in joined_supports {
    text.add(if at == 0 { "{value}" } else { "/{value}" })
  }

  if length is some(value) { text.add(":{value}") }
  is_left_out = not is_plain and support is some(value) and not joined_supports.has(value)
  nhx.add_comment(edit text, tags, if is_left_out { support } else { none })
}

fn quoted(name: Str) -> Text { "'{name.replace("'", "''")}'" }
