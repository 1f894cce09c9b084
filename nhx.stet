// Writes an explanation as Newick with NHX tags, from which a tree viewer marks hosts and
// duplications.

part of reconciliation

// The text of `copies.to_newick()`, with one comment on each node, such as `[&&NHX:S=apes:D=Y]`.
// `S` is the host's name, if it has one. `D` is `Y` on a duplication and `N` on a shared split.
// Any `B` comes last. Colons and brackets in a host's name are escaped, as in `S=O157%3AH7`. Losses
// aren't drawn, so there's no limit on them.
pub fn Reconciliation.to_nhx(self) -> Text {
  claim never panics

  @copies.to_tagged_newick(node => @tags(node))
}

fn Reconciliation.tags(self, node: Node) -> Text {
  require node < @copies.size()

  // Split at its colons, it has the host's tag and the event's, and no others.
  claim tags_give(
    result.bytes,
    @hosts.label(@host_of[node]).name.bytes,
    @copies.is_leaf(node),
    @is_duplication[node],
  )

  // No name can end the comment, or start another.
  claim every byte in result.bytes { byte != '[' and byte != ']' }

  host = @hosts.label(@host_of[node]).name
  var tags = if host.is_empty() { "" } else { ":S={escaped(host)}" }
  if not @copies.is_leaf(node) {
    tags.add(if @is_duplication[node] { ":D=Y" } else { ":D=N" })
  }

  tags
}

// NHX has no quotes, so a colon in a name would start another tag, and a bracket would start or end
// a comment. A percent sign is escaped only where it would pass for an escape.
fn escaped(name: Str) -> Text {
  claim unescaped(result.bytes) == name.bytes
  claim every byte in result.bytes { not is_syntax(byte) }

  proof escapes_read_back(name.bytes)
  var text = "", start = 0
  for at, byte in name.bytes {
    invariant text.bytes + name.bytes[start..at] + escaped_all(name.bytes[at..])
      == escaped_all(name.bytes)

    code = match byte {
      ':' => "%3A"
      '[' => "%5B"
      ']' => "%5D"
      '%' if starts_with_escape(name.bytes[at..]) => "%25"
      else => continue
    }

    text.add(name[start..at])
    text.add(code)
    start = at + 1
  }

  text.add(name[start..])
  prove text.bytes == escaped_all(name.bytes)
  text
}

fn starts_with_escape(bytes: [u8]) -> Bool {
  ["%3A", "%5B", "%5D", "%25"].any(code => bytes.starts_with(code))
}
