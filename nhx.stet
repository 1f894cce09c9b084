// Writes an explanation as Newick with NHX tags, from which a tree viewer marks hosts and
// duplications.

part of reconciliation

// The text of `copies.to_newick()`, with one comment on each node, such as `[&&NHX:S=apes:D=Y]`.
// `S` is the host's name, if it has one. `D` is `Y` on a duplication and `N` on a shared split.
// Any `B` comes last. Punctuation that a viewer could act on is percent-encoded in a host's name,
// as in `S=O157%3AH7`. Losses aren't drawn, so there's no limit on them.
pub fn Reconciliation.to_nhx(self) -> Text {
  claim never panics

  @copies.to_tagged_newick(node => @tags(node))
}

fn Reconciliation.tags(self, node: Node) -> Text {
  require node < @copies.size()

  // Split at its colons, it has the host's tag and the event's, and no others.
  claim tags_give(
    result.bytes,
    @hosts.label(@host_of[node]).name.bytes,
    @copies.is_leaf(node),
    @is_duplication[node],
  )

  // No name can end the comment, or start another.
  claim every byte in result.bytes { byte != '[' and byte != ']' }

  host = @hosts.label(@host_of[node]).name
  var tags = if host.is_empty() { "" } else { ":S={escaped(host)}" }
  if not @copies.is_leaf(node) {
    tags.add(if @is_duplication[node] { ":D=Y" } else { ":D=N" })
  }

  tags
}

// NHX has no quotes, and a viewer may split the text at these even within a comment.
const reserved = ascii_set_where(c => c < ' ' or c == 127 or `():,;=[]'"`.has(c))

// A percent sign is escaped only where it would pass for an escape.
fn escaped(name: Str) -> Text {
  claim unescaped(result.bytes) == name.bytes
  claim every byte in result.bytes { not is_syntax(byte) }

  proof escapes_read_back(name.bytes)
  var text = "", start = 0
  for at, byte in name.bytes {
    invariant text.bytes + name.bytes[start..at] + escaped_all(name.bytes[at..])
      == escaped_all(name.bytes)

    if not reserved.has(byte) and not starts_with_escape(name.bytes[at..]) { continue }
    text.add(name[start..at])
    text.push('%')
    text.push(hex_digit(byte / 16))
    text.push(hex_digit(byte % 16))
    start = at + 1
  }

  text.add(name[start..])
  prove text.bytes == escaped_all(name.bytes)
  text
}

fn starts_with_escape(bytes: [u8]) -> Bool {
  bytes is ['%', high, low, ..] and high.to_digit(16) is not none and low.to_digit(16) is not none
}

fn hex_digit(value: u8) -> u8 {
  require value < 16

  if value < 10 { '0' + value } else { 'A' + (value - 10) }
}
