// Writes a node's NHX comment, such as `[&&NHX:S=apes:D=Y:B=95]`, from which a tree viewer marks
// hosts and duplications.

part proofs/nhx

// What an explanation says of a node. A host may have no name, and a leaf has no event.
pub data Tags { host: Str = "", is_duplication: Bool? = none }

// Adds nothing if there's nothing to say. It's inline since that's so for most nodes in plain
// Newick.
pub inline fn add_comment(edit text: Text, tags: Tags, support: F64?) {
  if tags.host.is_empty() and tags.is_duplication is none and support is none { return }
  text.add("[&&NHX")
  text.add(tags.text())
  if support is some(value) { text.add(":B={value}") }
  text.push(']')
}

fn Tags.text(self) -> Text {
  // Split at its colons, it has the host's tag and the event's, and no others. So no name can end
  // the comment, or start another.
  claim tags_give(result.bytes, @host.bytes, @is_duplication is none, @is_duplication == true)

  var text = ""
  if not @host.is_empty() {
    text.add(":S=")
    text.add(escaped(@host))
  }

  if @is_duplication is some(it_is) {
    text.add(if it_is { ":D=Y" } else { ":D=N" })
  }

  text
}

// NHX has no quotes, and a viewer may split the text at these even within a comment.
const reserved = ascii_set_where(c => c < ' ' or c == 127 or `():,;=[]'"`.has(c))

// A percent sign is escaped only where it would pass for an escape.
fn escaped(name: Str) -> Text {
  claim unescaped(result.bytes) == name.bytes
  claim every byte in result.bytes { not is_syntax(byte) }

  proof escapes_read_back(name.bytes)
  var text = "", start = 0
  for at, byte in name.bytes {
    invariant text.bytes + name.bytes[start..at] + escaped_all(name.bytes[at..])
      == escaped_all(name.bytes)

    if not reserved.has(byte) and not starts_with_escape(name.bytes[at..]) { continue }
    text.add(name[start..at])
    text.push('%')
    text.push(hex_digit(byte / 16))
    text.push(hex_digit(byte % 16))
    start = at + 1
  }

  text.add(name[start..])
  prove text.bytes == escaped_all(name.bytes)
  text
}

fn starts_with_escape(bytes: [u8]) -> Bool {
  bytes is ['%', high, low, ..] and high.to_digit(16) is not none and low.to_digit(16) is not none
}

fn hex_digit(value: u8) -> u8 {
  require value < 16

  if value < 10 { '0' + value } else { 'A' + (value - 10) }
}
