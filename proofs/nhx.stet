part of nhx

// What a reader finds who splits a node's tags at their colons.
spec fn tags_give(tags: [u8], host: [u8], is_leaf: Bool, is_duplication: Bool) -> Bool {
  parts = tags.parts(':')
  parts.size == 1 + (if host.size > 0 { 1 } else { 0 }) + (if is_leaf { 0 } else { 1 })
    and parts[0].size == 0
    and (host.size == 0
      or (parts[1].size >= 2
        and parts[1][..2] == "S=".bytes
        and is_spelling_of(parts[1][2..], host)))
    and (is_leaf or parts[parts.size - 1] == if is_duplication { "D=Y".bytes } else { "D=N".bytes })
}

// A viewer finds nothing in it to split the text at, and percent-decoding it gives the name.
spec fn is_spelling_of(value: [u8], name: [u8]) -> Bool {
  (every byte in value { not is_syntax(byte) }) and unescaped(value) == name
}

// A reader of Newick or of its tags could act on this byte.
spec fn is_syntax(byte: u8) -> Bool {
  byte is '(' | ')' | ',' | ';' | ':' | '[' | ']' | '=' | '\'' | '"' | 0..=31 | 127
}

spec fn hex_value(digit: u8) -> Int? {
  if digit is '0'..='9' { return Int(digit) - '0' }
  if digit is 'A'..='F' { return Int(digit) - 'A' + 10 }
  if digit is 'a'..='f' { return Int(digit) - 'a' + 10 }
  none
}

// The byte that the escape at the start of `text` stands for, if there's one.
spec fn escaped_byte(text: [u8]) -> u8? {
  if text.size < 3 or text[0] != '%' { return none }
  high = hex_value(text[1]) else return none
  low = hex_value(text[2]) else return none
  u8(16 * high + low)
}

// Ordinary percent-decoding, which leaves a `%` alone unless two hex digits follow it.
spec fn unescaped(text: [u8]) -> [u8] {
  decreases text.size

  if text.size == 0 { return [] }
  if escaped_byte(text) is some(byte) { return [byte] + unescaped(text[3..]) }
  [text[0]] + unescaped(text[1..])
}

// How the first byte of `rest` is written.
spec fn spelling(rest: [u8]) -> [u8] {
  if rest.size == 0 { return [] }
  if not is_syntax(rest[0]) and escaped_byte(rest) is none { return [rest[0]] }
  ['%', hex_digit(rest[0] / 16), hex_digit(rest[0] % 16)]
}

spec fn escaped_all(rest: [u8]) -> [u8] {
  decreases rest.size
  claim every byte in result { not is_syntax(byte) }

  if rest.size == 0 { [] } else { spelling(rest) + escaped_all(rest[1..]) }
}

proof fn escapes_read_back(name: [u8]) {
  decreases name.size
  claim unescaped(escaped_all(name)) == name

  if name.size > 0 { escapes_read_back(name[1..]) }
}
