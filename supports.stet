// Picks supports out of Newick's labels and comments, in the forms that tree builders write.

part of tree

// Where a comment stands, which decides the forms of support that it can hold.
type Place = on_leaf | before_length | after_length

data NotANumber { key: Text }

// `comment` is the text between the brackets.
fn add_comment_supports(edit label: Label, comment: Str, place: Place) {
  if comment.strip_prefix("&&NHX:") is some(tags) {
    for tag in tags.split(':') {
      value = tag.strip_prefix("B=") else continue
      add_support(edit label, value.to_float() else fail NotANumber { key: "B" })
    }
  } else if place is not :on_leaf and comment.strip_prefix("&") is some(pairs) {
    for pair in split_pairs(pairs) {
      (spaced_key, some(value)) = pair.cut('=') else continue
      key = spaced_key.trim()
      if key != "posterior" and key != "prob" { continue }
      add_support(edit label, value.trim().to_float() else fail NotANumber { key })
    }
  } else if place is :after_length and comment.trim().to_float() is some(support) {
    add_support(edit label, support)
  }
}

// Splits `key=value,key=value` at the commas that aren't within braces or double quotes.
fn split_pairs(text: Str) -> List<Str> {
  var pairs = List<Str>(), start = 0, depth = 0, is_quoted = false
  for at, byte in text.bytes {
    if byte == '"' { is_quoted = not is_quoted }
    if is_quoted { continue }
    match byte {
      '{' => depth += 1
      '}' if depth > 0 => depth -= 1
      ',' if depth == 0 => {
        pairs.push(text[start..at])
        start = at + 1
      }
      else => {}
    }
  }

  pairs.push(text[start..])
  pairs
}

// Returns the numbers of a word such as 40/55, if it's two or more that are joined by slashes.
fn parse_joined(word: Str) -> List<F64>? {
  if not word.has('/') { return none }
  var numbers = List<F64>()
  for part in word.split('/') { numbers.push(try part.to_float()) }
  numbers
}

// If a node is given two supports, the lower one mustn't let a strong group be broken.
fn add_support(edit label: Label, support: F64) {
  if label.support is not some(known) or known < support { label.support = support }
}
