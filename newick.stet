// Reads trees in Newick format, as in "((human,mouse)95:0.2,chicken)amniotes;".

part of tree

// The spaces here have to be all those that the scanner skips, or a name could lose one.
const spaces = ascii_set_where(c => c.is_space())
const delimiters = ascii_set_where(c => c.is_space() or "()[]':;,".has(c))

// Reads one tree. An ancestor's unquoted label is its support if it's a number, or several as in
// `40/55`, and any other label is a name. Comments in brackets are skipped, apart from the supports
// in `[&&NHX:B=95]` and, on an ancestor, in `:0.1[95]`, `[&posterior=0.9]` and `[&prob=0.9]`. The
// highest of a node's supports counts.
pub fn Tree.from_newick(text: Str) -> Tree fails scan.ParseError {
  claim never panics

  parsed = parse(text)
  Tree.new(parsed.rows) catch e { fail parsed.error_in(text, e.row, "{e.flaw}") }
}

// Reads one tree as `Tree.from_newick` does, except that its outermost node may have three
// children.
pub fn UnrootedTree.from_newick(text: Str) -> UnrootedTree fails scan.ParseError {
  claim never panics

  var parsed = parse(text)
  parsed.pair_outermost_children()
  Tree.new(parsed.rows).unrooted() catch e {
    fail parsed.error_in(text, e.row, unrooted_message(e.flaw))
  }
}

fn unrooted_message(flaw: Flaw) -> Text {
  if flaw is not :too_many_children { return "{flaw}" }
  "this node has too many children: the outermost may have three, and any other has two"
}

// A row for each node, with the outermost first, and where each one starts in the text.
data Parsed { rows: List<Row>, offsets: List<Size> }

fn parse(text: Str) -> Parsed fails scan.ParseError {
  claim if succeeds { result.offsets.size == result.rows.size }

  var input = scan.new(text, scan.Comments { open: "[", close: "]" })
  _ = input.eat("\u{feff}")  // Some editors begin a file with a byte order mark.
  parsed = read_rows(edit input)
  _ = input.eat_token(";")
  input.expect_end()
  parsed
}

// If the outermost node has three children, this joins two of them under a fork with no label,
// which adds nothing to the other one's branch.
fn Parsed.pair_outermost_children(edit self) {
  proved require @offsets.size == @rows.size
  claim @offsets.size == @rows.size

  [_, second, third] = outermost_children(@rows) else return
  @rows[second].parent = @rows.size
  @rows[third].parent = @rows.size
  @rows.push(Row { parent: 0 })
  @offsets.push(@offsets[0])
}

fn outermost_children(rows: [Row]) -> List<Size> {
  var children = List<Size>()
  for at, row in rows {
    if row.parent == 0 { children.push(at) }
  }

  children
}

// Points at the row's node, or at the start of the text if no one row is at fault.
fn Parsed.error_in(self, text: Str, row: Size?, message: Str) -> scan.ParseError {
  proved require row is not some(at) or at < @offsets.size

  scan.new(text).error_at(if row is some(at) { @offsets[at] } else { 0 }, message)
}

fn read_rows(edit input: Scanner) -> Parsed {
  claim if succeeds { result.offsets.size == result.rows.size }

  var rows = List<Row>(), offsets = List<Size>()
  var open_fork: Size? = none
  loop {
    invariant open_fork is not some(fork) or fork < rows.size
    invariant every at, row in rows { row.parent is not some(parent) or parent < at }
    decreases input.remaining()

    _ = input.skip_to_token()
    offsets.push(input.offset())
    if input.eat("(") {
      rows.push(Row { parent: open_fork })
      open_fork = rows.size - 1
      continue
    }

    rows.push(Row { label: read_label(edit input, true), parent: open_fork })
    while open_fork is some(fork) and input.eat_token(")") {
      rows[fork].label = read_label(edit input, false)
      open_fork = rows[fork].parent
    }

    if open_fork is none { return Parsed { rows, offsets } }
    if not input.eat_token(",") {
      fail input.error("expected a comma or a closing parenthesis")
    }
  }
}

fn read_label(edit input: Scanner, is_leaf: Bool) -> Label {
  claim input.remaining() <= (old input).remaining()

  place: Place = if is_leaf { :on_leaf } else { :before_length }
  var label = Label {}
  read_comments(edit input, edit label, place)
  if input.eat("'") {
    label.name = read_quoted(edit input)
  } else {
    word = input.eat_until_one_of(delimiters)
    if not is_leaf and word.to_float() is some(support) {
      add_support(edit label, support)
    } else if not is_leaf and parse_joined(word) is some(supports) {
      for support in supports { add_support(edit label, support) }
      label.joined_supports = supports
    } else {
      label.name = word
    }
  }

  read_comments(edit input, edit label, place)
  if input.eat(":") {
    read_comments(edit input, edit label, place)
    start = input.offset()
    label.length = input.eat_until_one_of(delimiters).to_float()
      else fail input.error_at(start, "expected a branch length")
    read_comments(edit input, edit label, if is_leaf { :on_leaf } else { :after_length })
  }

  label
}

// Reads the rest of a name that began with a quote. Two quotes in a row stand for one.
fn read_quoted(edit input: Scanner) -> Text {
  claim input.remaining() <= (old input).remaining()

  start = input.offset()
  var name = ""
  loop {
    name.add(input.eat_until('\''))
    if not input.eat("'") { fail input.error_at(start, "this name has no closing quote") }
    if not input.eat("'") { return name }
    name.push('\'')
  }
}

// Skips whitespace and comments, and notes any support that they give.
fn read_comments(edit input: Scanner, edit label: Label, place: Place) {
  claim input.remaining() <= (old input).remaining()

  loop {
    input.skip_while(spaces)
    start = input.offset()
    if not input.eat("[") { return }
    comment = input.eat_until(']')
    if not input.eat("]") {
      fail input.error_at(start, "this comment has no closing bracket")
    }

    add_comment_supports(edit label, comment, place) catch e {
      fail input.error_at(start, "expected a number after {e.key}=")
    }
  }
}
