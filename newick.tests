import ./tests/cases { rewritten }
import ./tree { Label, Row, Tree, UnrootedTree }

test "a number on an ancestor is its support, and anything else is a name" {
  tree = Tree.from_newick("((9606:0.5,mouse)95:1e-2,(c,d)'8782')amniotes;")
  expect tree.label(0) == Label { name: "9606", length: 0.5 }
  expect tree.label(2) == Label { support: 95.0, length: 0.01 }
  expect tree.label(5) == Label { name: "8782" }
  expect tree.label(6) == Label { name: "amniotes" }
}

test rewritten {
  "a"                                   => "a;"
  "\u{feff}[&R] ( a ,\r\n  b : 2 ) ;\n" => "(a,b:2);"
  "(a_1,(señor,c)0.9:[rate]0.25[x]);"   => "(a_1,(señor,c)0.9:0.25);"
  "('it''s','a (b)');"                  => "('it''s','a (b)');"
  "((a,b):1[&&NHX:S=x:B=87:D=N],c);"    => "((a,b)87:1,c);"
  "((a,b)apes[&&NHX:B=87],c);"          => "((a,b)apes[&&NHX:B=87],c);"
  "((a,b)\u{c}95\u{c},c);"              => "((a,b)95,c);"
  "((a,b)95.3/100,c);"                  => "((a,b)95.3/100,c);"

  ""                                    => "1:1: this leaf has no name"
  "(a,);"                               => "1:4: this leaf has no name"
  "(a,\n(b,a));"                        => "2:4: two leaves are named a"
  "(a,(b));"                            => "1:4: this node has one child, but the tree has to be binary"
  "(a,b"                                => "1:5: expected a comma or a closing parenthesis"
  "(a b,c);"                            => "1:4: expected a comma or a closing parenthesis"
  "(a:x,b);"                            => "1:4: expected a branch length"
  "('a,b);"                             => "1:3: this name has no closing quote"
  "(a[,b);"                             => "1:3: this comment has no closing bracket"
  "(a,b)[&&NHX:B=high];"                => "1:6: expected a number after B="
}

test "an unrooted tree is refused, and so is anything after the tree" {
  expect rewritten("(a,b,c);").starts_with("1:1: this node has over two children")
  expect rewritten("(a,b);(c,d);").starts_with("1:7: ")
  expect rewritten("(a,b));").starts_with("1:6: ")
}

fn unrooted_leaves(text: Str) -> Text {
  tree = UnrootedTree.from_newick(text) catch e { return "{e.line}:{e.column}: {e.message}" }
  tree.leaf_names().join(" ")
}

test unrooted_leaves {
  "a"                        => "a"
  "(b,a);"                   => "b a"
  "\u{feff}[&U](c,(b,d),a);" => "c b d a"

  ""                         => "1:1: this leaf has no name"
  "(a,b,);"                  => "1:6: this leaf has no name"
  "(a,b,a);"                 => "1:6: two leaves are named a"
  "(a);"                     => "1:1: this node has one child, but the tree has to be binary"
  "((a,b,c));"               => "1:2: this node has too many children: the outermost may have three, and any other has two"
  "(a1,b1,c1,d1);"           => "1:1: this node has too many children: the outermost may have three, and any other has two"
  "((a1,b1,c1),d1);"         => "1:2: this node has too many children: the outermost may have three, and any other has two"
  "(a,b,(c,d,e));"           => "1:6: this node has too many children: the outermost may have three, and any other has two"
  "(a,b,c"                   => "1:7: expected a comma or a closing parenthesis"
  "(a,b,c:1e999);"           => "1:8: expected a branch length"
  "(a:1e308,b:1e308);"       => "1:1: this node's support or length isn't a finite number"
}

test "a tree that's written reads back the same" (labels: [Label; 7]) {
  parents: List<Size?> = [none, 0, 0, 1, 1, 4, 4]

  // Seven labels with random joined supports would hardly ever be accepted. The next test has
  // those.
  rows = List.filled_by(7, at => Row {
    label: Label { ..labels[at], joined_supports: [] },
    parent: parents[at],
  })

  tree = Tree.new(rows) catch _ { return }
  expect Tree.from_newick(tree.to_newick()) == tree
}

test "joined supports are refused, or read back the same" (label: Label) {
  name = each("", label.name)
  support =
    each(label.support, label.joined_supports.max_by(number => number).map(number => number))
  top = Row { label: Label { ..label, name, support } }
  leaves = ["x", "y"].map(leaf => Row { label: Label { name: leaf }, parent: 0 })
  tree = Tree.new(if each(true, false) { [top] } else { [top] + leaves }) catch _ { return }
  expect Tree.from_newick(tree.to_newick()) == tree
}

test "an awkward name reads back, on a leaf or an ancestor" {
  name = each("1e3", "40/55", "'", "''a", "[x]", "a:b", " ", "a\nb", "\u{feff}a", "a;")
  label = Label { name, support: each(none, -0.5, 1e300), length: each(none, 1e-300) }
  leaves = ["x", "y"].map(leaf => Row { label: Label { name: leaf }, parent: 0 })
  tree = Tree.new(if each(true, false) { [Row { label }] } else { [Row { label }] + leaves })
  expect Tree.from_newick(tree.to_newick()) == tree
}

test "damaged text is refused, or reads as a tree that can be written" (at: u8, byte: u8) {
  var bytes = copy each(
    "((a:1,'b c')90[&&NHX:B=9],(d,e)f);",
    `((a,b)4/5:1[6],c)[&r={1,2},n="é,",prob=1];`,
  ).bytes
  bytes[Int(at) % bytes.size] = byte % 128
  tree = Tree.from_newick(bytes.utf8_lossy()) catch _ { return }
  expect Tree.from_newick(tree.to_newick()) == tree
}

test "damaged text is refused as an unrooted tree, or can be rooted" (at: u8, byte: u8) {
  var bytes = copy "((a:1,'b c')4/5:1[6],c[&&NHX:B=9],(d,e)f:2)7;".bytes
  bytes[Int(at) % bytes.size] = byte % 128
  tree = UnrootedTree.from_newick(bytes.utf8_lossy()) catch _ { return }
  for name in tree.leaf_names() {
    rooted = tree.rooted_by([name])
    expect Tree.from_newick(rooted.to_newick()) == rooted
  }
}

test "a very deep tree needs no stack" {
  var text = "(".repeat(100_000) + "a"
  for leaf in 0..100_000 { text.add(",{leaf})") }
  text.push(';')
  expect rewritten(text) == text
}

test "a name reads back whatever ASCII character it starts or ends with" {
  is_first = each(true, false)
  for code in 0..128 {
    name = if is_first { "{Char(u8(code))}a" } else { "a{Char(u8(code))}" }
    rows = [
      Row { label: Label { name } },
      Row { label: Label { name }, parent: 0 },
      Row { label: Label { name: "b" }, parent: 0 },
    ]
    expect Tree.from_newick(Tree.new(rows).to_newick()) == Tree.new(rows)
  }
}
