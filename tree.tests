fn row(name: Str, parent: Size?) -> Row { Row { label: Label { name }, parent } }

fn names(tree: Tree) -> List<Text> { List.filled_by(tree.size(), node => tree.label(node).name) }

test "rows can come in any order" {
  tree = Tree.new([row("a", 3), row("root", none), row("c", 1), row("ab", 1), row("b", 3)])
  expect names(tree) == ["c", "a", "b", "ab", "root"]
  expect tree.children(4) == (0, 3) and tree.children(3) == (1, 2) and tree.children(0) is none
  expect tree.parent(1) == 3 and tree.parent(tree.root()) is none
  expect tree.common_ancestor(1, 2) == 3 and tree.contains(3, 2) and not tree.contains(3, 0)
  expect tree.find_leaf("b") == 2 and tree.find_leaf("ab") is none and tree.find_leaf("z") is none
}

test "one leaf is a tree" {
  tree = Tree.new([row("a", none)])
  expect tree.size() == 1 and tree.is_leaf(tree.root())
}

fn refusal(rows: [Row]) -> Text {
  _ = Tree.new(rows) catch e { return "{e}" }
  "accepted"
}

test "a table that isn't a binary tree is refused, with the row at fault" {
  root = row("", none)
  expect refusal([]) == "the tree has no root"
  expect refusal([row("a", 0)]) == "the tree has no root"
  expect refusal([root, root]) == "row 1: the tree has a second root"
  expect refusal([root, row("a", 2)]) == "row 1: this node's parent isn't in the table"
  expect refusal([root, row("a", 0)])
    == "row 0: this node has one child, but the tree has to be binary"
  expect refusal([root, row("a", 0), row("b", 0), row("c", 0)])
    == "row 0: this node has over two children, but the tree has to be rooted and binary"
  expect refusal([row("a", none), row("", 1), row("b", 1)])
    == "row 1: this node's ancestors form a cycle"
}

test "each leaf needs its own name, and numbers have to be finite" {
  root = row("", none)
  expect refusal([root, row("a", 0), row("", 0)]) == "row 2: this leaf has no name"
  expect refusal([root, row("a", 0), row("a", 0)]) == "row 2: two leaves are named a"
  expect refusal([row("a", none), row("a", 0), row("b", 0)]) == "accepted"

  label = each(Label { name: "a", support: 0.0 / 0.0 }, Label { name: "a", length: F64.infinity() })
  expect refusal([Row { label }]) == "row 0: this node's support or length isn't a finite number"
}

test "joined supports have to fit the rest of their label" {
  fit = Label { support: 55.0, joined_supports: [40.0, 55.0] }
  leaves = [row("a", 0), row("b", 0)]
  expect refusal([Row { label: fit }] + leaves) == "accepted"
  expect refusal(
    [Row { label: Label { ..fit, joined_supports: [-F64.infinity(), 55.0] } }] + leaves
  ) == "row 0: this node's support or length isn't a finite number"

  label = each(
    Label { ..fit, name: "apes" },
    Label { ..fit, support: 40.0 },
    Label { ..fit, support: none },
    Label { ..fit, joined_supports: [55.0] },
  )

  expect Tree.new([Row { label }] + leaves) fails InvalidTree {
    row: 0,
    flaw: :unfit_joined_supports,
  }
}

test "every small table is refused, or keeps each row's parent" {
  var accepted = 0
  for code in 0..6.pow(5) {
    rows = List.filled_by(5, at => {
      parent = code / 6.pow(at) % 6
      row("{at}", if parent == 5 { none } else { Size(parent) })
    })

    tree = Tree.new(rows) catch _ { continue }
    accepted += 1
    expect names(tree).sorted() == rows.map(row => row.label.name)
    for node, name in names(tree) {
      at = name.to_int() else panic("each name is its row's number")
      expect tree.parent(node).map(parent => names(tree)[parent])
        == rows[at].parent.map(parent => "{parent}")
    }
  }

  // There are 5 choices for the root, 4 for the other fork and 3 for that fork's sibling.
  expect accepted == 60
}

test "an ancestor with no name is described by two leaves" {
  tree = Tree.from_newick("((a,b)ab,(c,d))")
  expect [0, 2, 5, 6].map(node => tree.describe(node))
    == ["a", "ab", "ancestor(c, d)", "ancestor(a, c)"]
}
