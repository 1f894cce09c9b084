// A rearrangement doesn't depend on the order of children or rows, in either tree.

import random
import reconcile { Row, Tree }
import ./cases { explain, labels_by_group }

// The tree with the children of some forks in the other order. Each fork has one bit of `choice`.
fn turned(tree: Tree, node: Int, edit choice: Int) -> Text {
  (left, right) = tree.children(node) else return tree.label(node).name
  is_turned = choice % 2 == 1
  choice /= 2
  (one, other) = (turned(tree, left, edit choice), turned(tree, right, edit choice))
  support = tree.label(node).support.map(number => "{number}") else ""
  if is_turned { "({other},{one}){support}" } else { "({one},{other}){support}" }
}

// The same tree from its rows in a random order, which also decides the order of its children.
fn shuffled(edit rng: random.Rng, tree: Tree) -> Tree {
  var row_of = List.filled_by(tree.size(), node => Size(node))
  rng.shuffle(edit row_of)
  var rows = List.filled(tree.size(), Row {})
  for node, row in row_of {
    rows[row] = Row { label: tree.label(node), parent: tree.parent(node).map(it => row_of[it]) }
  }

  Tree.new(rows)
}

test "all 32 ways to write a tree rearrange to one tree" {
  found = explain("(b1,((d4,c2)10,((c3,a6)10,b5)10)10);", "(((a,b),c),d);")
  expected = found.rearranged(70.0) else panic("a swap is cheaper")
  expect found.cost() == 11 and expected.cost() <= 6

  var choice = each(0..32), rng = random.new(u64(choice))
  written = turned(found.copies, found.copies.root(), edit choice)
  copies = each(written, shuffled(edit rng, found.copies).to_newick())
  better = explain(copies, each("(((a,b),c),d);", "(d,(c,(b,a)));")).rearranged(70.0)
    else panic("a swap is cheaper")
  expect better.cost() == expected.cost()
  expect labels_by_group(better.copies) == labels_by_group(expected.copies)
}
