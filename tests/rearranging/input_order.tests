// A rearrangement doesn't depend on the order of children or rows, in either tree.

import random
import reconcile { Costs, Row, Tree }
import ../cases { explain, is_tree, labels_by_group, random_case }

// The tree with the children of some forks in the other order. Each fork has one bit of `choice`.
fn flipped(tree: Tree, node: Int, edit choice: Int) -> Text {
  (left, right) = tree.children(node) else return tree.label(node).name
  is_flipped = choice % 2 == 1
  choice /= 2
  (one, other) = (flipped(tree, left, edit choice), flipped(tree, right, edit choice))
  support = tree.label(node).support.map(number => "{number}") else ""
  if is_flipped { "({other},{one}){support}" } else { "({one},{other}){support}" }
}

// The same tree from its rows in a random order, which also decides the order of its children.
fn from_shuffled_rows(edit rng: random.Rng, tree: Tree) -> Tree {
  var row_of = List.filled_by(tree.size(), node => Size(node))
  rng.shuffle(edit row_of)
  var rows = List.filled(tree.size(), Row {})
  for node, row in row_of {
    rows[row] = Row { label: tree.label(node), parent: tree.parent(node).map(it => row_of[it]) }
  }

  Tree.new(rows)
}

test "all 32 ways to write a tree rearrange to one tree" {
  found = explain("(b1,((d4,c2)10,((c3,a6)10,b5)10)10);", "(((a,b),c),d);")
  expected = found.rearranged(70.0) else panic("a swap is cheaper")
  expect found.cost() == 11 and expected.cost() <= 6

  var choice = each(0..32), rng = random.new(u64(choice))
  written = flipped(found.copies, found.copies.root(), edit choice)
  copies = each(written, from_shuffled_rows(edit rng, found.copies).to_newick())
  better = explain(copies, each("(((a,b),c),d);", "(d,(c,(b,a)));")).rearranged(70.0)
    else panic("a swap is cheaper")
  expect better.cost() == expected.cost()
  expect labels_by_group(better.copies) == labels_by_group(expected.copies)
}

// Most of these are weak, so that the search has many choices to make.
const endings: List<Text> = ["10", "20:0.5", "30/40", "X[&&NHX:B=50]", "-1", "60", "90", ""]

test "no order of children or rows changes the groups, the labels or the cost" (seed: u64) {
  var rng = random.new(seed)
  for _ in 0..20 {
    // Small trees often have two swaps that tie at the root.
    max_copies = [5, 20][rng.below(2)]
    found = random_case(edit rng, max_copies, 6, endings)
    other = explain(
      from_shuffled_rows(edit rng, found.copies).to_newick(),
      from_shuffled_rows(edit rng, found.hosts).to_newick(),
    )
    costs = Costs { duplication: rng.below(4), loss: rng.below(4) }
    for keep_root in [false, true] {
      expected = found.rearranged(70.0, costs, keep_root)
      better = other.rearranged(70.0, costs, keep_root)
      expect better?.tally == expected?.tally
      expect better.map(it => labels_by_group(it.copies))
        == expected.map(it => labels_by_group(it.copies))
    }
  }
}

test "a tie between the two swaps at the root is settled alike, however it's written" {
  copies = Tree.from_newick("((a1,a2)10,(b1,b2)10);")
  var choice = each(0..8)
  better = explain(flipped(copies, copies.root(), edit choice), each("(a,b);", "(b,a);"))
      .rearranged(70.0)
    else panic("a swap is cheaper")
  expect is_tree(better.copies, "((a1,b1)0,(a2,b2)0);")
}
