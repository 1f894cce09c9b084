// A caller can ask that a rearrangement leave the root where it is.

import random
import reconcile { Label, Reconciliation, Tally, Tree, UnrootedTree }
import ../cases { explain, is_tree, leaf_names, random_case }

const hosts = "(((a,b),c),d);"

fn rooted(copies: Str, outgroup: [Text]) -> Reconciliation {
  explain(UnrootedTree.from_newick(copies).rooted_by(outgroup).to_newick(), hosts)
}

test "the root moves only if I don't ask that it stay" {
  found = rooted("(a1,b1,(c1,d1)30);", ["c1", "d1"])
  expect is_tree(found.copies, "((a1,b1)30,(c1,d1)30);") and found.cost() == 4

  moved = found.rearranged(70.0) else panic("a swap is cheaper")
  expect is_tree(moved.copies, "(((a1,b1)30,c1)0,d1);")
  expect found.rearranged(70.0, keep_root: true) is none
  expect explain("((a1,c1)40,b1);", hosts).rearranged(70.0, keep_root: true) is none
}

test "nothing is exchanged across the whole branch of a root that stays" {
  found = explain("((a1,c1)30,(b1,d1)30);", "((a,b),(c,d));")
  expect found.rearranged(70.0, keep_root: true) is none
}

test "the search goes on inside the root's two groups" {
  found = rooted("((a1,c1)40,b1,(c2,d2)30);", ["c2", "d2"])
  expect found.tally == Tally { duplications: 2, losses: 5 }

  better = found.rearranged(70.0, keep_root: true) else panic("a swap is cheaper")
  expect is_tree(better.copies, "(((a1,b1)0,c1)30,(c2,d2)30);")
  expect better.tally == Tally { duplications: 1, losses: 2 }
}

// The groups of the root's children, with their labels.
fn halves(tree: Tree) -> Map<List<Text>, Label> {
  (left, right) = tree.children(tree.root()) else return Map()
  Map.of([left, right], half => (leaf_names(tree, half).sorted(), tree.label(half)))
}

test "a root that stays keeps its two groups and their labels" (seed: u64) {
  var rng = random.new(seed)
  found = random_case(edit rng, 16, 8, ["10", "20:0.5", "30/40", "X[&&NHX:B=50]", "90"])
  better = found.rearranged(70.0, keep_root: true) else return
  expect halves(better.copies) == halves(found.copies)
}
