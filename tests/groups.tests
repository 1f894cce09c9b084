import random
import reconcile { Tree, UnmatchedLeaf }
import ./cases { explain, groups_of }
import ./trees { random_newick }

test "groups match whatever the order of their leaves" {
  tree = Tree.from_newick("(((a,b),c),d)")
  expect tree.match_groups(Tree.from_newick("((b,a),(c,d))")) == [1, 0, 2, 3, none, 4, 6]
}

test "trees with different leaves can't be compared" {
  (two, three) = (Tree.from_newick("(a,b)"), Tree.from_newick("((a,b),c)"))
  expect two.match_groups(three) fails UnmatchedLeaf { name: "c" }
  expect three.match_groups(two) fails UnmatchedLeaf { name: "c" }
}

test "every shared group is found, and no other" (seed: u64) {
  var rng = random.new(seed)
  leaves = List.filled_by(1 + rng.below(8), at => "{at}")
  tree = Tree.from_newick(random_newick(edit rng, leaves))
  other = Tree.from_newick(random_newick(edit rng, leaves))
  twins = tree.match_groups(other)
  for node, group in groups_of(tree) { expect twins[node] == groups_of(other).find(group) }
}

test "matching shows which group a rearrangement replaced" {
  found = explain("(((a1,c1)10,b1)90,d1);", "(((a,b),c),d);")
  better = found.rearranged(70.0) else panic("a swap is cheaper")
  (before, after) = (found.copies, better.copies)
  expect after.to_newick() == "((c1,(a1,b1)0)90,d1);"

  twins = before.match_groups(after)
  for node, twin in twins {
    expect (twin is none) == (before.describe(node) == "ancestor(a1, c1)")
  }

  expect before.label(4).support == 90.0
  expect twins[4].map(twin => after.describe(twin)) == "ancestor(c1, a1)"
}
