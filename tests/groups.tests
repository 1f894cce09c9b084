import random
import reconcile { Tree, UnmatchedLeaf }
import ./cases { groups_of, random_newick }

test "groups match whatever the order of their leaves" {
  tree = Tree.from_newick("(((a,b),c),d)")
  expect tree.match_groups(Tree.from_newick("((b,a),(c,d))")) == [1, 0, 2, 3, none, 4, 6]
}

test "trees with different leaves can't be compared" {
  (two, three) = (Tree.from_newick("(a,b)"), Tree.from_newick("((a,b),c)"))
  expect two.match_groups(three) fails UnmatchedLeaf { name: "c" }
  expect three.match_groups(two) fails UnmatchedLeaf { name: "c" }
}

test "every shared group is found, and no other" (seed: u64) {
  var rng = random.new(seed)
  leaves = List.filled_by(1 + rng.below(8), at => "{at}")
  tree = Tree.from_newick(random_newick(edit rng, leaves))
  other = Tree.from_newick(random_newick(edit rng, leaves))
  twins = tree.match_groups(other)
  for node, group in groups_of(tree) { expect twins[node] == groups_of(other).find(group) }
}
