// Cases that the other tests share.

import random
import reconcile { Label, Reconciliation, Tree }

// The first letter of each copy's name is its host's name, so a1 and a2 are in a.
pub fn explain(copies_newick: Str, hosts_newick: Str) -> Reconciliation {
  copies = Tree.from_newick(copies_newick)
  host_names = Map<Text, Text>.of(leaf_names(copies, copies.root()), name => (name, name[..1]))
  Reconciliation.new(copies, Tree.from_newick(hosts_newick), host_names)
}

pub fn leaf_names(tree: Tree, node: Int) -> List<Text> {
  (left, right) = tree.children(node) else return [tree.label(node).name]
  leaf_names(tree, left) + leaf_names(tree, right)
}

// Each node's group, as the sorted names of its leaves.
pub fn groups_of(tree: Tree) -> List<List<Text>> {
  List.filled_by(tree.size(), node => leaf_names(tree, node).sorted())
}

// Each group's label, which is all of a tree apart from the order of its children.
pub fn labels_by_group(tree: Tree) -> Map<List<Text>, Label> {
  var labels = Map<List<Text>, Label>()
  for node, group in groups_of(tree) { labels[group] = tree.label(node) }
  labels
}

pub fn is_tree(tree: Tree, newick: Str) -> Bool {
  labels_by_group(tree) == labels_by_group(Tree.from_newick(newick))
}

const mixed_supports: List<Text> = ["", "10", "40", "69.9", "70", "100"]

// Two random trees, with up to this many leaves each.
pub fn random_case(
  edit rng: random.Rng,
  max_copies: Int,
  max_hosts: Int,
  supports: [Text] = mixed_supports,
) -> Reconciliation {
  hosts = List.filled_by(1 + rng.below(max_hosts), at => "{Char(u8('a' + at))}")
  copies = List.filled_by(1 + rng.below(max_copies), at => "{hosts[rng.below(hosts.size)]}{at}")
  explain(random_newick(edit rng, copies, supports), random_newick(edit rng, hosts))
}

pub fn random_newick(
  edit rng: random.Rng,
  take subtrees: List<Text>,
  supports: [Text] = mixed_supports,
) -> Text {
  while subtrees.size > 1 {
    left = subtrees.swap_remove(rng.below(subtrees.size))
    right = subtrees.swap_remove(rng.below(subtrees.size))
    subtrees.push("({left},{right}){supports[rng.below(supports.size)]}")
  }

  subtrees[0]
}

// Each leaf branches off above the one before it, and every branch is weak.
pub fn ladder(names: [Text]) -> Text {
  var text = "(".repeat(names.size - 1) + names[0]
  for name in names[1..] { text.add(",{name})0") }
  text
}
