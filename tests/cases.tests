// Cases that the other tests share.

import random
import reconcile { Label, Reconciliation, Tree }
import ./trees { by_letter, mixed_supports, pick, random_newick }

// Each copy's host is its first letter.
pub fn explain(copies_newick: Str, hosts_newick: Str) -> Reconciliation {
  copies = Tree.from_newick(copies_newick)
  Reconciliation.new(
    copies,
    Tree.from_newick(hosts_newick),
    by_letter(leaf_names(copies, copies.root())),
  )
}

pub fn leaf_names(tree: Tree, node: Int) -> List<Text> {
  (left, right) = tree.children(node) else return [tree.label(node).name]
  leaf_names(tree, left) + leaf_names(tree, right)
}

// Each node's group, as the sorted names of its leaves.
pub fn groups_of(tree: Tree) -> List<List<Text>> {
  List.filled_by(tree.size(), node => leaf_names(tree, node).sorted())
}

// Each group's label, which is all of a tree apart from the order of its children.
pub fn labels_by_group(tree: Tree) -> Map<List<Text>, Label> {
  var labels = Map<List<Text>, Label>()
  for node, group in groups_of(tree) { labels[group] = tree.label(node) }
  labels
}

pub fn is_tree(tree: Tree, newick: Str) -> Bool {
  labels_by_group(tree) == labels_by_group(Tree.from_newick(newick))
}

// The text as it's written back, or else where and why it's refused.
pub fn rewritten(text: Str) -> Text {
  tree = Tree.from_newick(text) catch e { return "{e.line}:{e.column}: {e.message}" }
  tree.to_newick()
}

// The copies' names, and the text of their hosts' tree, with up to this many leaves each.
pub fn random_family(edit rng: random.Rng, max_copies: Int, max_hosts: Int) -> (List<Text>, Text) {
  hosts = List.filled_by(1 + rng.below(max_hosts), at => "{Char(u8('a' + at))}")
  copies = List.filled_by(1 + rng.below(max_copies), at => "{pick(edit rng, hosts)}{at}")
  (copies, random_newick(edit rng, hosts))
}

// Two random trees, with up to this many leaves each.
pub fn random_case(
  edit rng: random.Rng,
  max_copies: Int,
  max_hosts: Int,
  supports: [Text] = mixed_supports,
) -> Reconciliation {
  (copies, hosts) = random_family(edit rng, max_copies, max_hosts)
  explain(random_newick(edit rng, copies, supports), hosts)
}
