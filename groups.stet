// Compares two trees that have the same leaves. A node's group is the set of leaves under it.

part of tree

pub data UnmatchedLeaf { name: Text }

UnmatchedLeaf is Shown {
  fn text(self) -> Text { "only one of the trees has the leaf {@name}" }
}

// For each node, returns the node of `other` that has the same group, if there is one.
pub fn Tree.match_groups(self, other: Tree) -> List<Node?> fails UnmatchedLeaf {
  claim if succeeds {
    result.size == @size() and every node, matched in result {
      if matched is some(twin) { is_same_group(self, node, other, twin) }
    }
  }

  // A group is in both trees if covering it there, and then covering that here, adds nothing.
  there = smallest_covers(self, other)
  back = smallest_covers(other, self)
  List.filled_by(@size(), node => if back[there[node]] == node { there[node] } else { none })
}

// For each node of `tree`, returns the lowest node of `other` that has all of its leaves.
fn smallest_covers(tree: Tree, other: Tree) -> List<Node> fails UnmatchedLeaf {
  claim if succeeds {
    result.size == tree.size()
      and every node, cover in result { is_subgroup(tree, node, other, cover) }
  }

  var covers = List.filled(tree.size(), other.root())
  for node in 0..tree.size() {
    if not tree.is_leaf(node) { continue }
    name = tree.label(node).name
    covers[node] = other.find_leaf(name) else fail UnmatchedLeaf { name }
  }

  mapping.place_forks(tree.shape, other.shape, edit covers)
  covers
}

// The two nodes have leaves of exactly the same names.
pub spec fn is_same_group(tree: Tree, node: Node, other: Tree, twin: Node) -> Bool {
  is_subgroup(tree, node, other, twin) and is_subgroup(other, twin, tree, node)
}

spec fn is_subgroup(tree: Tree, node: Node, other: Tree, cover: Node) -> Bool {
  node < tree.size() and cover < other.size() and every leaf in 0..tree.size() {
    if tree.is_leaf(leaf) and tree.contains(node, leaf) {
      other.find_leaf(tree.label(leaf).name) is some(namesake) and other.contains(cover, namesake)
    }
  }
}
