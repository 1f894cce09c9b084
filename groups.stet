// Compares two trees that have the same leaves. A node's group is the set of leaves under it.

part of tree

pub data UnmatchedLeaf { name: Text }

UnmatchedLeaf is Shown {
  fn text(self) -> Text { "only one of the trees has the leaf {@name}" }
}

// For each node, returns the node of `other` that has the same group, if there is one.
pub fn Tree.match_groups(self, other: Tree) -> List<Node?> fails UnmatchedLeaf {
  claim never panics
  claim succeeds == has_same_names(self, other)
  claim if succeeds {
    result.size == @size() and every node, matched in result {
      if matched is some(twin) { is_same_group(self, node, other, twin) }
    }
  }

  // No twin is missed.
  claim if succeeds {
    every node, matched in result {
      every twin in 0..other.size() {
        if is_same_group(self, node, other, twin) { matched == twin }
      }
    }
  }

  // A group is in both trees if covering it there, and then covering that here, adds nothing.
  there = smallest_covers(self, other)
  back = smallest_covers(other, self)
  prove every node in 0..@size() {
    every twin in 0..other.size() {
      if is_same_group(self, node, other, twin) { there[node] == twin and back[twin] == node }
    }
  } by {
    twin_is_smallest_cover(self, node, other, twin, there[node])
    twin_is_smallest_cover(other, twin, self, node, back[twin])
  }

  List.filled_by(@size(), node => if back[there[node]] == node { there[node] } else { none })
}

// For each node of `tree`, returns the lowest node of `other` that has all of its leaves.
fn smallest_covers(tree: Tree, other: Tree) -> List<Node> fails UnmatchedLeaf {
  claim succeeds == has_names_of(other, tree)
  claim if succeeds {
    result.size == tree.size()
      and every node, cover in result { is_smallest_cover(tree, node, other, cover) }
  }

  var covers = List.filled(tree.size(), other.root())
  for node in 0..tree.size() {
    if not tree.is_leaf(node) { continue }
    name = tree.label(node).name
    covers[node] = other.find_leaf(name) else fail UnmatchedLeaf { name }
  }

  mapping.place_forks(tree.shape, other.shape, edit covers)
  prove every node, cover in covers { is_smallest_cover(tree, node, other, cover) } by {
    lowest_is_smallest_cover(tree, other, covers, node)
  }

  covers
}

// The two nodes have leaves of exactly the same names.
pub spec fn is_same_group(tree: Tree, node: Node, other: Tree, twin: Node) -> Bool {
  is_subgroup(tree, node, other, twin) and is_subgroup(other, twin, tree, node)
}

spec fn is_subgroup(tree: Tree, node: Node, other: Tree, cover: Node) -> Bool {
  node < tree.size() and cover < other.size() and every leaf in 0..tree.size() {
    if tree.is_leaf(leaf) and tree.contains(node, leaf) {
      other.find_leaf(tree.label(leaf).name) is some(namesake) and other.contains(cover, namesake)
    }
  }
}

// `whole` has a leaf with the name of each of the leaves in `tree`.
pub spec fn has_names_of(whole: Tree, tree: Tree) -> Bool {
  every name: Text {
    tree.find_leaf(name) is none or whole.find_leaf(name) is not none
  }
}

pub spec fn has_same_names(tree: Tree, other: Tree) -> Bool {
  has_names_of(tree, other) and has_names_of(other, tree)
}
