part of tree

spec fn is_smallest_cover(tree: Tree, node: Node, other: Tree, cover: Node) -> Bool {
  is_subgroup(tree, node, other, cover) and every wider in 0..other.size() {
    if is_subgroup(tree, node, other, wider) { other.contains(wider, cover) }
  }
}

proof fn lowest_is_smallest_cover(tree: Tree, other: Tree, covers: [Node], node: Node) {
  require mapping.is_lowest(tree.shape, other.shape, covers) and node < tree.size()
  require every leaf, cover in covers {
    if tree.is_leaf(leaf) { other.find_leaf(tree.label(leaf).name) == cover }
  }

  decreases node
  claim is_smallest_cover(tree, node, other, covers[node])

  if not tree.is_leaf(node) {
    (left, right) = (tree.shape.left(node), tree.shape.right(node))
    lowest_is_smallest_cover(tree, other, covers, left)
    lowest_is_smallest_cover(tree, other, covers, right)
    prove every wider in 0..other.size() {
      if is_subgroup(tree, node, other, wider) {
        is_subgroup(tree, left, other, wider) and is_subgroup(tree, right, other, wider)
      }
    }
  }
}

// Nothing below a twin has all of its leaves, since a fork has some on each side.
proof fn twin_is_smallest_cover(tree: Tree, node: Node, other: Tree, twin: Node, cover: Node) {
  require is_same_group(tree, node, other, twin) and is_smallest_cover(tree, node, other, cover)
  claim cover == twin

  leaf_is_covered(tree, node, other, twin, cover, other.shape.first_leaf(twin))
  if not other.is_leaf(twin) {
    leaf_is_covered(tree, node, other, twin, cover, other.shape.first_leaf(other.shape.right(twin)))
  }
}

proof fn leaf_is_covered(tree: Tree, node: Node, other: Tree, twin: Node, cover: Node, leaf: Node) {
  require is_subgroup(other, twin, tree, node) and is_subgroup(tree, node, other, cover)
  require leaf < other.size() and other.is_leaf(leaf) and other.contains(twin, leaf)
  claim other.contains(cover, leaf)
}
