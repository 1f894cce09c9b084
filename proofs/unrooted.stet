// Shows that turning over the ancestors of a branch makes a tree with the same branches.

part of tree

spec fn rooted_children(shape: Shape, branch: Node, fork: Node) -> (Node, Node) {
  require branch < shape.root() and fork < shape.size() and shape.is_fork(fork)

  if fork == shape.root() { return (branch, across(shape, branch)) }
  if not is_upside_down(shape, branch, fork) { return (shape.left(fork), shape.right(fork)) }
  (
    if branch <= shape.left(fork) { shape.right(fork) } else { shape.left(fork) },
    across(shape, fork),
  )
}

// It's greater for a parent than for its children.
spec fn rooted_height(shape: Shape, branch: Node, node: Int) -> Size {
  if not 0 <= node < shape.size() { return 0 }
  if node == shape.root() { return 2 * shape.size() }
  if is_upside_down(shape, branch, node) { 2 * shape.root() - node } else { node }
}

proof fn parent_has_child(shape: Shape, branch: Node, node: Node) {
  require branch < shape.root() and node < shape.root()
  claim rooted_parent(shape, branch, node) is some(fork)
    and fork < shape.size()
    and shape.is_fork(fork)
    and rooted_height(shape, branch, node) < rooted_height(shape, branch, fork)
    and (rooted_children(shape, branch, fork).0 == node
      or rooted_children(shape, branch, fork).1 == node)
}

proof fn children_have_parent(shape: Shape, branch: Node, fork: Node) {
  require branch < shape.root() and fork < shape.size() and shape.is_fork(fork)

  spec one = rooted_children(shape, branch, fork).0
  spec other = rooted_children(shape, branch, fork).1
  claim one != other and one < shape.root() and other < shape.root()
  claim rooted_parent(shape, branch, one) == fork and rooted_parent(shape, branch, other) == fork
}

spec fn are_rooted_rows(written: Tree, branch: Node, rows: [Row]) -> Bool {
  branch < written.root() and rows.size == written.size() and every node, row in rows {
    row.parent == rooted_parent(written.shape, branch, node)
      and identical(row.label, rooted_label(written, branch, node))
  }
}

proof fn rooted_rows_are_valid(tree: UnrootedTree, branch: Node, rows: [Row]) {
  require are_rooted_rows(tree.written, branch, rows)

  spec shape = tree.written.shape.value
  spec heights = range_list(0, rows.size).map(node => rooted_height(shape, branch, node))
  claim is_valid_table(rows, heights)

  prove is_only_root(rows, shape.root())
  prove rises_to_parents(rows, heights)

  prove every node in 0..rows.size { has_child(rows, node) == shape.is_fork(node) } by {
    rows_have_children(tree.written, branch, rows, node)
  }

  prove has_named_leaves(rows)
  prove every node, row in rows {
    if row.parent is some(fork) {
      fork < rows.size and any sibling in 0..rows.size {
        sibling != node and rows[sibling].parent == fork and every other in 0..rows.size {
          rows[other].parent != fork or other == node or other == sibling
        }
      }
    }
  } by {
    fork = row.parent else 0
    rows_have_children(tree.written, branch, rows, fork)
    (one, other) = rooted_children(shape, branch, fork)
    prove rows[one].parent == fork and rows[other].parent == fork
  }
}

proof fn rows_have_children(written: Tree, branch: Node, rows: [Row], fork: Node) {
  require are_rooted_rows(written, branch, rows) and fork < rows.size

  spec shape = written.shape.value
  claim has_child(rows, fork) == shape.is_fork(fork)
  claim if shape.is_fork(fork) {
    (one, other) = rooted_children(shape, branch, fork)
    one != other
      and one < rows.size
      and other < rows.size
      and every node, row in rows { (row.parent == fork) == (node == one or node == other) }
  }

  if shape.is_fork(fork) { children_have_parent(shape, branch, fork) }
  prove every node, row in rows {
    if row.parent == fork {
      shape.is_fork(fork)
        and (rooted_children(shape, branch, fork).0 == node
          or rooted_children(shape, branch, fork).1 == node)
    }
  } by {
    parent_has_child(shape, branch, node)
  }
}

// `row_of` takes each node of `rooted` to its number in `written`.
spec fn is_rerooted_from(rooted: Tree, written: Tree, branch: Node, row_of: [Size]) -> Bool {
  branch < written.root()
    and rooted.size() == written.size()
    and is_numbering(row_of, written.size())
    and every node, row in row_of {
      rooted.is_leaf(node) == written.is_leaf(row)
        and (node == rooted.root()) == (row == written.root())
        and if rooted.children(node) is some((left, right)) {
          rooted_children(written.shape, branch, row) == (row_of[left], row_of[right])
            or rooted_children(written.shape, branch, row) == (row_of[right], row_of[left])
        }
    }
}

// Whether a leaf is under a node once the tree is rooted.
spec fn is_under(shape: Shape, branch: Node, node: Node, leaf: Node) -> Bool {
  require branch < shape.root() and node < shape.size()

  if is_upside_down(shape, branch, node) {
    not shape.contains(branch_above(shape, branch, node), leaf)
  } else {
    shape.contains(node, leaf)
  }
}

proof fn children_share_leaves(shape: Shape, branch: Node, fork: Node, leaf: Node) {
  require branch < shape.root() and fork < shape.size() and shape.is_fork(fork)
  require leaf < shape.size() and not shape.is_fork(leaf)
  claim is_under(shape, branch, fork, leaf)
    == (is_under(shape, branch, rooted_children(shape, branch, fork).0, leaf)
      or is_under(shape, branch, rooted_children(shape, branch, fork).1, leaf))
}

proof fn leaves_stay_on_their_side(
  rooted: Tree,
  written: Tree,
  branch: Node,
  row_of: [Size],
  node: Node,
  leaf: Node,
) {
  require is_rerooted_from(rooted, written, branch, row_of)
  require node < rooted.size() and leaf < rooted.size() and rooted.is_leaf(leaf)
  decreases node
  claim rooted.contains(node, leaf) == is_under(written.shape, branch, row_of[node], row_of[leaf])

  if rooted.children(node) is some((left, right)) {
    leaves_stay_on_their_side(rooted, written, branch, row_of, left, leaf)
    leaves_stay_on_their_side(rooted, written, branch, row_of, right, leaf)
    children_share_leaves(written.shape, branch, row_of[node], row_of[leaf])
  }
}

spec fn has_namesakes(rooted: Tree, written: Tree, row_of: [Size]) -> Bool {
  row_of.size == rooted.size() and every name: Text {
    if rooted.find_leaf(name) is some(leaf) {
      written.find_leaf(name) == row_of[leaf]
    } else {
      written.find_leaf(name) is none
    }
  }
}

proof fn node_keeps_side(rooted: Tree, written: Tree, branch: Node, row_of: [Size], node: Node) {
  require is_rerooted_from(rooted, written, branch, row_of)
    and has_namesakes(rooted, written, row_of)
  require node < rooted.root()

  spec below = Side { branch: node, is_below: true }
  spec side = Side {
    branch: branch_above(written.shape, branch, row_of[node]),
    is_below: not is_upside_down(written.shape, branch, row_of[node]),
  }

  claim is_same_side(rooted, below, written, side)

  prove every name: Text { is_on(rooted, below, name) == is_on(written, side, name) } by {
    if rooted.find_leaf(name) is some(leaf) {
      leaves_stay_on_their_side(rooted, written, branch, row_of, node, leaf)
    }
  }
}

// The root's two children stand for one branch.
pub proof fn halves_divide_alike(tree: Tree, node: Node, other: Tree, half: Node) {
  require half < other.root() and other.parent(half) == other.root()
  require is_same_division(tree, node, other, half)
  claim is_same_division(tree, node, other, other.shape.sibling(half))
}

proof fn rows_are_rerooted(written: Tree, branch: Node, rows: [Row], rooted: Tree, row_of: [Size]) {
  require are_rooted_rows(written, branch, rows) and is_made_from(rooted, rows, row_of)
  claim is_rerooted_from(rooted, written, branch, row_of)
  claim has_namesakes(rooted, written, row_of)

  prove every node, row in row_of {
    rooted.is_leaf(node) == written.is_leaf(row)
      and if rooted.children(node) is some((left, right)) {
        rooted_children(written.shape, branch, row) == (row_of[left], row_of[right])
          or rooted_children(written.shape, branch, row) == (row_of[right], row_of[left])
      }
  } by {
    rows_have_children(written, branch, rows, row)
    if rooted.children(node) is some((left, right)) {
      prove rows[row_of[left]].parent == row and rows[row_of[right]].parent == row
    }
  }

  prove every node, row in row_of { (node == rooted.root()) == (row == written.root()) }
  prove every node, row in row_of {
    if rooted.is_leaf(node) { rooted.label(node).name == written.label(row).name }
  }

  prove every name: Text {
    if rooted.find_leaf(name) is some(leaf) { written.find_leaf(name) == row_of[leaf] }
  }

  prove every name: Text {
    if written.find_leaf(name) is not none { rooted.find_leaf(name) is not none }
  } by {
    row = written.find_leaf(name) else 0
    prove row_of.has(row)
    leaf = row_of.find(row) else 0
    prove rooted.is_leaf(leaf) and rooted.label(leaf).name == name
  }
}

proof fn node_keeps_branch(
  tree: UnrootedTree,
  branch: Node,
  rows: [Row],
  rooted: Tree,
  row_of: [Size],
  node: Node,
) {
  require are_rooted_rows(tree.written, branch, rows) and is_made_from(rooted, rows, row_of)
  require node < rooted.root()
  claim row_of[node] < tree.written.root()
  claim is_same_branch(
    rooted,
    node,
    tree.written,
    branch_above(tree.written.shape, branch, row_of[node]),
  )
  claim if rooted.parent(node) == rooted.root() {
    is_same_division(rooted, node, tree.written, branch)
  }

  (written, row) = (tree.written, row_of[node])
  rows_are_rerooted(written, branch, rows, rooted, row_of)
  node_keeps_side(rooted, written, branch, row_of, node)
  prove is_same_division(rooted, node, written, branch_above(written.shape, branch, row))
  prove (rooted.parent(node) == rooted.root())
    == (rooted_parent(written.shape, branch, row) == written.root())
  prove identical(rooted.label(node), rooted_label(written, branch, row))
  if rooted.parent(node) == rooted.root() and branch_above(written.shape, branch, row) != branch {
    halves_divide_alike(rooted, node, written, row)
  }
}

// The node that a branch is above, once the tree is rooted.
spec fn node_below(shape: Shape, branch: Node, other: Node) -> Node {
  require branch < shape.root() and other < shape.root()

  if is_upside_down(shape, branch, other) { across(shape, other) } else { other }
}

proof fn branch_is_kept(
  tree: UnrootedTree,
  branch: Node,
  rows: [Row],
  rooted: Tree,
  row_of: [Size],
  kept: Node,
) {
  require are_rooted_rows(tree.written, branch, rows) and is_made_from(rooted, rows, row_of)
  require kept < tree.written.root()
  claim any node in 0..rooted.root() { is_same_branch(rooted, node, tree.written, kept) }

  written = tree.written
  row = node_below(written.shape, branch, kept)
  prove row < written.root() and row_of.has(row)
  node = row_of.find(row) else 0
  rows_are_rerooted(written, branch, rows, rooted, row_of)
  prove node < rooted.root() and row_of[node] == row
  node_keeps_branch(tree, branch, rows, rooted, row_of, node)
  if branch_above(written.shape, branch, row) != kept {
    prove branch_above(written.shape, branch, row) == row and written.shape.sibling(row) == kept
    halves_divide_alike(rooted, node, written, row)
    prove support_of(written, row) == support_of(written, kept)
    prove identical(length_of(written, row), length_of(written, kept))
  }

  prove is_same_branch(rooted, node, written, kept)
}

proof fn rows_make_rooting(
  tree: UnrootedTree,
  branch: Node,
  rows: [Row],
  rooted: Tree,
  row_of: [Size],
) {
  require are_rooted_rows(tree.written, branch, rows) and is_made_from(rooted, rows, row_of)
  claim is_rooting(rooted, tree.written) and has_root_on(rooted, tree.written, branch)

  written = tree.written
  rows_are_rerooted(written, branch, rows, rooted, row_of)
  prove every node in 0..rooted.root() {
    (any kept in 0..written.root() { is_same_branch(rooted, node, written, kept) })
      and if rooted.parent(node) == rooted.root() {
        is_same_division(rooted, node, written, branch)
      }
  } by {
    node_keeps_branch(tree, branch, rows, rooted, row_of, node)
  }

  prove every kept in 0..written.root() {
    any node in 0..rooted.root() { is_same_branch(rooted, node, written, kept) }
  } by {
    branch_is_kept(tree, branch, rows, rooted, row_of, kept)
  }
}

spec fn is_marked_group(shape: Shape, marks: [Bool], mark: Bool, top: Node) -> Bool {
  marks.size == shape.size() and top < shape.root() and every node in 0..shape.size() {
    shape.is_fork(node) or shape.contains(top, node) == (marks[node] == mark)
  }
}

proof fn outgroups_are_marked(tree: Tree, outgroup: [Text], is_out: [Bool]) {
  require is_out.size == tree.size()
  require every name in outgroup { tree.find_leaf(name) is not none }
  require every node, it_is in is_out {
    not tree.is_leaf(node) or it_is == outgroup.has(tree.label(node).name)
  }

  claim every side: Side {
    is_outgroup(tree, side, outgroup)
      == is_marked_group(tree.shape, is_out, side.is_below, side.branch)
  }
}
