// A tree with no root, and the ways to give it one.

part of tree

// It's kept as a rooted tree, whose root isn't a fork but just a point on a branch. So each other
// node stands for the branch above it, and the root's two children stand for the same one.
pub type UnrootedTree { internal readonly written: Tree }
  claim has_finite_branches(@written)

// Takes the root off, which joins its two branches into one. It fails only if the sum of their
// lengths is too large to be a finite number.
pub fn Tree.unrooted(self) -> UnrootedTree fails InvalidTree {
  claim never panics
  claim succeeds == has_finite_branches(self)
  claim if succeeds { identical(result.written, self) }

  if @children(@root()) is some((_, half)) and not is_finite(branch_label(self, half).length) {
    fail InvalidTree { row: none, flaw: :not_finite }
  }

  UnrootedTree { written: self }
}

// The leaves' names, in the order that they were written.
pub fn UnrootedTree.leaf_names(self) -> List<Text> { @written.leaves.keys() }

// Each branch goes by one of the nodes from 0 up to this number. Those are all but the last two,
// which are the root's right child and the root.
internal fn UnrootedTree.branch_count(self) -> Size {
  (_, right) = @written.children(@written.root()) else return 0
  right
}

pub type InvalidOutgroup = unknown_leaf(name: Text) | no_branch

InvalidOutgroup is Shown {
  fn text(self) -> Text {
    match self {
      :unknown_leaf(name) => "the outgroup has {name}, which isn't a leaf"
      :no_branch => "no branch divides exactly the outgroup from the other leaves"
    }
  }
}

// Roots the tree on the branch that divides exactly these leaves from the rest.
pub fn UnrootedTree.rooted_by(self, outgroup: [Text]) -> Tree fails InvalidOutgroup {
  claim never panics
  claim succeeds == any side: Side { is_outgroup(@written, side, outgroup) }
  claim if fails :unknown_leaf(name) { outgroup.has(name) and @written.find_leaf(name) is none }
  claim if fails :no_branch {
    every name in outgroup { @written.find_leaf(name) is not none }
  }

  claim if succeeds { is_rooting(result, @written) }
  claim if succeeds {
    any side: Side {
      is_outgroup(@written, side, outgroup) and has_root_on(result, @written, side.branch)
    }
  }

  var is_out = List.filled(@written.size(), false)
  for name in outgroup {
    leaf = @written.find_leaf(name) else fail :unknown_leaf(name)
    is_out[leaf] = true
  }

  // The outgroup is below the branch, or else all the other leaves are.
  proof outgroups_are_marked(@written, outgroup, is_out)
  for is_below in [true, false] {
    if find_group(@written.shape, is_out, is_below) is some(branch) { return @rooted_at(branch) }
  }

  fail :no_branch
}

// Finds a node below the root whose leaves are exactly those with this mark.
fn find_group(shape: Shape, marks: [Bool], mark: Bool) -> Node? {
  require marks.size == shape.size()
  claim if result is some(top) { is_marked_group(shape, marks, mark, top) }
  claim every top in 0..shape.root() {
    if is_marked_group(shape, marks, mark, top) { result is not none }
  }

  is_wanted = List.filled_by(shape.size(), node => not shape.is_fork(node) and marks[node] == mark)
  prove every node in 0..shape.root() {
    if is_marked_group(shape, marks, mark, node) { is_wanted[shape.first_leaf(node)] }
  }

  top = shape.common_ancestor(try is_wanted.find(true), try is_wanted.find_last_where(it => it))
  for node in shape.first_leaf(top)..top + 1 {
    if not shape.is_fork(node) and not is_wanted[node] { return none }
  }

  if top == shape.root() { none } else { top }
}

// Roots the tree on the branch above a node. That node's ancestors are turned over, so that each
// hangs from the child that it had on the way there.
internal fn UnrootedTree.rooted_at(self, branch: Node) -> Tree {
  require branch < @written.root()
  claim never panics
  claim is_rooting(result, @written) and has_root_on(result, @written, branch)

  rows = List.filled_by(@written.size(), node => Row {
    label: rooted_label(@written, branch, node),
    parent: rooted_parent(@written.shape, branch, node),
  })

  proof rooted_rows_are_valid(self, branch, rows)
  (rooted, row_of) = from_rows(rows) catch _ { panic("rooting leaves a binary tree") }
  proof rows_make_rooting(self, branch, rows, rooted, row_of)
  rooted
}

// Whether rooting on `branch` hangs this node from what was its child.
fn is_upside_down(shape: Shape, branch: Node, node: Node) -> Bool {
  branch < node < shape.root() and shape.contains(node, branch)
}

// The branch that's above a node once the tree is rooted.
fn branch_above(shape: Shape, branch: Node, node: Node) -> Node {
  require node < shape.root()

  if not is_upside_down(shape, branch, node) { return node }
  if branch <= shape.left(node) { shape.left(node) } else { shape.right(node) }
}

// The node at the other end of the branch above this one, which is never the root.
fn across(shape: Shape, node: Node) -> Node {
  require node < shape.root()

  if shape.parent(node) == shape.root() { shape.sibling(node) } else { shape.parent(node) }
}

fn rooted_parent(shape: Shape, branch: Node, node: Node) -> Node? {
  require branch < shape.root() and node < shape.size()

  if node == shape.root() { return none }
  if node == branch or node == across(shape, branch) { return shape.root() }
  if is_upside_down(shape, branch, node) {
    branch_above(shape, branch, node)
  } else {
    across(shape, node)
  }
}

fn rooted_label(tree: Tree, branch: Node, node: Node) -> Label {
  require branch < tree.root() and node < tree.size()
  claim if has_finite_branches(tree) { is_valid_label(result) }
  claim not tree.is_leaf(node) or result.name == tree.label(node).name

  if node == tree.root() { return tree.label(node) }
  var label = branch_label(tree, branch_above(tree.shape, branch, node))
  if rooted_parent(tree.shape, branch, node) == tree.root() and label.length is some(length) {
    label.length = length / 2.0
  }

  // A node that's turned over has another group, so its name no longer fits.
  if not is_upside_down(tree.shape, branch, node) { label.name = tree.label(node).name }
  if not label.name.is_empty() { label.joined_supports = [] }
  label
}

// The supports and the length of the branch above a node, when the root is disregarded.
fn branch_label(tree: Tree, node: Node) -> Label {
  require node < tree.root()
  claim result.name.is_empty()
  claim if has_finite_branches(tree) { is_valid_label(result) }
  claim result.support == support_of(tree, node) and identical(result.length, length_of(tree, node))

  root = tree.root()
  if tree.shape.parent(node) != root { return Label { ..tree.label(node), name: "" } }

  left = tree.label(tree.shape.left(root))
  right = tree.label(tree.shape.right(root))
  length = match (left.length, right.length) {
    (some(one), some(other)) => one + other
    else => left.length else right.length
  }

  if right.support is some(support) and (left.support is not some(rival) or rival < support) {
    Label { ..right, name: "", length }
  } else {
    Label { ..left, name: "", length }
  }
}

// The leaves under a node, or else all the others.
pub data Side { branch: Node, is_below: Bool }

pub spec fn is_on(tree: Tree, side: Side, name: Str) -> Bool {
  side.branch < tree.size()
    and tree.find_leaf(name) is some(leaf)
    and tree.contains(side.branch, leaf) == side.is_below
}

pub spec fn is_same_side(tree: Tree, side: Side, other: Tree, twin: Side) -> Bool {
  side.branch < tree.root()
    and twin.branch < other.root()
    and every name: Text { is_on(tree, side, name) == is_on(other, twin, name) }
}

pub spec fn is_outgroup(tree: Tree, side: Side, outgroup: [Text]) -> Bool {
  side.branch < tree.root() and every name: Text { is_on(tree, side, name) == outgroup.has(name) }
}

// The branches above these two nodes divide the leaves in the same way.
pub spec fn is_same_division(tree: Tree, branch: Node, other: Tree, twin: Node) -> Bool {
  below = Side { branch, is_below: true }
  is_same_side(tree, below, other, Side { branch: twin, is_below: true })
    or is_same_side(tree, below, other, Side { branch: twin, is_below: false })
}

// The trees differ at most in their roots, their labels and the order of their children.
pub spec fn is_same_unrooted(tree: Tree, other: Tree) -> Bool {
  has_same_names(tree, other) and every branch in 0..tree.root() {
    any twin in 0..other.root() { is_same_division(tree, branch, other, twin) }
  }
}

// `rooted` has the leaves and the branches of `written`, and no others, and its root has the same
// label.
pub spec fn is_rooting(rooted: Tree, written: Tree) -> Bool {
  has_same_names(rooted, written)
    and rooted.size() == written.size()
    and identical(rooted.label(rooted.root()), written.label(written.root()))
    and (every node in 0..rooted.root() {
      any branch in 0..written.root() { is_same_branch(rooted, node, written, branch) }
    })
    and every branch in 0..written.root() {
      any node in 0..rooted.root() { is_same_branch(rooted, node, written, branch) }
    }
}

// It divides the same leaves, and has the same support. It has the same length too, or half of that
// if it's under the root.
pub spec fn is_same_branch(rooted: Tree, node: Node, written: Tree, branch: Node) -> Bool {
  is_same_division(rooted, node, written, branch)
    and rooted.label(node).support == support_of(written, branch)
    and if rooted.parent(node) == rooted.root() and length_of(written, branch) is some(length) {
      rooted.label(node).length == length / 2.0
    } else {
      rooted.label(node).length == length_of(written, branch)
    }
}

pub spec fn has_root_on(rooted: Tree, written: Tree, branch: Node) -> Bool {
  rooted.root() > 0 and every half in 0..rooted.root() {
    if rooted.parent(half) == rooted.root() { is_same_division(rooted, half, written, branch) }
  }
}

// Under the root, it's the higher of the two that are given.
pub spec fn support_of(tree: Tree, branch: Node) -> F64? {
  require branch < tree.root()

  own = tree.label(branch).support
  if tree.parent(branch) != tree.root() { return own }
  other = tree.label(tree.shape.sibling(branch)).support else return own
  if own is some(support) and support >= other { support } else { other }
}

// Under the root, it's the sum of those that are given.
pub spec fn length_of(tree: Tree, branch: Node) -> F64? {
  require branch < tree.root()

  if tree.parent(branch) != tree.root() { return tree.label(branch).length }
  (left, right) = (tree.shape.left(tree.root()), tree.shape.right(tree.root()))
  one = tree.label(left).length else return tree.label(right).length
  other = tree.label(right).length else return one
  one + other
}

// The root's whole branch. Either child of the root stands for it, and this is the right one.
pub spec fn root_branch(tree: Tree) -> Node {
  require tree.root() > 0

  tree.shape.right(tree.root())
}

// There's a branch above each node but the root, and the root's two children share one.
pub spec fn branches_in(tree: Tree) -> Int {
  if tree.root() == 0 { 0 } else { tree.size() - 2 }
}

pub spec fn has_finite_branches(tree: Tree) -> Bool {
  tree.root() == 0 or length_of(tree, root_branch(tree)) is not some(length) or length.is_finite()
}
