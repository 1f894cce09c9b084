// A tree with no root, and the ways to give it one.

part of tree

// It's kept as a rooted tree, whose root isn't a fork but just a point on a branch. So each other
// node stands for the branch above it, and the root's two children stand for the same one.
pub type UnrootedTree { internal readonly written: Tree }

// Takes the root off, which joins its two branches into one. It fails only if the sum of their
// lengths is too large to be a finite number.
pub fn Tree.unrooted(self) -> UnrootedTree fails InvalidTree {
  if @root() > 0 and not is_finite(branch_label(self, @root() - 1).length) {
    fail InvalidTree { row: none, flaw: :not_finite }
  }

  UnrootedTree { written: self }
}

// The leaves' names, in the order that they were written.
pub fn UnrootedTree.leaf_names(self) -> List<Text> { @written.leaves.keys() }

pub type InvalidOutgroup = unknown_leaf(name: Text) | no_branch

InvalidOutgroup is Shown {
  fn text(self) -> Text {
    match self {
      :unknown_leaf(name) => "the outgroup has {name}, which isn't a leaf"
      :no_branch => "no branch divides exactly the outgroup from the other leaves"
    }
  }
}

// Roots the tree on the branch that divides exactly these leaves from the rest.
pub fn UnrootedTree.rooted_by(self, outgroup: [Text]) -> Tree fails InvalidOutgroup {
  var is_out = List.filled(@written.size(), false)
  for name in outgroup {
    leaf = @written.find_leaf(name) else fail :unknown_leaf(name)
    is_out[leaf] = true
  }

  @rooted_at(find_division(@written.shape, is_out) else fail :no_branch)
}

// Finds a branch that has all of the marked leaves on one side, and all of the rest on the other.
fn find_division(shape: Shape, is_marked: [Bool]) -> Node? {
  require is_marked.size == shape.size()

  marked = count_leaves(shape, is_marked, true)
  others = count_leaves(shape, is_marked, false)
  root = shape.root()
  for node in 0..root {
    if marked[node] == marked[root] and others[node] == 0 { return node }
    if others[node] == others[root] and marked[node] == 0 { return node }
  }

  none
}

// For each node, the number of leaves under it that have this mark.
fn count_leaves(shape: Shape, marks: [Bool], mark: Bool) -> List<Size> {
  require marks.size == shape.size()

  var counts = List<Size>()
  for node in 0..shape.size() {
    counts.push(
      if shape.is_fork(node) {
        counts[shape.left(node)] + counts[shape.right(node)]
      } else if marks[node] == mark {
        1
      } else {
        0
      }
    )
  }

  counts
}

// Roots the tree on the branch above a node. That node's ancestors are turned over, so that each
// hangs from the child that it had on the way there.
internal fn UnrootedTree.rooted_at(self, branch: Node) -> Tree {
  require branch < @written.root()

  rows = List.filled_by(@written.size(), node => Row {
    label: rooted_label(@written, branch, node),
    parent: rooted_parent(@written.shape, branch, node),
  })

  Tree.new(rows) catch _ { panic("rooting leaves a binary tree") }
}

fn is_turned(shape: Shape, branch: Node, node: Node) -> Bool {
  branch < node < shape.root() and shape.contains(node, branch)
}

// The branch that's above a node once the tree is rooted.
fn branch_above(shape: Shape, branch: Node, node: Node) -> Node {
  require node < shape.root()

  if not is_turned(shape, branch, node) { return node }
  if branch <= shape.left(node) { shape.left(node) } else { shape.right(node) }
}

// The node at the other end of the branch above this one, which is never the root.
fn across(shape: Shape, node: Node) -> Node {
  require node < shape.root()

  if shape.parent(node) == shape.root() { shape.sibling(node) } else { shape.parent(node) }
}

fn rooted_parent(shape: Shape, branch: Node, node: Node) -> Node? {
  require branch < shape.root() and node < shape.size()

  if node == shape.root() { return none }
  if node == branch or node == across(shape, branch) { return shape.root() }
  if is_turned(shape, branch, node) {
    branch_above(shape, branch, node)
  } else {
    across(shape, node)
  }
}

fn rooted_label(tree: Tree, branch: Node, node: Node) -> Label {
  require branch < tree.root() and node < tree.size()

  if node == tree.root() { return tree.label(node) }
  var label = branch_label(tree, branch_above(tree.shape, branch, node))
  if rooted_parent(tree.shape, branch, node) == tree.root() and label.length is some(length) {
    label.length = length / 2.0
  }

  // A node that's turned over has another group, so its name no longer fits.
  if not is_turned(tree.shape, branch, node) { label.name = tree.label(node).name }
  if not label.name.is_empty() { label.joined_supports = [] }
  label
}

// The supports and the length of the branch above a node, when the root is disregarded.
fn branch_label(tree: Tree, node: Node) -> Label {
  require node < tree.root()

  root = tree.root()
  if tree.shape.parent(node) != root { return Label { ..tree.label(node), name: "" } }

  left = tree.label(tree.shape.left(root))
  right = tree.label(tree.shape.right(root))
  length = match (left.length, right.length) {
    (some(one), some(other)) => one + other
    else => left.length else right.length
  }

  if right.support is some(support) and (left.support is not some(rival) or rival < support) {
    Label { ..right, name: "", length }
  } else {
    Label { ..left, name: "", length }
  }
}
