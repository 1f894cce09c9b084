// Makes a tree from a table that has a row for each node.

part of tree

// One node of a tree that's given as a table. `parent` is another row's position.
pub data Row { label: Label = Label {}, parent: Size? = none }

pub type Flaw =
  | no_root
  | second_root
  | unknown_parent
  | cycle
  | one_child
  | too_many_children
  | unnamed_leaf
  | repeated_leaf(Text)
  | not_finite
  | unfit_joined_supports

Flaw is Shown {
  fn text(self) -> Text {
    match self {
      :no_root => "the tree has no root"
      :second_root => "the tree has a second root"
      :unknown_parent => "this node's parent isn't in the table"
      :cycle => "this node's ancestors form a cycle"
      :one_child => "this node has one child, but the tree has to be binary"
      :too_many_children =>
        "this node has over two children, but the tree has to be rooted and binary"
      :unnamed_leaf => "this leaf has no name"
      :repeated_leaf(name) => "two leaves are named {name}"
      :not_finite => "this node's support or length isn't a finite number"
      :unfit_joined_supports => "joined supports have to be two or more, on a node with no name and a support as high as each"
    }
  }
}

// `row` is none if no one row is at fault.
pub data InvalidTree { row: Size?, flaw: Flaw }

InvalidTree is Shown {
  fn text(self) -> Text {
    if @row is some(row) { "row {row}: {@flaw}" } else { "{@flaw}" }
  }
}

// Makes a tree from rows in any order. Of two children, the earlier row is the left one. The nodes
// are numbered afresh, so a node's number needn't be its row's.
pub fn Tree.new(rows: [Row]) -> Tree fails InvalidTree {
  claim never panics
  claim if succeeds {
    any row_of: List<Size> { is_made_from(result, rows, row_of) }
  }

  claim if fails InvalidTree { row: some(row), .. } { row < rows.size }

  // A table is refused only if it isn't a binary tree with named leaves and valid labels.
  claim every heights: List<Size> {
    if is_valid_table(rows, heights) { succeeds }
  }

  from_rows(rows).0
}

// Returns the tree, and the row of each of its nodes.
internal fn from_rows(rows: [Row]) -> (Tree, List<Size>) fails InvalidTree {
  claim never panics
  claim if fails InvalidTree { row: some(row), .. } { row < rows.size }
  claim if succeeds { is_made_from(result.0, rows, result.1) }
  claim every heights: List<Size> {
    if is_valid_table(rows, heights) { succeeds }
  }

  for row, Row { label, .. } in rows {
    if label_flaw(label) is some(flaw) { fail InvalidTree { row, flaw } }
  }

  root = find_root(rows)
  children = find_children(rows)
  order = postorder(rows, root, children)
  is_fork = order.map(row => children[row] is not none)
  proof walk_is_postorder(root, children, order, is_fork)
  shape = Shape.of(is_fork) else panic("a walk from one root makes one tree")
  proof shape_follows_rows(rows, root, children, order, shape)
  labels = order.map(row => rows[row].label)
  leaves = index_leaves(shape, labels, order)
  shared_names = find_shared_names(shape, labels, leaves)
  tree = Tree {
    shape: Frozen.of(shape),
    labels: Frozen.of(labels),
    leaves: Frozen.of(leaves),
    shared_names: Frozen.of(shared_names),
  }

  (tree, order)
}

fn label_flaw(label: Label) -> Flaw? {
  claim (result is none) == is_valid_label(label)

  Label { name, support, length, joined_supports: joined } = label
  if not is_finite(support)
      or not is_finite(length)
      or joined.any(number => not number.is_finite()) {
    return :not_finite
  }

  if joined.is_empty() { return none }

  // Anything else would be written as text that reads back as another label.
  highest = support else return :unfit_joined_supports
  if joined.size >= 2 and name.is_empty() and joined.all(number => number <= highest) {
    none
  } else {
    :unfit_joined_supports
  }
}

fn is_finite(number: F64?) -> Bool { number is not some(value) or value.is_finite() }

fn find_root(rows: [Row]) -> Size {
  claim if succeeds { is_only_root(rows, result) }
  claim if has_one_root(rows) { succeeds }
  claim if fails InvalidTree { row: some(row), .. } { row < rows.size }

  root = rows.find_where(row => row.parent is none)
    else fail InvalidTree { row: none, flaw: :no_root }
  for row in root + 1..rows.size {
    if rows[row].parent is none { fail InvalidTree { row, flaw: :second_root } }
  }

  root
}

fn find_children(rows: [Row]) -> List<(Size, Size)?> {
  claim if succeeds { are_children(rows, result) }
  claim if is_binary(rows) { succeeds }
  claim if fails InvalidTree { row: some(row), .. } { row < rows.size }

  var lefts: List<Size?> = List.filled(rows.size, none)
  var children: List<(Size, Size)?> = List.filled(rows.size, none)
  for row in 0..rows.size {
    invariant every fork, first in lefts {
      if first is some(left) { left < row and rows[left].parent == fork }
    }

    // A pair is the first two rows that named this parent.
    invariant every fork, pair in children {
      if pair is some((left, right)) {
        lefts[fork] == left and left < right < row and rows[right].parent == fork
      }
    }

    invariant every done in 0..row {
      if rows[done].parent is some(fork) {
        fork < rows.size
          and (lefts[fork] == done or (children[fork] is some((_, right)) and right == done))
      }
    }

    parent = rows[row].parent else continue
    if parent >= rows.size { fail InvalidTree { row, flaw: :unknown_parent } }
    if children[parent] is not none { fail InvalidTree { row: parent, flaw: :too_many_children } }
    if lefts[parent] is some(left) { children[parent] = (left, row) } else { lefts[parent] = row }
  }

  for row, left in lefts {
    if left is not none and children[row] is none { fail InvalidTree { row, flaw: :one_child } }
  }

  children
}

// Returns the rows in the order of their nodes.
fn postorder(rows: [Row], root: Size, children: [(Size, Size)?]) -> List<Size> {
  proved require is_only_root(rows, root) and are_children(rows, children)
  claim if fails InvalidTree { row: some(row), .. } { row < rows.size }
  claim if succeeds {
    is_numbering(result, rows.size) and is_walk(root, children, result)
  }

  claim every heights: List<Size> {
    if rises_to_parents(rows, heights) { succeeds }
  }

  var order = List<Size>(), is_reached = List.filled(rows.size, false)
  var pending: List<Size> = [root]
  for steps in 0..rows.size {
    invariant order.size == steps and is_reached.size == rows.size
    invariant is_reached.count(it_is => it_is) == steps
    invariant pending == pending_after(root, children, steps)
    invariant every step, row in order { pending_after(root, children, step).last() == row }
    invariant every row in order { row < rows.size }
    invariant every row in pending { row < rows.size }
    invariant order.all_distinct(row => row) and pending.all_distinct(row => row)
    invariant every row, it_is in is_reached { it_is == order.has(row) }
    invariant every row in pending { not is_reached[row] }

    // A row is found when its parent is reached, and then waits until it's reached itself.
    invariant every row, it_is in is_reached {
      (it_is or pending.has(row)) == (rows[row].parent is not some(parent) or is_reached[parent])
    }

    prove every heights: List<Size> {
      if pending.is_empty() and rises_to_parents(rows, heights) { is_reached.all(it_is => it_is) }
    } by {
      prove every start in 0..rows.size { is_reached[start] } by {
        reached_from_root(rows, heights, is_reached, start)
      }
    }

    // Every other row has a parent, so one that the root doesn't lead to hangs from a cycle.
    row = pending.pop() else fail InvalidTree { row: is_reached.find(false), flaw: :cycle }
    is_reached[row] = true
    order.push(row)
    if children[row] is some((left, right)) { pending.extend([left, right]) }
  }

  prove every it_is in is_reached { it_is }
  prove if pending.size > 0 { not is_reached[pending[0]] }
  prove pending.size == 0
  order.reverse()
  order
}

fn index_leaves(shape: Shape, labels: [Label], rows: [Size]) -> Map<Text, Node> {
  require labels.size == shape.size() and rows.size == shape.size()
  claim if fails InvalidTree { row: some(row), .. } { rows.has(row) }
  claim if succeeds { is_leaf_index(shape, labels, result) }
  claim succeeds == every node, label in labels {
    shape.is_fork(node)
      or (not label.name.is_empty()
        and every other in 0..node { shape.is_fork(other) or labels[other].name != label.name })
  }

  var leaves = Map<Text, Node>()
  for node, Label { name, .. } in labels {
    invariant every known, leaf in leaves {
      leaf < node and not shape.is_fork(leaf) and labels[leaf].name == known
    }

    if shape.is_fork(node) { continue }
    if name.is_empty() { fail InvalidTree { row: rows[node], flaw: :unnamed_leaf } }
    if leaves.has(name) {
      fail InvalidTree { row: rows[node], flaw: :repeated_leaf(name) }
    }

    leaves[name] = node
  }

  leaves
}

// The tree has a node for each row and no other, with that row's label and parent. Of two children,
// the one with the earlier row is on the left.
pub spec fn is_made_from(tree: Tree, rows: [Row], row_of: [Size]) -> Bool {
  tree.size() == rows.size
    and is_numbering(row_of, rows.size)
    and (every node, row in row_of { identical(tree.label(node), rows[row].label) })
    and (every node, row in row_of {
      if tree.parent(node) is some(parent) {
        rows[row].parent == row_of[parent]
      } else {
        rows[row].parent is none
      }
    })
    and every node in 0..tree.size() {
      if tree.children(node) is some((left, right)) {
        tree.parent(left) == node and tree.parent(right) == node and row_of[left] < row_of[right]
      } else {
        not has_child(rows, row_of[node])
      }
    }
}

// `heights` is any numbering that shows that there's no cycle.
pub spec fn is_valid_table(rows: [Row], heights: [Size]) -> Bool {
  has_one_root(rows)
    and is_binary(rows)
    and rises_to_parents(rows, heights)
    and has_named_leaves(rows)
    and every row in rows { is_valid_label(row.label) }
}

spec fn has_one_root(rows: [Row]) -> Bool {
  any root in 0..rows.size { is_only_root(rows, root) }
}

spec fn is_only_root(rows: [Row], root: Size) -> Bool {
  root < rows.size and every at, row in rows { (row.parent is none) == (at == root) }
}

// Each row but the root has a parent in the table, and exactly one sibling.
spec fn is_binary(rows: [Row]) -> Bool {
  every at, row in rows {
    if row.parent is some(parent) {
      parent < rows.size and any sibling in 0..rows.size {
        sibling != at and rows[sibling].parent == parent and every other in 0..rows.size {
          rows[other].parent != parent or other == at or other == sibling
        }
      }
    }
  }
}

spec fn rises_to_parents(rows: [Row], heights: [Size]) -> Bool {
  heights.size == rows.size and every at, row in rows {
    if row.parent is some(parent) { parent < rows.size and heights[at] < heights[parent] }
  }
}

spec fn has_named_leaves(rows: [Row]) -> Bool {
  every at, row in rows {
    has_child(rows, at)
      or (not row.label.name.is_empty() and every other in 0..rows.size {
        other == at or has_child(rows, other) or rows[other].label.name != row.label.name
      })
  }
}

pub spec fn has_child(rows: [Row], parent: Int) -> Bool {
  any row in rows { row.parent == parent }
}

// The list has each number below `size` exactly once.
pub spec fn is_numbering(numbers: [Size], size: Int) -> Bool {
  numbers.size == size
    and (every number in numbers { number < size })
    and numbers.all_distinct(number => number)
    and every number in 0..size { numbers.has(number) }
}
