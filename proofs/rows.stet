part of tree

// Each row's children are exactly the rows that name it as their parent, in order.
spec fn are_children(rows: [Row], children: [(Size, Size)?]) -> Bool {
  children.size == rows.size
    and (every fork, pair in children {
      if pair is some((left, right)) {
        left < right < rows.size and rows[left].parent == fork and rows[right].parent == fork
      }
    })
    and every at, row in rows {
      if row.parent is some(fork) {
        fork < rows.size and children[fork] is some((left, right)) and (at == left or at == right)
      }
    }
}

// The stack of a walk down from the root, which trades the top row for its children at each step.
spec fn pending_after(root: Size, children: [(Size, Size)?], steps: Int) -> [Size] {
  if steps <= 0 { return [root] }

  before = pending_after(root, children, steps - 1)
  row = before.last() else return []
  rest = before[..before.size - 1]
  if row < children.size and children[row] is some((left, right)) {
    rest + [left, right]
  } else {
    rest
  }
}

// `order` is that whole walk, backward.
spec fn is_walk(root: Size, children: [(Size, Size)?], order: [Size]) -> Bool {
  order.size > 0
    and pending_after(root, children, order.size).size == 0
    and every node, row in order {
      row < children.size and pending_after(root, children, order.size - 1 - node).last() == row
    }
}

// Read backward, the walk's stack holds the subtrees that are waiting to be joined.
proof fn walk_is_postorder(root: Size, children: [(Size, Size)?], order: [Size], is_fork: [Bool]) {
  require is_walk(root, children, order) and is_fork.size == order.size
  require every node, row in order { is_fork[node] == (children[row] is not none) }
  claim is_postorder(is_fork)

  stack_counts_subtrees(root, children, order, is_fork, order.size)
  prove every size in 1..=is_fork.size { subtrees_in(is_fork, size) >= 1 } by {
    stack_counts_subtrees(root, children, order, is_fork, size)
  }
}

proof fn stack_counts_subtrees(
  root: Size,
  children: [(Size, Size)?],
  order: [Size],
  is_fork: [Bool],
  size: Int,
) {
  require is_walk(root, children, order) and is_fork.size == order.size and 0 <= size <= order.size
  require every node, row in order { is_fork[node] == (children[row] is not none) }
  decreases size
  claim subtrees_in(is_fork, size) == pending_after(root, children, order.size - size).size

  if size > 0 {
    stack_counts_subtrees(root, children, order, is_fork, size - 1)
  }
}

spec fn has_children_of_row(
  shape: Shape,
  children: [(Size, Size)?],
  order: [Size],
  node: Node,
) -> Bool {
  require node < shape.size() and order.size == shape.size() and order[node] < children.size

  not shape.is_fork(node)
    or (children[order[node]] is some((left, right))
      and left == order[shape.left(node)]
      and right == order[shape.right(node)])
}

// Each subtree adds just its own top row to the stack, so a fork finds its children's rows there.
proof fn subtree_follows_walk(
  root: Size,
  children: [(Size, Size)?],
  order: [Size],
  shape: Shape,
  top: Node,
) {
  require is_walk(root, children, order) and shape.size() == order.size and top < order.size
  require every node, row in order { shape.is_fork(node) == (children[row] is not none) }
  decreases top
  claim pending_after(root, children, order.size - 1 - top)
    == pending_after(root, children, order.size - shape.first_leaf(top)) + [order[top]]
  claim has_children_of_row(shape, children, order, top)

  if shape.is_fork(top) {
    subtree_follows_walk(root, children, order, shape, shape.left(top))
    subtree_follows_walk(root, children, order, shape, shape.right(top))
  }
}

// With no cycle, a walk that has run out of rows has reached them all.
proof fn reached_from_root(rows: [Row], heights: [Size], is_reached: [Bool], start: Size) {
  require rises_to_parents(rows, heights) and is_reached.size == rows.size and start < rows.size
  require every row, it_is in is_reached {
    it_is == (rows[row].parent is not some(parent) or is_reached[parent])
  }

  decreases (1 << 56) - heights[start]
  claim is_reached[start]

  if rows[start].parent is some(parent) { reached_from_root(rows, heights, is_reached, parent) }
}

proof fn shape_follows_rows(
  rows: [Row],
  root: Size,
  children: [(Size, Size)?],
  order: [Size],
  shape: Shape,
) {
  require is_only_root(rows, root) and are_children(rows, children)
  require is_walk(root, children, order) and shape.size() == order.size
  require every node, row in order { shape.is_fork(node) == (children[row] is not none) }
  claim rows[order[shape.root()]].parent is none
  claim every node in 0..shape.root() { rows[order[node]].parent == order[shape.parent(node)] }
  claim every node in 0..shape.size() {
    not shape.is_fork(node) or order[shape.left(node)] < order[shape.right(node)]
  }

  prove every node in 0..shape.size() { has_children_of_row(shape, children, order, node) } by {
    subtree_follows_walk(root, children, order, shape, node)
  }
}
