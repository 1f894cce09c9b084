// Orders a tree by its leaves' names, so that the way it was written can't steer the search.
//
// Of two children, the one that has the first name goes first. No two leaves share a name, so
// there are no ties.

import ./shape { Node, Shape }
import ./tree { Tree }

pub type Order {
  pub readonly shape: Frozen<Shape>,
  // Whether each node is a fork whose right child goes first.
  is_right_first: List<Bool>,
}
  claim @is_right_first.size == @shape.size()

pub fn Order.by_names(copies: Tree) -> Order {
  claim never panics
  claim identical(result.shape, copies.shape)

  var is_right_first = List.filled(copies.size(), false)
  var first_named = List.filled_by(copies.size(), node => Node(node))
  for node in 0..copies.size() {
    invariant every leaf in first_named { leaf < copies.size() }

    (left, right) = copies.children(node) else continue
    is_right_first[node] =
      copies.label(first_named[right]).name < copies.label(first_named[left]).name
    first_named[node] = first_named[if is_right_first[node] { right } else { left }]
  }

  Order { shape: copies.shape, is_right_first }
}

pub fn Order.children(self, node: Node) -> (Node, Node)? {
  require node < @shape.size()

  if not @shape.is_fork(node) { return none }
  (left, right) = (@shape.left(node), @shape.right(node))
  if @is_right_first[node] { (right, left) } else { (left, right) }
}
