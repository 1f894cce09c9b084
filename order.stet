// Orders a tree by its leaves' names, so that the way it was written can't steer the search.
//
// Of two children, the one that has the first name goes first. No two leaves share a name, so
// there are no ties.

import ./shape { Node, Shape }
import ./tree { Tree }

// Says of each node whether it's a fork whose right child goes first.
pub fn turned_forks(copies: Tree) -> List<Bool> {
  claim never panics
  claim result.size == copies.size()

  var is_turned = List.filled(copies.size(), false)
  var first_named = List.filled_by(copies.size(), node => Node(node))
  for node in 0..copies.size() {
    invariant every leaf in first_named { leaf < copies.size() }

    (left, right) = copies.children(node) else continue
    is_turned[node] = copies.label(first_named[right]).name < copies.label(first_named[left]).name
    first_named[node] = first_named[if is_turned[node] { right } else { left }]
  }

  is_turned
}

pub fn children(copies: Shape, is_turned: [Bool], node: Node) -> (Node, Node)? {
  require node < copies.size() and is_turned.size == copies.size()

  if not copies.is_fork(node) { return none }
  (left, right) = (copies.left(node), copies.right(node))
  if is_turned[node] { (right, left) } else { (left, right) }
}

// Returns a stack of all the nodes. A fork comes off it after its first subtree and then its
// second.
pub fn lowest_on_top(copies: Shape, is_turned: [Bool]) -> List<Node> {
  require is_turned.size == copies.size()
  claim never panics
  claim every node in result { node < copies.size() }
  claim every node in 0..copies.size() { result.has(node) }

  var stack = List<Node>(), subtrees: List<Node> = [copies.root()]
  for done in 0..copies.size() {
    invariant every top in subtrees { top < copies.size() }
    invariant every node in stack { node < copies.size() }
    invariant subtrees.sum(top => subtree_size(copies, top)) == copies.size() - done
    invariant every node in 0..copies.size() {
      stack.has(node) or any top in subtrees { copies.contains(top, node) }
    }

    node = subtrees.pop() else panic("each node is in a subtree")
    stack.push(node)
    if children(copies, is_turned, node) is some((first, second)) {
      subtrees.extend([first, second])
    }
  }

  prove subtrees.is_empty()
  stack
}

spec fn subtree_size(copies: Shape, node: Node) -> Int {
  claim result > 0

  if node < copies.size() { node - copies.first_leaf(node) + 1 } else { 1 }
}
