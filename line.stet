// The line in which branches wait to be tried, as README.md's "Which swap is made" describes it.
// Each goes by the node below it.

part of search

// The front is the end of the list, since that's where branches join and leave.
type Line { from_back: List<Node> }

// Lines up every branch: those in a fork's first subtree, then those in its second, and then its
// own.
fn Line.of(order: Order) -> Line {
  claim never panics
  claim result.is_within(order.shape.size())
  claim every node in 0..order.shape.size() { result.has(node) }

  copies = order.shape.value
  var from_back = List<Node>(), subtrees: List<Node> = [copies.root()]
  from_back.reserve(copies.size())
  for done in 0..copies.size() {
    invariant every top in subtrees { top < copies.size() }
    invariant every node in from_back { node < copies.size() }
    invariant subtrees.sum(top => subtree_size(copies, top)) == copies.size() - done
    invariant every node in 0..copies.size() {
      from_back.has(node) or any top in subtrees { copies.contains(top, node) }
    }

    node = subtrees.pop() else panic("each node is in a subtree")
    from_back.push(node)
    if order.children(node) is some((first, second)) { subtrees.extend([first, second]) }
  }

  prove subtrees.is_empty()
  Line { from_back }
}

fn Line.size(self) -> Size { @from_back.size }

fn Line.take_front(edit self) -> Node? {
  // `stet add` needs this to see that the search ends.
  claim result is none or @size() < (old self).size()

  @from_back.pop()
}

// These branches have a new child or a new sibling, so they're worth another look.
fn Line.rejoin(edit self, swap: Swap) {
  claim every node: Node {
    @has(node) == ((old self).has(node) or is_next_to(swap, node))
  }

  Swap { kind, near, far } = swap
  match kind {
    :plain => @join_front([near.kept, far.moved, near.moved, far.fork])
    :root => @join_front([near.kept, far.moved, far.kept, near.moved, near.fork, far.fork])
  }
}

// The first of them will be the next to leave.
inline fn Line.join_front(edit self, branches: [Node]) {
  for node in reverse branches { @from_back.push(node) }
}

spec fn Line.has(self, node: Node) -> Bool { @from_back.has(node) }

spec fn Line.is_within(self, size: Int) -> Bool {
  every node in @from_back { node < size }
}

spec fn subtree_size(copies: Shape, node: Node) -> Int {
  claim result > 0

  if node < copies.size() { node - copies.first_leaf(node) + 1 } else { 1 }
}
