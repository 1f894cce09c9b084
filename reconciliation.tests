import ./tests/cases { explain }

// `rearranged` claims that no neighbor is cheaper, which would say nothing if no tree counted as
// one. So this makes a neighbor, with the number that each node had, and checks that it counts.
fn exchanged(found: Reconciliation, swap: Swap) -> (Reconciliation, List<Node>)? {
  tested claim if result is some((other, source_of)) {
    is_one_swap_away(found, other, swap, source_of)
  }

  if swap_for(found.copies, swap.near.moved, swap.far.moved) != swap { return none }
  var rows = List.filled_by(found.copies.size(), node => Row {
    label: found.copies.label(node),
    parent: found.copies.parent(node),
  })

  rows[swap.near.moved].parent = swap.far.fork
  rows[swap.far.moved].parent = swap.near.fork
  (other, source_of) = tree.from_rows(rows) catch _ { panic("a swap leaves a binary tree") }
  (found.with_copies(other), source_of)
}

fn swap_for(copies: Tree, going: Node, coming: Node) -> Swap? {
  if going >= copies.size() or coming >= copies.size() { return none }
  (near, far) = (try end_above(copies, going), try end_above(copies, coming))
  if far.kept == near.fork { return Swap { kind: :plain, near, far } }
  beyond = try end_above(copies, near.fork)
  if beyond.fork != copies.root() or beyond.kept != far.fork { return none }
  Swap { kind: :root, near, far }
}

fn end_above(copies: Tree, moved: Node) -> End? {
  End { fork: try copies.parent(moved), kept: copies.shape.sibling(moved), moved }
}

test "every swap makes a tree that the claims count as a neighbor" {
  found = explain("(((a1,c1),b1),(b2,a2))", "((a,b),c)")

  // These are all the nodes that have an uncle, and then the pairs across the root's whole branch.
  (going, coming) =
    each((0, 3), (1, 3), (2, 7), (3, 7), (5, 4), (6, 4), (2, 5), (2, 6), (5, 3), (6, 3))
  swap = swap_for(found.copies, going, coming) else panic("these two are across one branch")
  expect exchanged(found, swap) is not none
}
