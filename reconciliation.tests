// `rearranged` claims that no neighbor is cheaper, which would say nothing if no tree counted as
// one. So this makes a neighbor, with the number that each node had, and checks that it counts.
fn exchanged(found: Reconciliation, swap: Swap) -> (Reconciliation, List<Node>)? {
  tested claim if result is some((other, source_of)) {
    is_one_swap_away(found, other, swap, source_of)
  }

  if swap_for(found.copies, swap.moved, swap.uncle) != swap { return none }
  var rows = List.filled_by(found.copies.size(), node => Row {
    label: found.copies.label(node),
    parent: found.copies.parent(node),
  })

  rows[swap.moved].parent = swap.outer
  rows[swap.uncle].parent = swap.inner
  (other, source_of) = tree.from_rows(rows) catch _ { panic("a swap leaves a binary tree") }
  (found.with_copies(other), source_of)
}

fn swap_for(copies: Tree, moved: Node, uncle: Node) -> Swap? {
  if moved >= copies.size() or uncle >= copies.size() { return none }
  (inner, outer) = (try copies.parent(moved), try copies.parent(uncle))
  above = try copies.parent(inner)
  beside = sibling(copies, above, inner)
  if uncle != beside and (above != copies.root() or outer != beside) { return none }
  Swap { inner, outer, kept: sibling(copies, inner, moved), moved, uncle }
}

fn sibling(copies: Tree, parent: Node, node: Node) -> Node {
  (left, right) = copies.children(parent) else panic("a parent has children")
  if left == node { right } else { left }
}

test "every swap makes a tree that the claims count as a neighbor" {
  copies = Tree.from_newick("(((a1,c1),b1),(b2,a2))")
  host_names = Map<Text, Text>.of(["a1", "a2", "b1", "b2", "c1"], name => (name, name[..1]))
  found = Reconciliation.new(copies, Tree.from_newick("((a,b),c)"), host_names)

  // These are all the nodes that have an uncle, and then the pairs across the root's whole branch.
  (moved, uncle) =
    each((0, 3), (1, 3), (2, 7), (3, 7), (5, 4), (6, 4), (2, 5), (2, 6), (5, 3), (6, 3))
  swap = swap_for(copies, moved, uncle) else panic("these two are across one branch")
  expect exchanged(found, swap) is not none
}
