// `rearranged` claims that no neighbor is cheaper, which would say nothing if no tree counted as
// one. So this makes a neighbor, with the number that each node had, and checks that it counts.
fn exchanged(found: Reconciliation, swap: Swap) -> (Reconciliation, List<Node>)? {
  tested claim if result is some((other, source_of)) {
    is_one_swap_away(found, other, swap, source_of)
  }

  if swap_for(found.copies, swap.moved) != swap { return none }
  var rows = List.filled_by(found.copies.size(), node => Row {
    label: found.copies.label(node),
    parent: found.copies.parent(node),
  })

  rows[swap.moved].parent = swap.outer
  rows[swap.uncle].parent = swap.inner
  (other, source_of) = tree.from_rows(rows) catch _ { panic("a swap leaves a binary tree") }
  (found.with_copies(other), source_of)
}

fn swap_for(copies: Tree, moved: Node) -> Swap? {
  if moved >= copies.size() { return none }
  inner = try copies.parent(moved)
  outer = try copies.parent(inner)
  Swap {
    inner,
    outer,
    kept: sibling(copies, inner, moved),
    moved,
    uncle: sibling(copies, outer, inner),
  }
}

fn sibling(copies: Tree, parent: Node, node: Node) -> Node {
  (left, right) = copies.children(parent) else panic("a parent has children")
  if left == node { right } else { left }
}

test "every swap makes a tree that the claims count as a neighbor" {
  copies = Tree.from_newick("(((a1,c1),b1),(b2,a2))")
  host_names = Map<Text, Text>.of(["a1", "a2", "b1", "b2", "c1"], name => (name, name[..1]))
  found = Reconciliation.new(copies, Tree.from_newick("((a,b),c)"), host_names)

  // These are all the nodes that have an uncle.
  swap = swap_for(copies, each(0, 1, 2, 3, 5, 6)) else panic("this node has an uncle")
  expect exchanged(found, swap) is not none
}
