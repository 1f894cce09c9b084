// Rearranges a random tree of a million copies, as it's written and as its mirror image.

import random
import reconcile { Reconciliation, Row, Tree }
import /tests/trees { numbered }
import ./helpers { Wrong, bootstrapped_tree, check, random_hosts }

// The same tree with each fork's children in the other order.
fn mirrored(tree: Tree) -> Tree {
  last = tree.root()
  Tree.new(List.filled_by(tree.size(), row => Row {
    label: tree.label(last - row),
    parent: tree.parent(last - row).map(parent => Size(last - parent)),
  }))
}

fn main() {
  var rng = random.new(4)
  names = numbered("copy", 1_000_000)
  (hosts, host_names) = random_hosts(edit rng, names, 10_000)
  copies = bootstrapped_tree(edit rng, names)
  found = Reconciliation.new(copies, hosts, host_names)
  better = found.rearranged(70.0) else fail Wrong { what: "a random tree can be improved" }
  other = Reconciliation.new(mirrored(copies), mirrored(hosts), host_names).rearranged(70.0)
    else fail Wrong { what: "its mirror image can be improved" }
  check(other.tally == better.tally, "a mirror image's events")
  for node, twin in better.copies.match_groups(other.copies) {
    check(
      twin is some(it) and other.copies.label(it) == better.copies.label(node),
      "a mirror image's groups",
    )
  }

  kept = found.rearranged(101.0, keep_root: true)
    else fail Wrong { what: "its halves can be improved" }
  half = copies.match_groups(kept.copies)[copies.shape.right(copies.root())]
  check(
    half is some(twin) and kept.copies.parent(twin) == kept.copies.root(),
    "a large tree's root",
  )
}
