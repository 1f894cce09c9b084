// Explains both sides of every branch, each as a rooted tree of its own.
//
// A side is a leaf, or a fork that joins two smaller sides, and it's the same wherever the root is
// beyond it. So one pass up the tree and one pass down serve for every root.

part proofs/sides

import ./explanation { Tally, tally_fork, too_many_losses }
import ./mapping { is_mapping }
import ./shape { Node, Shape }
import ./tree { Side, Tree }

pub data Summary {
  // The lowest host that has all of this side's leaves.
  host: Node,
  tally: Tally,
  leaves: Size,
  // The leaf whose name comes first.
  first_named: Node,
}

// For the branch above each node but the root, returns the side below it and the side above it.
// Only the leaves' entries in `host_of` matter.
pub fn summarize(copies: Tree, hosts: Shape, host_of: [Node]) -> (List<Summary>, List<Summary>) {
  proved require is_mapping(copies.shape, hosts, host_of)
  claim never panics except [too_many_losses]
  claim result.0.size == copies.root() and are_summaries(copies, hosts, host_of, result.0, true, 0)
  claim result.1.size == copies.root() and are_summaries(copies, hosts, host_of, result.1, false, 0)

  root = copies.root()
  var below = List<Summary>()
  for node in 0..root {
    invariant below.size == node and are_summaries(copies, hosts, host_of, below, true, 0)

    below.push(
      if copies.children(node) is some((left, right)) {
        join(copies, hosts, below[left], below[right])
      } else {
        Summary {
          host: host_of[node],
          tally: Tally { duplications: 0, losses: 0 },
          leaves: 1,
          first_named: node,
        }
      }
    )
  }

  var above = copy below
  for node in reverse 0..root {
    invariant above.size == root and are_summaries(copies, hosts, host_of, above, false, node)

    (parent, beside) = (copies.shape.parent(node), below[copies.shape.sibling(node)])
    above[node] = if parent == root { beside } else { join(copies, hosts, above[parent], beside) }
  }

  (below, above)
}

// Explains the fork that has these two sides as its children.
pub fn join(copies: Tree, hosts: Shape, one: Summary, other: Summary) -> Summary {
  proved require max(one.host, other.host) < hosts.size()
  proved require max(one.first_named, other.first_named) < copies.size()
  proved require one.tally.duplications < one.leaves <= copies.size()
  proved require other.tally.duplications < other.leaves <= copies.size()
  claim never panics except [too_many_losses]
  claim is_summary(copies, result, joined(hosts, facts_in(copies, one), facts_in(copies, other)))

  host = hosts.common_ancestor(one.host, other.host)
  fork = tally_fork(hosts, host, one.host, other.host)
  losses = Size.of(one.tally.losses + other.tally.losses + fork.losses) else too_many_losses()
  duplications = one.tally.duplications + other.tally.duplications + fork.duplications
  is_first = copies.label(one.first_named).name < copies.label(other.first_named).name
  Summary {
    host,
    tally: Tally { duplications, losses },
    leaves: one.leaves + other.leaves,
    first_named: if is_first { one.first_named } else { other.first_named },
  }
}

// The side with fewer leaves, or of two equal sides, the one with the first name.
pub fn smaller(copies: Tree, one: Summary, other: Summary) -> Summary {
  proved require max(one.first_named, other.first_named) < copies.size()

  if one.leaves != other.leaves {
    return if one.leaves < other.leaves { one } else { other }
  }

  is_first = copies.label(one.first_named).name < copies.label(other.first_named).name
  if is_first { one } else { other }
}
