part of explanation

// The lowest mapping has the fewest duplications and also the fewest losses, so it's the cheapest
// whatever each one costs.
pub proof fn lowest_is_cheapest(
  copies: Shape,
  hosts: Shape,
  host_of: [Node],
  is_duplication: [Bool],
  other: [Node],
  other_duplicates: [Bool],
) {
  require is_lowest(copies, hosts, host_of)
  require has_only_forced_duplications(copies, host_of, is_duplication)
  require is_explanation(copies, hosts, other, other_duplicates)
  require has_same_leaves(copies, host_of, other)
  claim is_duplication.count(it_is => it_is) <= other_duplicates.count(it_is => it_is)
  claim losses_in(copies, hosts, host_of, is_duplication)
    <= losses_in(copies, hosts, other, other_duplicates)

  prove every node in 0..copies.size() {
    if is_duplication[node] { other_duplicates[node] }
  } by {
    compare_subtrees(copies, hosts, host_of, is_duplication, other, other_duplicates, node)
  }

  compare_subtrees(copies, hosts, host_of, is_duplication, other, other_duplicates, copies.root())
  hosts.descendant_is_deeper(other[copies.root()], host_of[copies.root()])
}

// Any other explanation puts a node at least as high, and so can't avoid its duplication. Raising a
// node saves losses on the branch above it, but adds at least as many below it.
proof fn compare_subtrees(
  copies: Shape,
  hosts: Shape,
  host_of: [Node],
  is_duplication: [Bool],
  other: [Node],
  other_duplicates: [Bool],
  node: Node,
) {
  require is_lowest(copies, hosts, host_of)
  require has_only_forced_duplications(copies, host_of, is_duplication)
  require is_explanation(copies, hosts, other, other_duplicates)
  require has_same_leaves(copies, host_of, other)
  require node < copies.size()
  decreases node
  claim hosts.contains(other[node], host_of[node])
  claim if is_duplication[node] { other_duplicates[node] }
  claim losses_below(copies, hosts, host_of, is_duplication, node) + hosts.depth(host_of[node])
    <= losses_below(copies, hosts, other, other_duplicates, node) + hosts.depth(other[node])

  split_losses(copies, hosts, host_of, is_duplication, node)
  split_losses(copies, hosts, other, other_duplicates, node)
  if copies.is_fork(node) {
    compare_subtrees(
      copies,
      hosts,
      host_of,
      is_duplication,
      other,
      other_duplicates,
      copies.left(node),
    )
    compare_subtrees(
      copies,
      hosts,
      host_of,
      is_duplication,
      other,
      other_duplicates,
      copies.right(node),
    )
    prove hosts.contains(other[node], host_of[node])
    hosts.descendant_is_deeper(other[node], host_of[node])
  }
}

spec fn losses_below(
  copies: Shape,
  hosts: Shape,
  host_of: [Node],
  is_duplication: [Bool],
  top: Node,
) -> Int {
  require top < copies.size()

  range_list(copies.first_leaf(top), top + 1)
    .sum(node => losses_at(copies, hosts, host_of, is_duplication, node))
}

proof fn split_losses(
  copies: Shape,
  hosts: Shape,
  host_of: [Node],
  is_duplication: [Bool],
  node: Node,
) {
  require node < copies.size()
  claim losses_below(copies, hosts, host_of, is_duplication, node)
    == if copies.is_fork(node) {
      losses_below(copies, hosts, host_of, is_duplication, copies.left(node))
        + losses_below(copies, hosts, host_of, is_duplication, copies.right(node))
        + losses_at(copies, hosts, host_of, is_duplication, node)
    } else {
      0
    }
}

// A fork's count of losses is never negative.
pub proof fn depths_below_fork(hosts: Shape, host: Node, left: Node, right: Node) {
  require hosts.is_common_ancestor(host, left, right)
  claim left == host or hosts.depth(host) < hosts.depth(left)
  claim right == host or hosts.depth(host) < hosts.depth(right)

  hosts.descendant_is_deeper(host, left)
  hosts.descendant_is_deeper(host, right)
}
