// Maps the nodes of one tree into another. A mapping is a list with a host for each node.

import ./shape { Node, Shape }

// Puts each fork in the lowest host that contains both of its children's hosts. The leaves' hosts
// have to be filled in already.
pub fn place_forks(copies: Shape, hosts: Shape, edit host_of: List<Node>) {
  proved require is_mapping(copies, hosts, host_of)
  claim is_lowest(copies, hosts, host_of) and respects_descent(copies, hosts, host_of)
  claim every node in 0..copies.size() {
    copies.is_fork(node) or host_of[node] == old host_of[node]
  }

  for node in 0..copies.size() {
    invariant is_mapping(copies, hosts, host_of)
    invariant every done in 0..node { is_lowest_at(copies, hosts, host_of, done) }

    if copies.is_fork(node) {
      host_of[node] = hosts.common_ancestor(host_of[copies.left(node)], host_of[copies.right(node)])
    }
  }

  prove every node in 0..copies.size() {
    every inner in copies.first_leaf(node)..node + 1 {
      hosts.contains(host_of[node], host_of[inner])
    }
  } by {
    contains_descendants(copies, hosts, host_of, node)
  }
}

pub spec fn is_mapping(copies: Shape, hosts: Shape, host_of: [Node]) -> Bool {
  host_of.size == copies.size() and every host in host_of { host < hosts.size() }
}

pub spec fn has_leaves_in_leaves(copies: Shape, hosts: Shape, host_of: [Node]) -> Bool {
  is_mapping(copies, hosts, host_of)
    and every node, host in host_of { copies.is_fork(node) or not hosts.is_fork(host) }
}

// No copy is mapped below the host of one of its descendants, or beside it.
pub spec fn respects_descent(copies: Shape, hosts: Shape, host_of: [Node]) -> Bool {
  is_mapping(copies, hosts, host_of) and every ancestor in 0..copies.size() {
    every node in 0..copies.size() {
      if copies.contains(ancestor, node) { hosts.contains(host_of[ancestor], host_of[node]) }
    }
  }
}

// Every leaf copy is in `cover` or one of its descendants.
pub spec fn covers_leaves(copies: Shape, hosts: Shape, host_of: [Node], cover: Node) -> Bool {
  is_mapping(copies, hosts, host_of)
    and cover < hosts.size()
    and every node, host in host_of { copies.is_fork(node) or hosts.contains(cover, host) }
}

pub spec fn is_lowest(copies: Shape, hosts: Shape, host_of: [Node]) -> Bool {
  is_mapping(copies, hosts, host_of)
    and every node in 0..copies.size() { is_lowest_at(copies, hosts, host_of, node) }
}

spec fn is_lowest_at(copies: Shape, hosts: Shape, host_of: [Node], node: Node) -> Bool {
  require is_mapping(copies, hosts, host_of) and node < copies.size()

  if not copies.is_fork(node) { return true }
  hosts.is_common_ancestor(host_of[node], host_of[copies.left(node)], host_of[copies.right(node)])
}

proof fn contains_descendants(copies: Shape, hosts: Shape, host_of: [Node], node: Node) {
  require is_lowest(copies, hosts, host_of) and node < copies.size()
  decreases node
  claim every inner in copies.first_leaf(node)..node + 1 {
    hosts.contains(host_of[node], host_of[inner])
  }

  if copies.is_fork(node) {
    contains_descendants(copies, hosts, host_of, copies.left(node))
    contains_descendants(copies, hosts, host_of, copies.right(node))
  }
}

pub proof fn cover_contains_forks(
  copies: Shape,
  hosts: Shape,
  host_of: [Node],
  cover: Node,
  node: Node,
) {
  require is_lowest(copies, hosts, host_of) and node < copies.size()
  decreases node
  claim if covers_leaves(copies, hosts, host_of, cover) { hosts.contains(cover, host_of[node]) }

  if copies.is_fork(node) {
    cover_contains_forks(copies, hosts, host_of, cover, copies.left(node))
    cover_contains_forks(copies, hosts, host_of, cover, copies.right(node))
  }
}
