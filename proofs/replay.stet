part of events

spec fn one_if(holds: Bool) -> Int {
  if holds { 1 } else { 0 }
}

// What a fork's events do for one host. They trade the copy that it would inherit from the fork for
// those from its children, and leave one for each lineage that it holds on the way to them.
spec fn gain_at(
  copies: Shape,
  hosts: Shape,
  host_of: [Node],
  is_duplication: [Bool],
  node: Int,
  host: Node,
) -> Int {
  if not is_mapping(copies, hosts, host_of) or is_duplication.size != copies.size() { return 0 }
  if not 0 <= node < copies.size() or not copies.is_fork(node) { return 0 }

  (top, left, right) = (host_of[node], host_of[copies.left(node)], host_of[copies.right(node)])
  reaches(hosts, left, host)
    + reaches(hosts, right, host)
    - reaches(hosts, top, host)
    + one_if(top == host and not is_duplication[node])
    + one_if(passes_through(hosts, top, is_duplication[node], left, host))
    + one_if(passes_through(hosts, top, is_duplication[node], right, host))
}

// So over a subtree, all that's left is the lineages that the host holds.
proof fn gains_add_up(
  copies: Shape,
  hosts: Shape,
  host_of: [Node],
  is_duplication: [Bool],
  top: Node,
  host: Node,
) {
  require is_explanation(copies, hosts, host_of, is_duplication)
  require has_leaves_in_leaves(copies, hosts, host_of)
  require top < copies.size() and host < hosts.size()
  decreases top
  claim reaches(hosts, host_of[top], host)
      + one_if(is_carried(copies, hosts, host_of, is_duplication, top, host))
      + range_list(copies.first_leaf(top), top + 1)
        .sum(node => gain_at(copies, hosts, host_of, is_duplication, node, host))
    == range_list(copies.first_leaf(top), top + 1).count(node => {
      ends_in(host_of, is_duplication, node, host)
        or is_carried(copies, hosts, host_of, is_duplication, node, host)
    })

  if copies.is_fork(top) {
    prove copies.parent(copies.left(top)) == top and copies.parent(copies.right(top)) == top
    gains_add_up(copies, hosts, host_of, is_duplication, copies.left(top), host)
    gains_add_up(copies, hosts, host_of, is_duplication, copies.right(top), host)
  }
}

// 1 for a leaf and -1 for a fork, if its host is one of those from `first` to `last`.
spec fn start_at(copies: Shape, host_of: [Node], node: Int, first: Int, last: Int) -> Int {
  if not 0 <= node < min(copies.size(), host_of.size) or not first <= host_of[node] <= last {
    return 0
  }

  if copies.is_fork(node) { -1 } else { 1 }
}

spec fn starts_in(copies: Shape, host_of: [Node], size: Int, first: Int, last: Int) -> Int {
  claim result.abs() <= max(size, 0)

  range_list(0, size).sum(node => start_at(copies, host_of, node, first, last))
}

spec fn is_duplicated_in(host_of: [Node], is_duplication: [Bool], node: Int, host: Int) -> Bool {
  host_of.get(node) == host and is_duplication.get(node) == true
}

spec fn duplications_in(host_of: [Node], is_duplication: [Bool], size: Int, host: Int) -> Int {
  range_list(0, size).count(node => is_duplicated_in(host_of, is_duplication, node, host))
}

proof fn starts_add_up(copies: Shape, hosts: Shape, host_of: [Node], host: Node) {
  require host < hosts.size() and hosts.is_fork(host)

  spec (size, left, right) = (copies.size(), hosts.left(host), hosts.right(host))
  claim starts_in(copies, host_of, size, hosts.first_leaf(host), host)
    == starts_in(copies, host_of, size, hosts.first_leaf(left), left)
      + starts_in(copies, host_of, size, hosts.first_leaf(right), right)
      + starts_in(copies, host_of, size, host, host)
}

// When a host split, it held the lineages that arrived in it, and one more for each duplication.
proof fn starts_are_lineages(
  copies: Shape,
  hosts: Shape,
  host_of: [Node],
  is_duplication: [Bool],
  host: Node,
) {
  require is_explanation(copies, hosts, host_of, is_duplication) and host < hosts.size()
  claim if hosts.contains(host_of[copies.root()], host) {
    lineages_in(copies, hosts, host_of, is_duplication, host)
      == starts_in(copies, host_of, copies.size(), hosts.first_leaf(host), host)
        + duplications_in(host_of, is_duplication, copies.size(), host)
  }

  starts_in_subtree(copies, hosts, host_of, is_duplication, copies.root(), host)
}

// That's true of each subtree too, apart from the branch above it.
proof fn starts_in_subtree(
  copies: Shape,
  hosts: Shape,
  host_of: [Node],
  is_duplication: [Bool],
  top: Node,
  host: Node,
) {
  require is_explanation(copies, hosts, host_of, is_duplication)
  require top < copies.size() and host < hosts.size()
  decreases top

  spec nodes = range_list(copies.first_leaf(top), top + 1)
  claim nodes.sum(node => start_at(copies, host_of, node, hosts.first_leaf(host), host))
      + nodes.count(node => is_duplicated_in(host_of, is_duplication, node, host))
      + one_if(is_carried(copies, hosts, host_of, is_duplication, top, host))
    == one_if(hosts.contains(host, host_of[top]) and host != host_of[top]) + nodes.count(node => {
      ends_in(host_of, is_duplication, node, host)
        or is_carried(copies, hosts, host_of, is_duplication, node, host)
    })

  if copies.is_fork(top) {
    prove copies.parent(copies.left(top)) == top and copies.parent(copies.right(top)) == top
    starts_in_subtree(copies, hosts, host_of, is_duplication, copies.left(top), host)
    starts_in_subtree(copies, hosts, host_of, is_duplication, copies.right(top), host)
  }
}

// The fork that an event is listed with. The origin comes before them all.
spec fn fork_of(copies: Shape, event: Event) -> Int {
  match event.kind {
    :origin => copies.size()
    :loss if event.node < copies.root() => copies.parent(event.node)
    else => event.node
  }
}
