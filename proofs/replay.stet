part of events

// What a fork's events do for one leaf host: they trade its own copy for those of its children.
spec fn gain_at(copies: Shape, hosts: Shape, host_of: [Node], node: Int, leaf: Int) -> Int {
  if host_of.size != copies.size() { return 0 }
  if not 0 <= node < copies.size() or not copies.is_fork(node) { return 0 }

  reaches(hosts, host_of[copies.left(node)], leaf)
    + reaches(hosts, host_of[copies.right(node)], leaf)
    - reaches(hosts, host_of[node], leaf)
}

// So over a subtree, all that's left is its leaves.
proof fn gains_add_up(copies: Shape, hosts: Shape, host_of: [Node], top: Node, leaf: Node) {
  require is_mapping(copies, hosts, host_of) and has_leaves_in_leaves(copies, hosts, host_of)
  require top < copies.size() and leaf < hosts.size()
  decreases top
  claim reaches(hosts, host_of[top], leaf) + range_list(copies.first_leaf(top), top + 1)
      .sum(node => gain_at(copies, hosts, host_of, node, leaf))
    == range_list(copies.first_leaf(top), top + 1)
      .count(node => not copies.is_fork(node) and host_of[node] == leaf)

  if copies.is_fork(top) {
    gains_add_up(copies, hosts, host_of, copies.left(top), leaf)
    gains_add_up(copies, hosts, host_of, copies.right(top), leaf)
  }
}

// The change from a host's own events.
spec fn change_in(events: [Event], host: Int) -> Int {
  events.sum(event => if event.host == host { event.kind.change } else { 0 })
}

proof fn child_inherits(hosts: Shape, events: [Event], host: Node) {
  require host < hosts.root()
  claim copies_in(hosts, events, host)
    == copies_in(hosts, events, hosts.parent(host)) + change_in(events, host)
}

// The fork that an event is listed with. The origin comes before them all.
spec fn fork_of(copies: Shape, event: Event) -> Int {
  match event.kind {
    :origin => copies.size()
    :loss if event.node < copies.root() => copies.parent(event.node)
    else => event.node
  }
}
