part of events

spec fn one_if(holds: Bool) -> Int {
  if holds { 1 } else { 0 }
}

// What a fork's events do for one host. They trade the copy that it would inherit from the fork for
// those from its children, and leave one for each lineage that it holds on the way to them.
spec fn gain_at(
  copies: Shape,
  hosts: Shape,
  host_of: [Node],
  is_duplication: [Bool],
  node: Int,
  host: Node,
) -> Int {
  if not is_mapping(copies, hosts, host_of) or is_duplication.size != copies.size() { return 0 }
  if not 0 <= node < copies.size() or not copies.is_fork(node) { return 0 }

  (top, left, right) = (host_of[node], host_of[copies.left(node)], host_of[copies.right(node)])
  reaches(hosts, left, host)
    + reaches(hosts, right, host)
    - reaches(hosts, top, host)
    + one_if(top == host and not is_duplication[node])
    + one_if(passes_through(hosts, top, is_duplication[node], left, host))
    + one_if(passes_through(hosts, top, is_duplication[node], right, host))
}

// So over a subtree, all that's left is the lineages that the host holds.
proof fn gains_add_up(
  copies: Shape,
  hosts: Shape,
  host_of: [Node],
  is_duplication: [Bool],
  top: Node,
  host: Node,
) {
  require is_explanation(copies, hosts, host_of, is_duplication)
  require has_leaves_in_leaves(copies, hosts, host_of)
  require top < copies.size() and host < hosts.size()
  decreases top
  claim reaches(hosts, host_of[top], host)
      + one_if(is_carried(copies, hosts, host_of, is_duplication, top, host))
      + range_list(copies.first_leaf(top), top + 1)
        .sum(node => gain_at(copies, hosts, host_of, is_duplication, node, host))
    == range_list(copies.first_leaf(top), top + 1).count(node => {
      ends_in(host_of, is_duplication, node, host)
        or is_carried(copies, hosts, host_of, is_duplication, node, host)
    })

  if copies.is_fork(top) {
    prove copies.parent(copies.left(top)) == top and copies.parent(copies.right(top)) == top
    gains_add_up(copies, hosts, host_of, is_duplication, copies.left(top), host)
    gains_add_up(copies, hosts, host_of, is_duplication, copies.right(top), host)
  }
}

// The change from a host's own events.
spec fn change_in(events: [Event], host: Int) -> Int {
  events.sum(event => if event.host == host { event.kind.change } else { 0 })
}

proof fn child_inherits(hosts: Shape, events: [Event], host: Node) {
  require host < hosts.root()
  claim copies_in(hosts, events, host)
    == copies_in(hosts, events, hosts.parent(host)) + change_in(events, host)
}

// The fork that an event is listed with. The origin comes before them all.
spec fn fork_of(copies: Shape, event: Event) -> Int {
  match event.kind {
    :origin => copies.size()
    :loss if event.node < copies.root() => copies.parent(event.node)
    else => event.node
  }
}
