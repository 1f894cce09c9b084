// Lists what happened in an explanation one event at a time, and counts the copies that it leaves.

part proofs/replay

import ./explanation { is_explanation, losses_at, losses_in }
import ./mapping { has_leaves_in_leaves, is_mapping }
import ./shape { Node, Shape }

// `change` is the number of copies that the event adds to its host.
pub table Kind | change: Int {
  origin       | 1
  shared_split | 0
  duplication  | 1
  loss         | -1
}

// `node` is in the tree of copies, and `host` in the tree of hosts. A loss lies on the branch above
// each of them: `host` inherited a copy from the lineage that leads to `node`, and didn't keep it.
pub data Event { kind: Kind, node: Node, host: Node }

// Each lineage's events come in the order that they happened.
pub fn list(copies: Shape, hosts: Shape, host_of: [Node], is_duplication: [Bool]) -> List<Event> {
  proved require is_explanation(copies, hosts, host_of, is_duplication)
  proved require has_leaves_in_leaves(copies, hosts, host_of)
  claim every event in result { event.node < copies.size() and event.host < hosts.size() }
  claim every event: Event {
    result.has(event) == has_happened(copies, hosts, host_of, is_duplication, event)
  }

  claim is_in_order(copies, hosts, result)
  claim result.size <= losses_in(copies, hosts, host_of, is_duplication) + copies.size()
  claim result.count(event => event.kind is :duplication) == is_duplication.count(it_is => it_is)
  claim result.count(event => event.kind is :loss)
    == losses_in(copies, hosts, host_of, is_duplication)
  claim every host in 0..hosts.size() {
    copies_in(hosts, result, host) == lineages_in(copies, hosts, host_of, is_duplication, host)
  }

  claim every host in 0..hosts.size() {
    if not hosts.is_fork(host) {
      copies_in(hosts, result, host) == observed_in(copies, host_of, host)
    }
  }

  root = copies.root()
  var events: List<Event> = [Event { kind: :origin, node: root, host: host_of[root] }]
  for fork in reverse 0..copies.size() {
    invariant every event in events { event.node < copies.size() and event.host < hosts.size() }
    invariant every event in events {
      has_happened(copies, hosts, host_of, is_duplication, event) and fork_of(copies, event) >= fork
    }

    invariant every event: Event {
      if has_happened(copies, hosts, host_of, is_duplication, event)
          and fork_of(copies, event) >= fork {
        events.has(event)
      }
    }

    invariant is_in_order(copies, hosts, events)

    // Besides the losses, there's the origin and an event for each fork. Node 0 is a leaf.
    invariant events.size
      <= events.count(event => event.kind is :loss) + 1 + copies.size() - max(fork, 1)
    invariant events.count(event => event.kind is :duplication)
      == is_duplication[fork..].count(it_is => it_is)
    invariant events.count(event => event.kind is :loss) == range_list(fork, copies.size())
      .sum(done => losses_at(copies, hosts, host_of, is_duplication, done))
    invariant every host in 0..hosts.size() {
      copies_in(hosts, events, host)
        == reaches(hosts, host_of[root], host) + range_list(fork, copies.size())
          .sum(done => gain_at(copies, hosts, host_of, is_duplication, done, host))
    }

    if copies.is_fork(fork) {
      events.append(fork_events(copies, hosts, host_of, is_duplication, fork))
    }
  }

  prove every host in 0..hosts.size() {
    copies_in(hosts, events, host) == lineages_in(copies, hosts, host_of, is_duplication, host)
  } by {
    gains_add_up(copies, hosts, host_of, is_duplication, root, host)
  }

  events
}

// Returns the number of copies that a replay of the events would leave in each host. It doesn't
// visit the losses, since there can be a quadratic number of them.
pub fn count_copies(
  copies: Shape,
  hosts: Shape,
  host_of: [Node],
  is_duplication: [Bool],
) -> List<Int> {
  proved require is_explanation(copies, hosts, host_of, is_duplication)
  claim result.size == hosts.size()
  claim every host, count in result {
    count
      == if hosts.contains(host_of[copies.root()], host) {
        lineages_in(copies, hosts, host_of, is_duplication, host)
      } else {
        0
      }
  }

  // Going back in time, each leaf starts a lineage and each fork joins two. So the lineages that
  // arrived in a host are the leaves in it and below it, less the forks.
  var arrivals = List.filled(hosts.size(), 0), duplications = List.filled(hosts.size(), 0)
  for node, host in host_of {
    invariant every other, count in arrivals {
      count == starts_in(copies, host_of, node, other, other)
    }

    invariant every other, count in duplications {
      count == duplications_in(host_of, is_duplication, node, other)
    }

    arrivals[host] += if copies.is_fork(node) { -1 } else { 1 }
    if is_duplication[node] { duplications[host] += 1 }
  }

  for host in 0..hosts.size() {
    invariant every other, count in arrivals {
      count == starts_in(
        copies,
        host_of,
        copies.size(),
        if other < host { hosts.first_leaf(other) } else { other },
        other,
      )
    }

    if hosts.is_fork(host) {
      proof starts_add_up(copies, hosts, host_of, host)
      arrivals[host] += arrivals[hosts.left(host)] + arrivals[hosts.right(host)]
    }
  }

  origin = host_of[copies.root()]
  prove every host in 0..hosts.size() {
    if hosts.contains(origin, host) {
      arrivals[host] + duplications[host]
        == lineages_in(copies, hosts, host_of, is_duplication, host)
    }
  } by {
    starts_are_lineages(copies, hosts, host_of, is_duplication, host)
  }

  List.filled_by(hosts.size(), host => {
    if hosts.contains(origin, host) { arrivals[host] + duplications[host] } else { 0 }
  })
}

// The event at a fork, and then the losses on its two branches.
fn fork_events(
  copies: Shape,
  hosts: Shape,
  host_of: [Node],
  is_duplication: [Bool],
  fork: Node,
) -> List<Event> {
  proved require is_explanation(copies, hosts, host_of, is_duplication)
  proved require fork < copies.size() and copies.is_fork(fork)
  claim every event in result { event.node < copies.size() and event.host < hosts.size() }
  claim every event in result {
    has_happened(copies, hosts, host_of, is_duplication, event) and fork_of(copies, event) == fork
  }

  claim every event: Event {
    if has_happened(copies, hosts, host_of, is_duplication, event)
        and fork_of(copies, event) == fork {
      result.has(event)
    }
  }

  claim is_in_order(copies, hosts, result)
  claim result.size == 1 + losses_at(copies, hosts, host_of, is_duplication, fork)
  claim result.count(event => event.kind is :duplication)
    == if is_duplication[fork] { 1 } else { 0 }
  claim result.count(event => event.kind is :loss)
    == losses_at(copies, hosts, host_of, is_duplication, fork)
  claim every other in 0..hosts.size() {
    copies_in(hosts, result, other) == gain_at(copies, hosts, host_of, is_duplication, fork, other)
  }

  (left, right, host) = (copies.left(fork), copies.right(fork), host_of[fork])
  kind: Kind = if is_duplication[fork] { :duplication } else { :shared_split }
  left_losses = branch_losses(hosts, host, is_duplication[fork], left, host_of[left])
  right_losses = branch_losses(hosts, host, is_duplication[fork], right, host_of[right])
  prove left_losses.count(event => event.kind is :loss) == left_losses.size
  var events: List<Event> = [Event { kind, node: fork, host }]
  events.append(left_losses)
  events.append(right_losses)
  events
}

// Follows the branch above `node` down from its parent's host, `top`, to its own, `end`. Wherever
// the host splits on the way, the other side has lost its copy.
pub fn branch_losses(
  hosts: Shape,
  top: Node,
  follows_duplication: Bool,
  node: Node,
  end: Node,
) -> List<Event> {
  proved require top < hosts.size() and hosts.contains(top, end)
  proved require follows_duplication or end != top
  claim every event in result {
    event.kind is :loss and event.node == node and event.host < hosts.size()
  }

  claim every event in result {
    is_lost_between(hosts, top, follows_duplication, end, event.host)
  }

  claim every lost in 0..hosts.size() {
    if is_lost_between(hosts, top, follows_duplication, end, lost) {
      result.has(Event { kind: :loss, node, host: lost })
    }
  }

  claim every at, event in result {
    hosts.depth(event.host)
      == hosts.depth(branch_start(hosts, top, follows_duplication, end)) + at + 1
  }

  claim result.size
    == hosts.depth(end) - hosts.depth(branch_start(hosts, top, follows_duplication, end))
  claim every other in 0..hosts.size() {
    copies_in(hosts, result, other)
      == reaches(hosts, end, other)
        - reaches(hosts, branch_start(hosts, top, follows_duplication, end), other)
        + one_if(passes_through(hosts, top, follows_duplication, end, other))
  }

  start = branch_start(hosts, top, follows_duplication, end)
  var losses = List<Event>(), host = start
  for depth in hosts.depth(start)..hosts.depth(end) {
    invariant host < hosts.size() and hosts.contains(host, end) and hosts.depth(host) == depth
    invariant hosts.contains(start, host)
    invariant losses.size == hosts.depth(host) - hosts.depth(start)

    // Each loss so far is a real one, and none has been missed above this host.
    invariant every at, event in losses {
      is_lost_between(hosts, top, follows_duplication, end, event.host)
        and hosts.depth(event.host) == hosts.depth(start) + at + 1
    }

    invariant every other in 0..hosts.size() {
      if is_lost_between(hosts, top, follows_duplication, end, other)
          and not hosts.contains(host, other) {
        losses.has(Event { kind: :loss, node, host: other })
      }
    }

    invariant every other in 0..hosts.size() {
      copies_in(hosts, losses, other)
        == reaches(hosts, host, other)
          - reaches(hosts, start, other)
          + one_if(passes_through(hosts, start, true, host, other))
    }

    (kept, lost) = children_toward(hosts, host, end)
    losses.push(Event { kind: :loss, node, host: lost })
    host = kept
  }

  proof hosts.descendant_is_deeper(host, end)
  losses
}

// A shared split hands each of its branches to one of the host's children.
fn branch_start(hosts: Shape, top: Node, follows_duplication: Bool, end: Node) -> Node {
  proved require top < hosts.size() and (follows_duplication or hosts.is_fork(top))
  claim never panics

  if follows_duplication { top } else { children_toward(hosts, top, end).0 }
}

// Returns the child of `fork` that contains `node`, and then its other child.
fn children_toward(hosts: Shape, fork: Node, node: Node) -> (Node, Node) {
  proved require fork < hosts.size() and hosts.is_fork(fork)

  (left, right) = (hosts.left(fork), hosts.right(fork))
  if node <= left { (left, right) } else { (right, left) }
}

// Whether an event is part of this explanation.
pub spec fn has_happened(
  copies: Shape,
  hosts: Shape,
  host_of: [Node],
  is_duplication: [Bool],
  event: Event,
) -> Bool {
  Event { kind, node, host } = event
  if not is_mapping(copies, hosts, host_of) or is_duplication.size != copies.size() { return false }
  if node >= copies.size() { return false }

  match kind {
    :origin => node == copies.root() and host == host_of[node]
    :shared_split => copies.is_fork(node) and host == host_of[node] and not is_duplication[node]
    :duplication => copies.is_fork(node) and host == host_of[node] and is_duplication[node]
    :loss => is_loss(copies, hosts, host_of, is_duplication, node, host)
  }
}

// No event is listed twice, or after one that it led to.
pub spec fn is_in_order(copies: Shape, hosts: Shape, events: [Event]) -> Bool {
  every at, later in events {
    every before in 0..at {
      events[before] != later and not leads_to(copies, hosts, later, events[before])
    }
  }
}

// The two are on one lineage, and `earlier` happened first.
spec fn leads_to(copies: Shape, hosts: Shape, earlier: Event, later: Event) -> Bool {
  if earlier.node >= copies.size() or earlier.host >= hosts.size() or later.host >= hosts.size() {
    return false
  }

  if earlier.kind is :origin { return true }
  if earlier.node != later.node { return copies.contains(earlier.node, later.node) }

  // The losses above a node run from the top down, and then it divides.
  earlier.kind is :loss
    and (later.kind is not :loss or hosts.depth(earlier.host) < hosts.depth(later.host))
}

// A copy was lost in `host` on the branch above `node`.
pub spec fn is_loss(
  copies: Shape,
  hosts: Shape,
  host_of: [Node],
  is_duplication: [Bool],
  node: Node,
  host: Node,
) -> Bool {
  if not is_mapping(copies, hosts, host_of) or is_duplication.size != copies.size() { return false }
  if node >= copies.root() { return false }

  parent = copies.parent(node)
  is_lost_between(hosts, host_of[parent], is_duplication[parent], host_of[node], host)
}

// The lineage was in this host's parent when that split, and went on in the other child only.
spec fn is_lost_between(
  hosts: Shape,
  top: Node,
  follows_duplication: Bool,
  end: Node,
  host: Node,
) -> Bool {
  host < hosts.root()
    and passes_through(hosts, top, follows_duplication, end, hosts.parent(host))
    and not hosts.contains(host, end)
}

// `host` split while it held a lineage that runs from `top` to `end`. A lineage that began with a
// shared split wasn't there yet when `top` split.
spec fn passes_through(
  hosts: Shape,
  top: Node,
  follows_duplication: Bool,
  end: Node,
  host: Node,
) -> Bool {
  top < hosts.size()
    and hosts.contains(top, host)
    and hosts.contains(host, end)
    and host != end
    and (follows_duplication or host != top)
}

// What replaying means: an event changes the count in its host, and in all that descend from it.
pub spec fn copies_in(hosts: Shape, events: [Event], host: Int) -> Int {
  events.sum(event => if reaches(hosts, event.host, host) == 1 { event.kind.change } else { 0 })
}

// The number of leaf copies that are in a host.
pub spec fn observed_in(copies: Shape, host_of: [Node], host: Int) -> Int {
  require host_of.size == copies.size()

  range_list(0, copies.size()).count(node => not copies.is_fork(node) and host_of[node] == host)
}

// The number of lineages that a host held when it split, or that a leaf host holds today.
pub spec fn lineages_in(
  copies: Shape,
  hosts: Shape,
  host_of: [Node],
  is_duplication: [Bool],
  host: Node,
) -> Int {
  range_list(0, copies.size()).count(node => {
    ends_in(host_of, is_duplication, node, host)
      or is_carried(copies, hosts, host_of, is_duplication, node, host)
  })
}

// The branch above `node` ends in this host, in a leaf or a shared split. A duplication is over
// before its host splits, so it's counted as its two children.
spec fn ends_in(host_of: [Node], is_duplication: [Bool], node: Int, host: Node) -> Bool {
  host_of.get(node) == host and is_duplication.get(node) == false
}

// The branch above `node` runs on through this host.
spec fn is_carried(
  copies: Shape,
  hosts: Shape,
  host_of: [Node],
  is_duplication: [Bool],
  node: Int,
  host: Node,
) -> Bool {
  if not is_mapping(copies, hosts, host_of) or is_duplication.size != copies.size() { return false }
  if not 0 <= node < copies.root() { return false }

  parent = copies.parent(node)
  passes_through(hosts, host_of[parent], is_duplication[parent], host_of[node], host)
}

// The number of copies that `host` inherits from one copy in `source`, if nothing else happens.
spec fn reaches(hosts: Shape, source: Node, host: Int) -> Int {
  if source < hosts.size() and hosts.first_leaf(source) <= host <= source { 1 } else { 0 }
}
