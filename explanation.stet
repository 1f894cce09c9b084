// Says what an explanation is and what it costs, and proves that the lowest mapping is cheapest.
//
// An explanation gives each copy a host, and says which forks are duplications. The other forks are
// shared splits, where a copy was divided along with its host. The losses follow from those.

part proofs/cheapest

import ./mapping { is_lowest, is_mapping }
import ./shape { Node, Shape }

pub type Weight = Int where it >= 0

// A shared split is free. For a ratio such as 1.5 to 1, use 3 and 2.
pub data Costs { duplication: Weight = 1, loss: Weight = 1 }

pub data Tally { duplications: Size, losses: Size }

pub fn Tally.cost(self, costs: Costs) -> i128 {
  i128(@duplications) * costs.duplication + i128(@losses) * costs.loss
}

// Counts the events at one fork and on its two branches. `host` is the fork's host, which is the
// common ancestor of its children's hosts, `left` and `right`.
pub fn tally_fork(hosts: Shape, host: Node, left: Node, right: Node) -> Tally {
  require host < hosts.size() and left < hosts.size() and right < hosts.size()
  proved require hosts.is_common_ancestor(host, left, right)
  claim never panics

  proof depths_below_fork(hosts, host, left, right)

  // A copy leaves a sibling to be lost at each split of its host that it passes.
  passed = hosts.depth(left) + hosts.depth(right) - 2 * hosts.depth(host)
  if host == left or host == right {
    Tally { duplications: 1, losses: passed }
  } else {
    Tally { duplications: 0, losses: passed - 2 }
  }
}

// Returns which nodes have to be duplications, and the totals.
pub fn explain(copies: Shape, hosts: Shape, host_of: [Node]) -> (List<Bool>, Tally) {
  proved require is_lowest(copies, hosts, host_of)
  claim never panics except [too_many_losses]
  claim is_explanation(copies, hosts, host_of, result.0)
  claim has_only_forced_duplications(copies, host_of, result.0)
  claim result.1.duplications == result.0.count(it_is => it_is)
  claim result.1.losses == losses_in(copies, hosts, host_of, result.0)

  is_duplication = List.filled_by(copies.size(), node => is_forced(copies, host_of, node))
  var duplications: Size = 0, losses: Size = 0
  for node in 0..copies.size() {
    invariant duplications == is_duplication[..node].count(it_is => it_is)
    invariant losses
      == range_list(0, node).sum(done => losses_at(copies, hosts, host_of, is_duplication, done))

    if not copies.is_fork(node) { continue }
    tally =
      tally_fork(hosts, host_of[node], host_of[copies.left(node)], host_of[copies.right(node)])
    duplications += tally.duplications
    losses = Size.of(losses + tally.losses) else too_many_losses()
  }

  (is_duplication, Tally { duplications, losses })
}

// That takes two trees with hundreds of millions of nodes each.
pub fn too_many_losses() -> never { panic("there are over 2^56 losses") }

// A fork can't be a shared split if one of its children is still in the same host.
fn is_forced(copies: Shape, host_of: [Node], node: Node) -> Bool {
  require node < copies.size() and host_of.size == copies.size()

  copies.is_fork(node)
    and (host_of[node] == host_of[copies.left(node)]
      or host_of[node] == host_of[copies.right(node)])
}

pub spec fn has_only_forced_duplications(
  copies: Shape,
  host_of: [Node],
  is_duplication: [Bool],
) -> Bool {
  host_of.size == copies.size()
    and is_duplication.size == copies.size()
    and every node, it_is in is_duplication { it_is == is_forced(copies, host_of, node) }
}

// Any history that could have happened, however costly.
pub spec fn is_explanation(
  copies: Shape,
  hosts: Shape,
  host_of: [Node],
  is_duplication: [Bool],
) -> Bool {
  is_mapping(copies, hosts, host_of)
    and is_duplication.size == copies.size()
    and every node in 0..copies.size() {
      if copies.is_fork(node) {
        is_possible_fork(
          hosts,
          host_of[node],
          host_of[copies.left(node)],
          host_of[copies.right(node)],
          is_duplication[node],
        )
      } else {
        not is_duplication[node]
      }
    }
}

// Both copies stay within the host, and a shared split sends one to each of the host's children.
pub spec fn is_possible_fork(
  hosts: Shape,
  host: Node,
  left: Node,
  right: Node,
  is_duplication: Bool,
) -> Bool {
  if host >= hosts.size() { return false }
  if is_duplication {
    return hosts.contains(host, left) and hosts.contains(host, right)
  }

  if not hosts.is_fork(host) { return false }

  (one, other) = (hosts.left(host), hosts.right(host))
  (hosts.contains(one, left) and hosts.contains(other, right))
    or (hosts.contains(one, right) and hosts.contains(other, left))
}

pub spec fn losses_in(copies: Shape, hosts: Shape, host_of: [Node], is_duplication: [Bool]) -> Int {
  range_list(0, copies.size()).sum(node => losses_at(copies, hosts, host_of, is_duplication, node))
}

// The losses on a fork's two branches. There's one for each host that a branch goes down into,
// except for the first step after a shared split.
pub spec fn losses_at(
  copies: Shape,
  hosts: Shape,
  host_of: [Node],
  is_duplication: [Bool],
  node: Int,
) -> Int {
  if not is_mapping(copies, hosts, host_of) or is_duplication.size != copies.size() { return 0 }
  if not 0 <= node < copies.size() or not copies.is_fork(node) { return 0 }

  start = hosts.depth(host_of[node]) + if is_duplication[node] { 0 } else { 1 }
  (hosts.depth(host_of[copies.left(node)]) - start)
    + (hosts.depth(host_of[copies.right(node)]) - start)
}

// The cost of a fork that's in its children's common ancestor, with the losses on its two branches.
pub spec fn fork_cost(hosts: Shape, costs: Costs, host: Node, left: Node, right: Node) -> Int {
  if max(host, max(left, right)) >= hosts.size() { return 0 }

  passed = hosts.depth(left) + hosts.depth(right) - 2 * hosts.depth(host)
  if host == left or host == right {
    costs.duplication + passed * costs.loss
  } else {
    (passed - 2) * costs.loss
  }
}

pub spec fn has_same_leaves(copies: Shape, host_of: [Node], other: [Node]) -> Bool {
  host_of.size == copies.size()
    and other.size == copies.size()
    and every node in 0..copies.size() { copies.is_fork(node) or host_of[node] == other[node] }
}
