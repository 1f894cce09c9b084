// The cheapest explanation of a tree of copies within a tree of hosts.

part rearrange, report, rooting, proofs/neighbors, proofs/rearrange, proofs/rooting

import printf
import ./events { Event }
import ./explanation { Costs, Tally }
import ./mapping
import ./nhx { Tags }
import ./search { Draft, End, Link, Swap }
import ./shape { Node, Shape }
import ./sides { Facts, Summary }
import ./tree { Label, Row, Side, Tree, UnrootedTree }

pub type InvalidHost = missing(leaf: Text) | unknown(leaf: Text, host: Text)

InvalidHost is Shown {
  fn text(self) -> Text {
    match self {
      :missing(leaf) => "no host is given for {leaf}"
      :unknown(leaf, host) => "the host of {leaf} is {host}, which isn't a leaf of the hosts' tree"
    }
  }
}

pub type Reconciliation {
  pub readonly copies: Tree,
  pub readonly hosts: Tree,
  // The host of each node of `copies`.
  pub readonly host_of: List<Node>,
  // Whether each node of `copies` is a duplication. The other ancestors are shared splits.
  pub readonly is_duplication: List<Bool>,
  pub readonly tally: Tally,
}
  // A copy is never mapped below the host of one of its descendants.
  claim mapping.respects_descent(@copies.shape, @hosts.shape, @host_of)
  claim mapping.is_lowest(@copies.shape, @hosts.shape, @host_of)
  claim mapping.has_leaves_in_leaves(@copies.shape, @hosts.shape, @host_of)
  // This history could have happened, and the tally is its own.
  claim explanation.is_explanation(@copies.shape, @hosts.shape, @host_of, @is_duplication)
  claim explanation.has_only_forced_duplications(@copies.shape, @host_of, @is_duplication)
  claim @tally.duplications == @is_duplication.count(it_is => it_is)
  claim @tally.losses
    == explanation.losses_in(@copies.shape, @hosts.shape, @host_of, @is_duplication)

Reconciliation is Equal

// `host_names` takes each leaf copy's name to its host's name. It may have other entries too, so
// one map can serve many trees.
pub fn Reconciliation.new(copies: Tree, hosts: Tree, host_names: Map<Text, Text>) -> Reconciliation
    fails InvalidHost {
  claim never panics except [explanation.too_many_losses]

  // It's refused only if some leaf copy has no leaf host.
  claim succeeds == has_hosts(copies, hosts, host_names)

  // Each leaf copy stays in the host that it was given.
  claim if succeeds {
    identical(result.copies, copies) and follows_map(result, hosts, host_names)
  }

  var host_of = List.filled(copies.size(), hosts.root())
  for node in 0..copies.size() {
    if not copies.is_leaf(node) { continue }
    leaf = copies.label(node).name
    host = host_names.get(leaf) else fail :missing(leaf)
    host_of[node] = hosts.find_leaf(host) else fail :unknown(leaf, host)
  }

  from_leaves(copies, hosts, host_of)
}

// Explains another tree, whose leaves are all in this one.
fn Reconciliation.with_copies(self, copies: Tree) -> Reconciliation {
  proved require tree.has_names_of(@copies, copies)
  claim never panics except [explanation.too_many_losses]
  claim identical(result.copies, copies) and identical(result.hosts, @hosts)
  claim has_leaves_of(self, result)

  var host_of = List.filled(copies.size(), @hosts.root())
  for node in 0..copies.size() {
    if not copies.is_leaf(node) { continue }
    leaf =
      @copies.find_leaf(copies.label(node).name) else panic("this tree has each of those leaves")
    host_of[node] = @host_of[leaf]
  }

  from_leaves(copies, @hosts, host_of)
}

// Only the leaves' entries in `host_of` matter.
fn from_leaves(copies: Tree, hosts: Tree, take host_of: List<Node>) -> Reconciliation {
  proved require mapping.has_leaves_in_leaves(copies.shape, hosts.shape, host_of)
  claim identical(result.copies, copies) and identical(result.hosts, hosts)
  claim explanation.has_same_leaves(copies.shape, result.host_of, old host_of)

  mapping.place_forks(copies.shape, hosts.shape, edit host_of)
  (is_duplication, tally) = explanation.explain(copies.shape, hosts.shape, host_of)
  Reconciliation { copies, hosts, host_of, is_duplication, tally }
}

// The host in which the first copy arose.
pub fn Reconciliation.origin(self) -> Node {
  // It's the lowest host that has all of the leaf copies.
  claim result < @hosts.size() and every host in @host_of { @hosts.contains(result, host) }
  claim every cover in 0..@hosts.size() {
    if mapping.covers_leaves(@copies.shape, @hosts.shape, @host_of, cover) {
      @hosts.contains(cover, result)
    }
  } by {
    mapping.cover_contains_forks(@copies.shape, @hosts.shape, @host_of, cover, @copies.root())
  }

  @host_of[@copies.root()]
}

pub fn Reconciliation.cost(self, costs: Costs = Costs {}) -> i128 {
  claim result == @tally.duplications * costs.duplication + @tally.losses * costs.loss

  @tally.cost(costs)
}

// Two deep trees can have a quadratic number of losses, which is more than memory can hold.
const default_max_losses = 10_000_000

pub data TooManyLosses { losses: Size, limit: Int }

TooManyLosses is Shown {
  fn text(self) -> Text {
    "can't list {@losses.with_noun("loss", "losses")}, since max_losses is {@limit.with_commas()}"
  }
}

// The origin, and every shared split, duplication and loss. Each lineage's events come in the order
// that they happened. It fails at once if there are more than `max_losses` losses, and a caller who
// raises that has to find the memory.
pub fn Reconciliation.events(self, max_losses: Int = default_max_losses) -> List<Event>
    fails TooManyLosses {
  claim fails == (@tally.losses > max_losses)
  claim if fails TooManyLosses { losses, limit } { losses == @tally.losses and limit == max_losses }

  // Whatever the trees, the list is no longer than the caller has allowed for.
  claim if succeeds { result.size <= max_losses + @copies.size() }

  claim if succeeds {
    every event in result { event.node < @copies.size() and event.host < @hosts.size() }
  }

  claim if succeeds {
    every event: Event {
      result.has(event)
        == events.has_happened(@copies.shape, @hosts.shape, @host_of, @is_duplication, event)
    }
  }

  claim if succeeds { events.is_in_order(@copies.shape, @hosts.shape, result) }
  claim if succeeds {
    result.count(event => event.kind is :duplication) == @tally.duplications
  }

  claim if succeeds { result.count(event => event.kind is :loss) == @tally.losses }

  claim if succeeds {
    every host in 0..@hosts.size() {
      events.copies_in(@hosts.shape, result, host)
        == events.lineages_in(@copies.shape, @hosts.shape, @host_of, @is_duplication, host)
    }
  }

  // Replaying them yields exactly the observed number of copies in each host.
  claim if succeeds {
    every host in 0..@hosts.size() {
      if @hosts.is_leaf(host) {
        events.copies_in(@hosts.shape, result, host)
          == events.observed_in(@copies.shape, @host_of, host)
      }
    }
  }

  if @tally.losses > max_losses {
    fail TooManyLosses { losses: @tally.losses, limit: max_losses }
  }

  events.list(@copies.shape, @hosts.shape, @host_of, @is_duplication)
}

// The hosts that lost a copy along the branch above `node`, earliest first. Deep trees can have far
// more losses than nodes, and this visits them without holding them all.
pub fn Reconciliation.losses_above(self, node: Node) -> List<Node> {
  require node < @copies.size()
  claim every host in result { host < @hosts.size() }
  claim every host in 0..@hosts.size() {
    result.has(host)
      == events.is_loss(@copies.shape, @hosts.shape, @host_of, @is_duplication, node, host)
  }

  // Each is further from the root than the one before, so none is listed twice.
  claim every at in 1..result.size {
    @hosts.shape.depth(result[at - 1]) < @hosts.shape.depth(result[at])
  }

  // A copy is never said to be lost in a host that has one of its descendants.
  claim every host in result {
    every descendant in @copies.shape.first_leaf(node)..node + 1 {
      not @hosts.contains(host, @host_of[descendant])
    }
  }

  parent = @copies.parent(node) else return []
  events.branch_losses(
    @hosts.shape,
    @host_of[parent],
    @is_duplication[parent],
    node,
    @host_of[node],
  ).map(loss => loss.host)
}

// The number of copies that a replay of the events leaves in each node of `hosts`. For an ancestor,
// that's the number that it had when it split.
pub fn Reconciliation.copy_counts(self) -> List<Int> {
  claim result.size == @hosts.size()
  claim every host, count in result {
    count == events.copies_in(@hosts.shape, @events(@tally.losses), host)
  }

  claim every host, count in result {
    if @hosts.is_leaf(host) { count == events.observed_in(@copies.shape, @host_of, host) }
  }

  claim every host, count in result {
    count == events.lineages_in(@copies.shape, @hosts.shape, @host_of, @is_duplication, host)
  }

  // No host has a negative number of copies, and none outside the origin has any.
  claim every count in result { count >= 0 }
  claim every host, count in result { @hosts.contains(@origin(), host) or count == 0 }

  events.count_copies(@copies.shape, @hosts.shape, @host_of, @is_duplication)
}

// No other explanation of the same two trees and leaf hosts is cheaper, at any costs.
pub proof fn nothing_is_cheaper(
  found: Reconciliation,
  costs: Costs,
  host_of: [Node],
  is_duplication: [Bool],
) {
  require explanation.is_explanation(found.copies.shape, found.hosts.shape, host_of, is_duplication)
  require explanation.has_same_leaves(found.copies.shape, found.host_of, host_of)
  claim found.cost(costs)
    <= is_duplication.count(it_is => it_is) * costs.duplication
      + explanation.losses_in(found.copies.shape, found.hosts.shape, host_of, is_duplication)
        * costs.loss

  explanation.lowest_is_cheapest(
    found.copies.shape, found.hosts.shape, found.host_of, found.is_duplication, host_of,
    is_duplication,
  )
}

// The map takes each leaf copy to a leaf of `hosts`.
pub spec fn has_hosts(copies: Tree, hosts: Tree, host_names: Map<Text, Text>) -> Bool {
  every node in 0..copies.size() {
    if copies.is_leaf(node) {
      host_names.get(copies.label(node).name) is some(name) and hosts.find_leaf(name) is not none
    }
  }
}

// `found` is within `hosts`, and has each leaf copy in the host that the map gives.
pub spec fn follows_map(found: Reconciliation, hosts: Tree, host_names: Map<Text, Text>) -> Bool {
  identical(found.hosts, hosts) and every node, host in found.host_of {
    if found.copies.is_leaf(node) {
      host_names.get(found.copies.label(node).name) == hosts.label(host).name
    }
  }
}

// `whole` has each of the leaf copies in `other`, under the same name and in the same host.
pub spec fn has_leaves_of(whole: Reconciliation, other: Reconciliation) -> Bool {
  every node, host in other.host_of {
    if other.copies.is_leaf(node) {
      whole.copies.find_leaf(other.copies.label(node).name) is some(leaf)
        and whole.host_of[leaf] == host
    }
  }
}
