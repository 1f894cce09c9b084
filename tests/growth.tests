// Two deep trees can have a quadratic number of losses. No call should hold more of them than its
// caller has allowed for.

import random
import reconcile { Reconciliation, Rooting, Tree }
import sim
import ./trees { ladder, numbered, opposite_ladders, random_newick }

test "counting the copies doesn't hold two million losses" {
  found = opposite_ladders(2000)
  expect found.tally.losses > 2_000_000
  expect sim.bytes_allocated(() => { _ = found.copy_counts() }) < 1_000_000
}

type Layout = ladder | reversed_ladder | shuffled_ladder | bushy

fn newick(layout: Layout, take names: List<Text>) -> Text {
  var rng = random.new(1)
  match layout {
    :ladder => {}
    :reversed_ladder => names.reverse()
    :shuffled_ladder => rng.shuffle(edit names)
    :bushy => return random_newick(edit rng, names)
  }

  ladder(names)
}

// Each host has one copy, of the same name.
data Family { copies: Text, hosts: Text, host_names: Map<Text, Text> }

fn Family.new(copies_layout: Layout, hosts_layout: Layout, leaves: Int) -> Family {
  names = numbered("", leaves)
  Family {
    copies: newick(copies_layout, names),
    hosts: newick(hosts_layout, names),
    host_names: Map.of(names, name => (name, name)),
  }
}

fn Family.explain(self) -> Reconciliation {
  Reconciliation.new(Tree.from_newick(@copies), Tree.from_newick(@hosts), @host_names)
}

// The memory that it takes to make every call whose answer is no larger than the trees.
fn bytes_used(family: Family) -> Int {
  sim.bytes_allocated(() => {
    found = family.explain()
    (copies, hosts) = (found.copies, found.hosts)
    _ = (copies.to_newick(), copies.describe(copies.root()), copies.match_groups(hosts))
    _ = (found.cost(), found.copy_counts(), found.losses_above(0), found.rearranged(70.0))
    _ = found.to_nhx()
  })
}

test "a history takes memory in step with its limit, however the trees are laid out" {
  // The limit is a few losses for each leaf.
  found = Family(each(Layout.all), each(Layout.all), 800).explain()
  bytes = sim.bytes_allocated(() => {
    _ = found.events(4 * 800) catch _ {}
    _ = found.report(4 * 800) catch _ {}
  })

  // That's 1 kB for each event that the limit allows.
  expect bytes < 1000 * 5 * 800
}

test "memory grows in step with the trees, however they're laid out" {
  (copies, hosts) = (each(Layout.all), each(Layout.all))

  // Eight times the leaves would take 64 times the memory if it were quadratic.
  expect bytes_used(Family(copies, hosts, 800)) < 12 * bytes_used(Family(copies, hosts, 100))
}

// A ladder's smaller sides have a quadratic number of names, so the list mustn't hold them.
fn bytes_to_root(family: Family) -> Int {
  copies = Tree.from_newick(family.copies).unrooted()
  (hosts, host_names) = (Tree.from_newick(family.hosts), family.host_names)
  sim.bytes_allocated(() => {
    _ = copies.rooted_by(Rooting.list(copies, hosts, host_names)[0].smaller_side())
    _ = Reconciliation.cheapest_rooting(copies, hosts, host_names)
  })
}

test "rooting takes memory in step with the trees, however they're laid out" {
  (copies, hosts) = (each(Layout.all), each(Layout.all))
  expect bytes_to_root(Family(copies, hosts, 800)) < 12 * bytes_to_root(Family(copies, hosts, 100))
}
