// Two deep trees can have a quadratic number of losses. No call should hold more of them than its
// caller has allowed for.

import random
import reconcile { Reconciliation, Rooting, Tree }
import sim
import ./cases { ladder, random_newick }

test "counting the copies doesn't hold two million losses" {
  names = List.filled_by(2000, at => "{at}")
  found = Reconciliation.new(
    Tree.from_newick(ladder(names.reversed())),
    Tree.from_newick(ladder(names)),
    Map<Text, Text>.of(names, name => (name, name)),
  )

  expect found.tally.losses > 2_000_000
  expect sim.bytes_allocated(() => { _ = found.copy_counts() }) < 1_000_000
}

type Layout = ladder | turned_ladder | shuffled_ladder | bushy

fn newick(layout: Layout, take names: List<Text>) -> Text {
  var rng = random.new(1)
  match layout {
    :ladder => {}
    :turned_ladder => names.reverse()
    :shuffled_ladder => rng.shuffle(edit names)
    :bushy => return random_newick(edit rng, names)
  }

  ladder(names)
}

// The memory that it takes to make every call whose answer is no larger than the trees.
fn bytes_used(copies_layout: Layout, hosts_layout: Layout, leaves: Int) -> Int {
  names = List.filled_by(leaves, at => "{at}")
  (copies_text, hosts_text) = (newick(copies_layout, names), newick(hosts_layout, names))
  host_names = Map<Text, Text>.of(names, name => (name, name))
  sim.bytes_allocated(() => {
    (copies, hosts) = (Tree.from_newick(copies_text), Tree.from_newick(hosts_text))
    _ = (copies.to_newick(), copies.describe(copies.root()), copies.match_groups(hosts))
    found = Reconciliation.new(copies, hosts, host_names)
    _ = (found.cost(), found.copy_counts(), found.losses_above(0), found.rearranged(70.0))
    _ = found.to_nhx()
  })
}

// The memory that it takes to ask for the whole history, with a limit of a few losses for each
// leaf.
fn bytes_to_list(copies_layout: Layout, hosts_layout: Layout, leaves: Int) -> Int {
  names = List.filled_by(leaves, at => "{at}")
  found = Reconciliation.new(
    Tree.from_newick(newick(copies_layout, names)),
    Tree.from_newick(newick(hosts_layout, names)),
    Map<Text, Text>.of(names, name => (name, name)),
  )

  sim.bytes_allocated(() => {
    _ = found.events(4 * leaves) catch _ {}
    _ = found.report(4 * leaves) catch _ {}
  })
}

test "a history takes memory in step with its limit, however the trees are laid out" {
  // That's 1 kB for each event that the limit allows.
  expect bytes_to_list(each(Layout.all), each(Layout.all), 800) < 1000 * 5 * 800
}

test "memory grows in step with the trees, however they're laid out" {
  (copies, hosts) = (each(Layout.all), each(Layout.all))

  // Eight times the leaves would take 64 times the memory if it were quadratic.
  expect bytes_used(copies, hosts, 800) < 12 * bytes_used(copies, hosts, 100)
}

// A ladder's smaller sides have a quadratic number of names, so the list mustn't hold them.
fn bytes_to_root(copies_layout: Layout, hosts_layout: Layout, leaves: Int) -> Int {
  names = List.filled_by(leaves, at => "{at}")
  copies = Tree.from_newick(newick(copies_layout, names)).unrooted()
  hosts = Tree.from_newick(newick(hosts_layout, names))
  host_names = Map<Text, Text>.of(names, name => (name, name))
  sim.bytes_allocated(() => {
    _ = copies.rooted_by(Rooting.list(copies, hosts, host_names)[0].smaller_side())
    _ = Reconciliation.cheapest_rooting(copies, hosts, host_names)
  })
}

test "rooting takes memory in step with the trees, however they're laid out" {
  (copies, hosts) = (each(Layout.all), each(Layout.all))
  expect bytes_to_root(copies, hosts, 800) < 12 * bytes_to_root(copies, hosts, 100)
}
