// Runs trees that are far larger and deeper than the other tests', as a user of the package would.

import random
import reconcile { Reconciliation, Rooting, Tally, Tree, UnrootedTree }
import /tests/trees { by_number, ladder, numbered, opposite_ladders }
import ./helpers { Wrong, bootstrapped_tree, check, random_hosts }

fn check_explaining_a_ladder(found: Reconciliation) {
  // Every fork but the lowest is a duplication in the root, so each leaf loses a copy at each level
  // above its host. The lowest fork is a shared split, which saves two.
  size = 200_000
  tally = found.tally
  check(tally.duplications == size - 2, "a deep tree's duplications")
  check(tally.losses == size * (size + 1) / 2 - 3, "a deep tree's losses")

  // The root host split with a copy for each leaf, apart from the two that share that split.
  check(found.copy_counts()[found.hosts.root()] == size - 1, "a deep tree's counts")
}

// This is the search's slowest case, since each leaf has to pass all the others.
fn check_turning_a_ladder_over() {
  check(opposite_ladders(2000).rearranged(50.0)?.cost() == 0, "turning a ladder over")
}

// These are the largest ladders whose losses are within the default limit.
fn check_the_longest_report() {
  found = opposite_ladders(4471)
  check(found.tally.losses == 9_997_153, "a long report's losses")

  // There's a line for the totals and the origin, and one for each fork and each loss.
  check(found.report().count("\n") == 2 + 4470 + 9_997_153, "a long report's lines")
}

fn check_a_large_family() {
  var rng = random.new(1)
  hosts = numbered("host", 1000)
  copies = numbered("copy", 200_000)
  host_names =
    Map<Text, Text>.of_pairs(List.filled_by(copies.size, at => (copies[at], hosts[at % 1000])))
  found = Reconciliation.new(
    bootstrapped_tree(edit rng, copies),
    bootstrapped_tree(edit rng, hosts),
    host_names,
  )
  better = found.rearranged(70.0) else fail Wrong { what: "a random tree can be improved" }
  for host, count in better.copy_counts() {
    check(not better.hosts.is_leaf(host) or count == 200, "a replay's counts")
  }

  check(Tree.from_newick(better.copies.to_newick()) == better.copies, "reading a large tree back")
}

fn check_rooting_a_ladder(found: Reconciliation) {
  (copies, hosts) = (UnrootedTree.from_newick(found.copies.to_newick()), found.hosts)
  host_names = by_number(copies.leaf_names())
  rootings = Rooting.list(copies, hosts, host_names)
  check(rootings.size == 399_997, "a ladder's branches")
  check(rootings[0].smaller_side() == ["g200000"] and rootings[0].cost == 0, "a ladder's best root")

  last = rootings.last_items(2)
  worst = Tally { duplications: 199_998, losses: 20_000_099_997 }
  check(last.flat_map(entry => entry.smaller_side()) == ["g1", "g2"], "a ladder's worst roots")
  check(last.all(entry => entry.tally == worst), "the events of a ladder's worst roots")
  check(Reconciliation.cheapest_rooting(copies, hosts, host_names).cost() == 0, "rooting a ladder")
}

fn check_tagging_a_ladder(found: Reconciliation) {
  check((found.report() catch _ { "refused" }) == "refused", "refusing a ladder's report")
  text = found.to_nhx()
  check(text.count("D=Y") == 199_998 and text.count("D=N") == 1, "a ladder's tags")
}

fn check_rooting_a_million_copies(tree: Tree, hosts: Tree, host_names: Map<Text, Text>) {
  copies = tree.unrooted()
  rootings = Rooting.list(copies, hosts, host_names)
  found = Reconciliation.cheapest_rooting(copies, hosts, host_names)
  check(rootings.size == 1_999_997 and rootings[0].tally == found.tally, "a large tree's root")
  check(copies.rooted_by(rootings[0].smaller_side()).size() == tree.size(), "a large outgroup")
}

fn check_tagging_a_million_copies(copies: Tree, hosts: Tree, host_names: Map<Text, Text>) {
  found = Reconciliation.new(copies, hosts, host_names)
  text = found.to_nhx()
  in_named_hosts = found.host_of.count(host => hosts.is_leaf(host))
  check(text.count(":S=host%3A") == in_named_hosts, "a large tree's hosts")
  check(text.count(":D=Y") == found.tally.duplications, "a large tree's duplications")
  check(Tree.from_newick(text) == copies, "reading a large tagged tree back")
}

// One tree is as deep as it can be, and the other is random.
fn check_a_million_copies() {
  var rng = random.new(2)
  names = numbered("copy", 1_000_000)
  (deep, bushy) = (Tree.from_newick(ladder(names)), bootstrapped_tree(edit rng, names))
  (hosts, host_names) = random_hosts(edit rng, names, 10_000)
  check_tagging_a_million_copies(deep, hosts, host_names)
  check_tagging_a_million_copies(bushy, hosts, host_names)
  check_rooting_a_million_copies(bushy, hosts, host_names)

  // In one host, every root ties.
  (one_host, all_in_one) = random_hosts(edit rng, names, 1)
  check_rooting_a_million_copies(deep, one_host, all_in_one)
}

fn main() {
  ladders = opposite_ladders(200_000)
  check_explaining_a_ladder(ladders)
  check_rooting_a_ladder(ladders)
  check_tagging_a_ladder(ladders)
  check_turning_a_ladder_over()
  check_the_longest_report()
  check_a_large_family()
  check_a_million_copies()
}
