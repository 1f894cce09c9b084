// Runs trees that are far larger and deeper than the other tests', as a user of the package would.

import random
import reconcile { Reconciliation, Rooting, Tally, Tree, UnrootedTree }

pub data Wrong { what: Text }

pub fn check(holds: Bool, what: Str) {
  if not holds { fail Wrong { what } }
}

// Each leaf branches off above the one before it, and every branch is weak.
fn ladder(names: [Text]) -> Tree {
  var text = "(".repeat(names.size - 1) + names[0]
  for name in names[1..] { text.add(",{name})0") }
  Tree.from_newick(text)
}

pub fn random_tree(edit rng: random.Rng, take subtrees: List<Text>) -> Tree {
  while subtrees.size > 1 {
    left = subtrees.swap_remove(rng.below(subtrees.size))
    right = subtrees.swap_remove(rng.below(subtrees.size))
    subtrees.push("({left},{right}){rng.below(101)}")
  }

  Tree.from_newick(subtrees[0])
}

fn opposite_ladders(size: Int) -> Reconciliation {
  names = List.filled_by(size, at => "{at}")
  host_names = Map<Text, Text>.of(names, name => (name, name))
  Reconciliation.new(ladder(names.reversed()), ladder(names), host_names)
}

fn check_deep_trees() {
  // Every fork but the lowest is a duplication in the root, so each leaf loses a copy at each level
  // above its host. The lowest fork is a shared split, which saves two.
  size = 200_000
  found = opposite_ladders(size)
  tally = found.tally
  check(tally.duplications == size - 2, "a deep tree's duplications")
  check(tally.losses == size * (size + 1) / 2 - 3, "a deep tree's losses")

  // The root host split with a copy for each leaf, apart from the two that share that split.
  check(found.copy_counts()[found.hosts.root()] == size - 1, "a deep tree's counts")

  // This is the search's slowest case, since each leaf has to pass all the others.
  check(opposite_ladders(2000).rearranged(50.0)?.cost() == 0, "turning a ladder over")
}

// These are the largest ladders whose losses are within the default limit.
fn check_the_longest_report() {
  found = opposite_ladders(4471)
  check(found.tally.losses == 9_997_153, "a long report's losses")

  // There's a line for the totals and the origin, and one for each fork and each loss.
  check(found.report().count("\n") == 2 + 4470 + 9_997_153, "a long report's lines")
}

fn check_a_large_family() {
  var rng = random.new(1)
  hosts = List.filled_by(1000, at => "host{at}")
  copies = List.filled_by(200_000, at => "copy{at}")
  host_names =
    Map<Text, Text>.of_pairs(List.filled_by(copies.size, at => (copies[at], hosts[at % 1000])))
  found =
    Reconciliation.new(random_tree(edit rng, copies), random_tree(edit rng, hosts), host_names)
  better = found.rearranged(70.0) else fail Wrong { what: "a random tree can be improved" }
  for host, count in better.copy_counts() {
    check(not better.hosts.is_leaf(host) or count == 200, "a replay's counts")
  }

  check(Tree.from_newick(better.copies.to_newick()) == better.copies, "reading a large tree back")
}

fn check_rooting_a_ladder() {
  numbers = List.filled_by(200_000, at => at + 1)
  hosts = ladder(numbers.map(number => "h{number}"))
  copies =
    UnrootedTree.from_newick(ladder(numbers.reversed().map(number => "g{number}")).to_newick())
  host_names = Map<Text, Text>.of(numbers, number => ("g{number}", "h{number}"))
  rootings = Rooting.list(copies, hosts, host_names)
  check(rootings.size == 399_997, "a ladder's branches")
  check(rootings[0].smaller_side() == ["g200000"] and rootings[0].cost == 0, "a ladder's best root")

  last = rootings.last_items(2)
  worst = Tally { duplications: 199_998, losses: 20_000_099_997 }
  check(last.flat_map(entry => entry.smaller_side()) == ["g1", "g2"], "a ladder's worst roots")
  check(last.all(entry => entry.tally == worst), "the events of a ladder's worst roots")
  check(Reconciliation.cheapest_rooting(copies, hosts, host_names).cost() == 0, "rooting a ladder")
}

// One tree is as deep as it can be, and in one host, where every root ties. The other is random.
fn check_rooting_a_million_copies() {
  var rng = random.new(2)
  names = List.filled_by(1_000_000, at => "copy{at}")
  for (tree, host_count) in [(ladder(names), 1), (random_tree(edit rng, names), 10_000)] {
    hosts = random_tree(edit rng, List.filled_by(host_count, at => "host{at}"))
    host_names = Map<Text, Text>.of(names, name => (name, "host{rng.below(host_count)}"))
    copies = tree.unrooted()
    rootings = Rooting.list(copies, hosts, host_names)
    found = Reconciliation.cheapest_rooting(copies, hosts, host_names)
    check(rootings.size == 1_999_997 and rootings[0].tally == found.tally, "a large tree's root")
    check(copies.rooted_by(rootings[0].smaller_side()).size() == tree.size(), "a large outgroup")
  }
}

fn check_tagging_a_ladder() {
  numbers = List.filled_by(200_000, at => at + 1)
  found = Reconciliation.new(
    ladder(numbers.reversed().map(number => "g{number}")),
    ladder(numbers.map(number => "h{number}")),
    Map<Text, Text>.of(numbers, number => ("g{number}", "h{number}")),
  )

  check((found.report() catch _ { "refused" }) == "refused", "refusing a ladder's report")
  text = found.to_nhx()
  check(text.count("D=Y") == 199_998 and text.count("D=N") == 1, "a ladder's tags")
}

fn check_tagging_a_million_copies() {
  var rng = random.new(3)
  names = List.filled_by(1_000_000, at => "copy{at}")
  hosts = random_tree(edit rng, List.filled_by(10_000, at => "'host:{at}'"))
  host_names = Map<Text, Text>.of(names, name => (name, "host:{rng.below(10_000)}"))
  for copies in [ladder(names), random_tree(edit rng, names)] {
    found = Reconciliation.new(copies, hosts, host_names)
    text = found.to_nhx()
    in_named_hosts = found.host_of.count(host => hosts.is_leaf(host))
    check(text.count(":S=host%3A") == in_named_hosts, "a large tree's hosts")
    check(text.count(":D=Y") == found.tally.duplications, "a large tree's duplications")
    check(Tree.from_newick(text) == copies, "reading a large tagged tree back")
  }
}

fn main() {
  check_deep_trees()
  check_the_longest_report()
  check_a_large_family()
  check_rooting_a_ladder()
  check_rooting_a_million_copies()
  check_tagging_a_ladder()
  check_tagging_a_million_copies()
}
