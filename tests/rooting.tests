import random
import reconcile { Costs, Reconciliation, Rooting, Tree, UnrootedTree }
import ./cases { groups_of, is_tree, labels_by_group, random_family }
import ./divisions { random_unrooted }
import ./trees { by_letter }

const four_hosts = "(((a,b),c),d);"

fn list(newick: Str, costs: Costs = Costs {}, hosts: Str = four_hosts) -> List<Rooting> {
  copies = UnrootedTree.from_newick(newick)
  Rooting.list(copies, Tree.from_newick(hosts), by_letter(copies.leaf_names()), costs)
}

fn cheapest(newick: Str, costs: Costs = Costs {}, hosts: Str = four_hosts) -> Reconciliation {
  copies = UnrootedTree.from_newick(newick)
  host_names = by_letter(copies.leaf_names())
  Reconciliation.cheapest_rooting(copies, Tree.from_newick(hosts), host_names, costs)
}

// Each entry's smaller side, duplications, losses and cost.
fn lines(rootings: [Rooting]) -> List<Text> {
  rootings.map(entry => {
    tally = entry.tally
    "{entry.smaller_side().join(" ")}: {tally.duplications}, {tally.losses}, {entry.cost}"
  })
}

test "every branch is listed once, cheapest first" {
  newick = "(a1,b1,(c1,d1)90);"
  expect Tree.from_newick(newick) fails _
  expect lines(list(newick))
    == ["d1: 0, 0, 0", "a1 b1: 1, 3, 4", "c1: 1, 3, 4", "a1: 2, 7, 9", "b1: 2, 7, 9"]
  expect list(newick, Costs { duplication: 3, loss: 2 }).map(entry => entry.cost)
    == [0, 9, 9, 20, 20]
  expect lines(list(newick, Costs { duplication: 0, loss: 0 }))
    == ["d1: 0, 0, 0", "a1 b1: 1, 3, 0", "c1: 1, 3, 0", "a1: 2, 7, 0", "b1: 2, 7, 0"]
}

test "ties go to the most even division, and then to the first name" {
  rootings = lines(list("((a3,b3),(b2,a2),(b1,a1));"))
  expect rootings == lines(list("(a3,b3,((a1,b1),(a2,b2)));")) and rootings.size == 9
  expect rootings[..3] == ["a1 b1: 2, 0, 2", "a2 b2: 2, 0, 2", "a3 b3: 2, 0, 2"]

  tied = list("((a1,b1),(a2,b2),((a3,b3),(a4,b4)));").filter(entry => entry.cost == 3)
  expect tied.size == 5 and tied[0].smaller_side() == ["a1", "a2", "b1", "b2"]
}

test "names go in the order of their bytes" {
  expect list("(aé,az,(a9,(a10,aZ)));").map(entry => entry.smaller_side().join(" "))
    == ["a10 aZ", "az aé", "a10", "a9", "aZ", "az", "aé"]
}

test "one leaf has no branch, and two have one" {
  expect list("a1;").is_empty()
  rootings = list("(a1:1,b1:3);")
  expect lines(rootings) == ["a1: 0, 0, 0"] and is_tree(rootings[0].tree(), "(a1:2,b1:2);")
}

test "the largest costs don't overflow" {
  most = Int.max_value()
  expect list("(a1,b1,(c1,d1));", Costs { duplication: most, loss: most })[4].cost == 9 * i128(most)
}

test "the cheapest rooting keeps the supports and lengths" {
  expect is_tree(cheapest("(a1,b1,(c1,d1)90);").copies, "(((a1,b1)90,c1),d1);")
  expect is_tree(cheapest("(a1:1,b1:3);").copies, "(a1:2,b1:2);")

  found = cheapest("((a1:1,b1:2)40/55:3,c1:4,(d1:5,d2:6)99:7)fam;")
  expect is_tree(found.copies, "(((a1:1,b1:2)40/55:3,c1:4)99:3.5,(d1:5,d2:6)99:3.5)fam;")
  expect found.tally.duplications == 1 and found.tally.losses == 0
}

test "a tree that was rooted wrongly gets a cheaper root" {
  newick = "((a1,b1)80:1,(c1,d1)60:3);"
  (rooted, hosts) = (Tree.from_newick(newick), Tree.from_newick(four_hosts))
  host_names = by_letter(["a1", "b1", "c1", "d1"])
  expect Reconciliation.new(rooted, hosts, host_names).cost() == 4

  copies = each(rooted.unrooted(), UnrootedTree.from_newick(newick))
  expect Rooting.list(copies, hosts, host_names).size == 5
  found = Reconciliation.cheapest_rooting(copies, hosts, host_names)
  expect is_tree(found.copies, "(((a1,b1)80:4,c1),d1);")
  expect is_tree(cheapest("((a1,b1),(c1,d1)40:3);").copies, "(((a1,b1)40:3,c1),d1);")
}

test "the cheapest rooting is rearranged like any other" {
  found = cheapest("(a1,c1,(b1,d1)30);")
  expect is_tree(found.copies, "(((a1,c1)30,b1),d1);") and found.cost() == 4
  expect found.rearranged(70.0)?.cost() == 0
  expect cheapest("(a1,c1,(b1,d1)95);").rearranged(70.0) is none
}

test "a tie is settled the same way, however the tree was written" {
  newick = each("((a3,b3),(b2,a2),(b1,a1));", "(a3,b3,((a1,b1),(a2,b2)));")
  expect is_tree(cheapest(newick).copies, "((a1,b1),((a2,b2),(a3,b3)));")
}

test "one leaf is its own cheapest rooting" {
  found = cheapest("a1:2;")
  expect found.copies == Tree.from_newick("a1:2;") and found.cost() == 0
}

test "a bad map is refused, even if there's no branch" {
  (copies, hosts) =
    (UnrootedTree.from_newick(each("(a1,b1,c1);", "c1;")), Tree.from_newick("(a,b)"))
  lacking = by_letter(["a1", "b1"])
  expect Rooting.list(copies, hosts, lacking) fails :missing("c1")
  expect Reconciliation.cheapest_rooting(copies, hosts, lacking) fails :missing("c1")

  stray = by_letter(["a1", "b1", "c1"])
  expect Rooting.list(copies, hosts, stray) fails :unknown("c1", "c")
  expect Reconciliation.cheapest_rooting(copies, hosts, stray) fails :unknown("c1", "c")
}

test "the list is what comes of rooting on each branch and explaining that tree" (seed: u64) {
  var rng = random.new(seed)
  (names, hosts) = random_family(edit rng, 14, 6)
  (model, text) = random_unrooted(edit rng, names)
  costs = Costs { duplication: rng.below(4), loss: rng.below(4) }
  rootings = list(text, costs, hosts)
  expect rootings.map(entry => entry.smaller_side()).sorted() == model.branches.keys().sorted()
  for entry in rootings {
    expect labels_by_group(entry.tree()) == model.rooted(entry.smaller_side())
    found = Reconciliation.new(entry.tree(), Tree.from_newick(hosts), by_letter(names))
    expect entry.tally == found.tally and entry.cost == found.cost(costs)
  }

  ranks = rootings.map(entry => {
    side = entry.smaller_side()
    unevenness = model.rest(side).size - side.size
    (entry.cost, entry.tally.duplications + entry.tally.losses, unevenness, side[0])
  })

  for at in 1..ranks.size { expect ranks[at - 1] < ranks[at] }
}

// Writes the tree with each two children in a random order.
fn shuffled_newick(edit rng: random.Rng, tree: Tree, node: Int) -> Text {
  (left, right) = tree.children(node) else return tree.label(node).name
  var children = [shuffled_newick(edit rng, tree, left), shuffled_newick(edit rng, tree, right)]
  rng.shuffle(edit children)
  "({children.join(",")})"
}

test "the first entry is the one that's chosen, wherever the text starts from" (seed: u64) {
  var rng = random.new(seed)
  (names, hosts) = random_family(edit rng, 14, 6)
  (_, text) = random_unrooted(edit rng, names)
  costs = Costs { duplication: rng.below(4), loss: rng.below(4) }
  (rootings, found) = (list(text, costs, hosts), cheapest(text, costs, hosts))
  first = rootings.first() else return
  expect found == Reconciliation.new(first.tree(), Tree.from_newick(hosts), by_letter(names))

  for entry in rootings {
    tree = entry.tree()
    rewritten = shuffled_newick(edit rng, tree, tree.root())
    expect lines(list(rewritten, costs, hosts)) == lines(rootings)
    expect groups_of(cheapest(rewritten, costs, hosts).copies).sorted()
      == groups_of(found.copies).sorted()
  }
}

test "taking the root off a rearranged tree can give a new group's 0 to a branch with no support" {
  (hosts, host_names) = (Tree.from_newick(four_hosts), by_letter(["a1", "b1", "c1", "d1"]))
  found = Reconciliation.new(Tree.from_newick("(a1,((d1,b1),c1)40);"), hosts, host_names)
  better = found.rearranged(70.0) else panic("a swap is cheaper")
  expect found.cost() == 9 and better.cost() == 5 and better.rearranged(70.0) is none
  expect better.copies.to_newick() == "((d1,b1),(a1,c1)0);"

  rooted = Reconciliation.cheapest_rooting(better.copies.unrooted(), hosts, host_names)
  expect rooted.copies.to_newick() == "(d1,(b1,(a1,c1)0));" and rooted.cost() == 4

  best = rooted.rearranged(70.0) else panic("a swap is cheaper")
  expect best.copies.to_newick() == "(d1,(c1,(b1,a1)0));" and best.cost() == 0
}
