import random
import reconcile { Costs, Reconciliation, Tree }
import ../cases { explain, groups_of, random_case }

fn rearranged(copies: Str) -> Text {
  better = explain(copies, "(((a,b),c),d)").rearranged(70.0) else return "unchanged"
  better.copies.to_newick()
}

test rearranged {
  "a1"                                   => "unchanged"
  "(a1,b1)0"                             => "unchanged"
  "((a1,b1)10,c1)"                       => "unchanged"
  "((a1,c1)69.9,b1)"                     => "(c1,(a1,b1)0);"
  "((a1,c1)70,b1)"                       => "unchanged"
  "((a1,c1),b1)"                         => "unchanged"
  "((a1,a2)10,a3)"                       => "unchanged"
  "(((d1,c1)10,b1)10,a1)"                => "(d1,(c1,(b1,a1)0)0);"
  "(((d1,c1)90,b1)10,a1)"                => "((d1,c1)90,(b1,a1)0);"
  "((a1[&&NHX:B=-1],c1)10,b1)-2"         => "(c1,(a1[&&NHX:B=-1],b1)0)-2;"
  "(((a1:1,c1:2)10:3,b1:4)20:5,d1:6)top" => "((c1:2,(a1:1,b1:4)0)20:5,d1:6)top;"
}

test "the costs decide whether a swap is worth it" {
  // Pairing a2 with a1 saves a loss, but still needs the duplication.
  found = explain("((a2,b1)10,a1)", "(a,b)")
  expect found.rearranged(70.0) is not none
  expect found.rearranged(70.0, Costs { loss: 0 }) is none
}

fn is_weak(tree: Tree, node: Int) -> Bool { tree.label(node).support is some(s) and s < 70.0 }

// Writes the tree with two of its subtrees exchanged.
fn exchanged(tree: Tree, at: Int, one: Int, other: Int) -> Text {
  node = if at == one { other } else if at == other { one } else { at }
  (left, right) = tree.children(node) else return tree.label(node).name
  "({exchanged(tree, left, one, other)},{exchanged(tree, right, one, other)})"
}

// Explains every tree that's one swap away, from scratch.
fn has_cheaper_neighbor(found: Reconciliation, costs: Costs, keep_root: Bool) -> Bool {
  tree = found.copies
  for node in 0..tree.size() {
    if not is_weak(tree, node) { continue }
    (left, right) = tree.children(node) else continue
    parent = tree.parent(node) else continue
    if keep_root and parent == tree.root() { continue }
    (first, second) = tree.children(parent) else panic("a parent has children")
    uncle = if first == node { second } else { first }
    var partners: List<Int> = [uncle]
    if parent == tree.root() and is_weak(tree, uncle) and tree.children(uncle) is some(cousins) {
      partners.extend([cousins.0, cousins.1])
    }

    for child in [left, right] {
      for partner in partners {
        neighbor = explain(exchanged(tree, tree.root(), child, partner), found.hosts.to_newick())
        if neighbor.cost(costs) < found.cost(costs) { return true }
      }
    }
  }

  false
}

test "it stops exactly when no swap is cheaper" (seed: u64, duplication: u8, loss: u8) {
  var rng = random.new(seed)
  check_stopping(random_case(edit rng, 16, 8), Costs { duplication, loss })
}

test "it stops only then in trees whose branches are all weak" (seed: u64) {
  var rng = random.new(seed)
  for _ in 0..10 {
    costs = Costs { duplication: rng.below(4), loss: rng.below(4) }
    check_stopping(random_case(edit rng, 12, 8, supports: ["10"]), costs)
  }
}

test "if the root stays, it stops exactly when no swap below it is cheaper" (seed: u64) {
  var rng = random.new(seed)
  costs = Costs { duplication: rng.below(4), loss: rng.below(4) }
  check_stopping(random_case(edit rng, 16, 8, ["10", "10", "10", "90"]), costs, keep_root: true)
}

fn check_stopping(found: Reconciliation, costs: Costs, keep_root: Bool = false) {
  rearrangement = found.rearranged(70.0, costs, keep_root)
  expect (rearrangement is not none) == has_cheaper_neighbor(found, costs, keep_root)

  better = rearrangement else return
  expect not has_cheaper_neighbor(better, costs, keep_root)
  expect better.cost(costs) < found.cost(costs)
  expect better == explain(better.copies.to_newick(), found.hosts.to_newick())
}

test "strong groups stay, and each label stays with its group" (seed: u64) {
  var rng = random.new(seed)
  found = random_case(edit rng, 30, 8)
  better = found.rearranged(70.0) else return
  (before, after) = (groups_of(found.copies), groups_of(better.copies))
  for node, group in before { expect is_weak(found.copies, node) or after.has(group) }
  for node, group in after {
    if before.find(group) is some(source) {
      expect better.copies.label(node) == found.copies.label(source)
    } else {
      expect better.copies.label(node).support == 0.0
    }
  }
}

test "a group that's given two supports is kept if either one is strong" {
  label = each("95[&&NHX:B=10]", "[&&NHX:B=95]10", "10[&&NHX:B=95]", "[&&NHX:B=95:B=10]")
  expect rearranged("((a1,c1){label},b1)") == "unchanged"
  expect rearranged("((a1,c1)20[&&NHX:B=10],b1)") == "(c1,(a1,b1)0);"
}

test "supports can be negative, and the threshold infinite" {
  found = explain("(((d1,c1)-3,b1)-7,a1)", "(((a,b),c),d)")
  expect found.rearranged(-F64.infinity()) is none and found.rearranged(-7.0) is none
  expect found.rearranged(-5.0)?.copies.to_newick() == "((d1,c1)-3,(b1,a1)-7);"
  expect found.rearranged(F64.infinity())?.cost() == 0
  expect explain("((a1,c1),b1)", "((a,b),c)").rearranged(F64.infinity()) is none
}

test "a group that the search made up isn't strong when supports are negative" {
  better = explain("((a1,c1)-7,b1)", "((a,b),c)").rearranged(-5.0) else panic("a swap is cheaper")
  made_up = groups_of(better.copies).find(["a1", "b1"]) else panic("the swap pairs these two")
  expect better.copies.label(made_up).support is some(support) and support < -5.0
}
