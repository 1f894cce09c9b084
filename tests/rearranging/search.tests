// A slow model of README.md's rule for which swap is made. It explains each tree from scratch.

import random
import reconcile { Costs, Reconciliation, Tree }
import ../cases { explain, groups_of, leaf_names, random_case }

// Each node's children. A new group takes over the node of the one that it replaces.
type Forks = List<(Int, Int)?>

data Model { found: Reconciliation, costs: Costs, forks: Forks }

fn Model.newick(self, forks: Forks, node: Int) -> Text {
  (first, second) = forks[node] else return @found.copies.label(node).name
  "({@newick(forks, first)},{@newick(forks, second)})"
}

fn Model.explained(self, forks: Forks) -> Reconciliation {
  explain(@newick(forks, forks.size - 1), @found.hosts.to_newick())
}

fn Model.cost(self, forks: Forks) -> i128 { @explained(forks).cost(@costs) }

fn Model.is_weak(self, node: Int) -> Bool {
  @found.copies.label(node).support is some(support) and support < 70.0
}

fn Model.from_leaves_up(self, node: Int) -> List<Int> {
  (first, second) = @forks[node] else return [node]
  @from_leaves_up(first) + @from_leaves_up(second) + [node]
}

// The tree after a swap, and the branches that then join the line.
data Outcome { forks: Forks, joining: List<Int> }

fn Model.swaps_across(self, node: Int) -> List<Outcome> {
  (one, other) = @forks[node] else return []
  whole =
    @forks.find_where(pair => pair is some((a, b)) and (a == node or b == node)) else return []
  if not @is_weak(node) { return [] }
  (a, b) = @forks[whole] else panic("a parent has children")
  z = if a == node { b } else { a }
  [(one, other), (other, one)].map(((x, y)) => {
    var forks = copy @forks
    forks[node] = (x, z)
    forks[whole] = (node, y)
    Outcome { forks, joining: [x, z, y, whole] }
  })
}

fn Model.swaps_at_root(self) -> List<Outcome> {
  (first, second) = @forks[@forks.size - 1] else return []
  if not @is_weak(first) or not @is_weak(second) { return [] }
  (w, x) = @forks[first] else return []
  (y, z) = @forks[second] else return []
  [(y, z), (z, y)].map(((with_w, with_x)) => {
    var forks = copy @forks
    forks[first] = (w, with_w)
    forks[second] = (with_x, x)
    Outcome { forks, joining: [w, with_w, with_x, x, first, second] }
  })
}

fn by_names(copies: Tree, node: Int) -> (Int, Int)? {
  (left, right) = try copies.children(node)
  is_in_order = leaf_names(copies, left).sorted() < leaf_names(copies, right).sorted()
  if is_in_order { (left, right) } else { (right, left) }
}

fn searched(found: Reconciliation, costs: Costs) -> Tree {
  forks = List.filled_by(found.copies.size(), node => by_names(found.copies, node))
  var model = Model { found, costs, forks }
  var line = model.from_leaves_up(found.copies.root())
  loop {
    is_at_root = line.is_empty()
    swaps = if is_at_root { model.swaps_at_root() } else { model.swaps_across(line.remove(0)) }
    if swaps.min_by(swap => model.cost(swap.forks)) is some(best)
        and model.cost(best.forks) < model.cost(model.forks) {
      expect is_at_root or model.cost(swaps[0].forks) != model.cost(swaps[1].forks)
      model.forks = best.forks
      line = best.joining + line
    } else if is_at_root {
      return model.explained(model.forks).copies
    }
  }
}

test "the search ends where the documented rule does" (seed: u64) {
  var rng = random.new(seed)
  for _ in 0..5 {
    found = random_case(edit rng, 14, 6, ["10", "10", "10", "10", "90"])
    costs = Costs { duplication: rng.below(4), loss: rng.below(4) }
    better = found.rearranged(70.0, costs) else copy found
    expect groups_of(better.copies).sorted() == groups_of(searched(found, costs)).sorted()
  }
}

test "the copies' names steer the search" {
  (copies, expected, cost) = each(
    ("(((a1,b1)10,b2)10,(a2,c1)10);", "(c1,((b1,b2)0,(a1,a2)0)0);", 2),
    ("(((a2,b1)10,b2)10,(a1,c1)10);", "(c1,((a2,b1)10,(b2,a1)0)0);", 1),
  )

  found = explain(copies, "(((a,b),c),d);")
  better = found.rearranged(70.0) else panic("a swap is cheaper")
  expect found.cost() == 5 and better.cost() == cost
  expect better.copies.to_newick() == expected
}
