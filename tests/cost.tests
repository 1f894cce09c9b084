import random
import reconcile { Costs, Reconciliation, Tally }
import ./cases { explain, random_case }

fn duplications_and_losses(copies: Str) -> (Int, Int) {
  Tally { duplications, losses } = explain(copies, "(((a,b),c),d)").tally
  (duplications, losses)
}

test duplications_and_losses {
  "a1"                => (0, 0)
  "(a1,b1)"           => (0, 0)
  "(d1,((b1,a1),c1))" => (0, 0)
  "((a1,a2),a3)"      => (2, 0)
  "(a1,d1)"           => (0, 2)
  "((a1,b1),(a2,b2))" => (1, 0)
  "((a1,b1),a2)"      => (1, 1)
  "((a1,c1),b1)"      => (1, 3)
  "(((d1,c1),b1),a1)" => (2, 7)
}

test "only the fork that needs it is marked as a duplication" {
  expect explain("((a1,c1),b1)", "((a,b),c)").is_duplication == [false, false, false, false, true]
}

test "the largest costs don't overflow" {
  found = explain("((a1,c1),b1)", "((a,b),c)")
  expect found.cost() == 4 and found.cost(Costs { duplication: 3, loss: 2 }) == 9
  most = Int.max_value()
  expect found.cost(Costs { duplication: most, loss: most }) == 4 * i128(most)
}

// The cheapest way for one copy that's just entered `host` to leave exactly the descendants of
// `node`. It tries everything that can happen next, and knows nothing of common ancestors.
fn cheapest(found: Reconciliation, costs: Costs, node: Int, host: Int) -> Int {
  impossible = 1 << 40
  if found.copies.is_leaf(node) and found.hosts.is_leaf(host) {
    is_home = found.copies.label(node).name.starts_with(found.hosts.label(host).name)
    return if is_home { 0 } else { impossible }
  }

  var best = impossible
  if found.copies.children(node) is some((left, right)) {
    both = cheapest(found, costs, left, host) + cheapest(found, costs, right, host)
    best = min(best, costs.duplication + both)
  }

  (one, other) = found.hosts.children(host) else return best
  for (near, far) in [(one, other), (other, one)] {
    best = min(best, costs.loss + cheapest(found, costs, node, near))
    if found.copies.children(node) is some((left, right)) {
      best = min(best, cheapest(found, costs, left, near) + cheapest(found, costs, right, far))
    }
  }

  best
}

test "trying every history finds none that's cheaper" (seed: u64, duplication: u8, loss: u8) {
  var rng = random.new(seed)
  found = random_case(edit rng, 7, 5)
  costs = Costs { duplication, loss }
  by_origin =
    List.filled_by(found.hosts.size(), host => cheapest(found, costs, found.copies.root(), host))
  expect by_origin.min() == Int(found.cost(costs))
}
