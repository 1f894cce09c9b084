// Looks for a cheaper tree of copies by swapping subtrees across weak branches.
//
// A swap is a nearest neighbor interchange. It turns ((kept, moved), uncle) into
// ((kept, uncle), moved), which replaces the inner fork's group and no other. The outer fork keeps
// its host, so only these two forks' costs change, and a swap can be priced in logarithmic time.

import ./explanation { Costs, tally_fork }
import ./shape { Node, Shape }

type Cost = i128 where it >= 0

// A node of a tree that's being rearranged. It keeps its number as it moves.
type Link { parent: Node?, children: (Node, Node)?, host: Node }

type Swap { inner: Node, outer: Node, kept: Node, moved: Node, uncle: Node, saving: i128 }

// Makes swaps until none lowers the cost, which starts at `cost`. Returns each node's new parent,
// or none if there was no swap to make.
pub fn improve(
  copies: Shape,
  hosts: Shape,
  host_of: [Node],
  is_weak: [Bool],
  costs: Costs,
  cost: i128,
) -> List<Node?>? {
  claim terminates

  var links = List.filled_by(copies.size(), node => Link {
    parent: if node == copies.root() { none } else { copies.parent(node) },
    children: if copies.is_fork(node) { (copies.left(node), copies.right(node)) } else { none },
    host: host_of[node],
  })

  // The lowest branches come off the stack first.
  var pending = List.filled_by(copies.size(), at => Node(copies.root() - at))
  var remaining: Cost = cost
  while pending.pop() is some(node) {
    decreases (remaining, pending.size)

    if not is_weak[node] { continue }
    swap = best_swap(links, hosts, costs, node) else continue
    apply(edit links, hosts, swap)
    remaining -= swap.saving

    // These have a new child or a new sibling, so they're worth another look.
    pending.extend([swap.outer, swap.moved, swap.uncle, swap.kept])
  }

  if remaining == cost { none } else { links.map(link => link.parent) }
}

// Returns the better of the two swaps across the branch above `inner`, if it lowers the cost.
fn best_swap(links: [Link], hosts: Shape, costs: Costs, inner: Node) -> Swap? {
  claim if result is some(swap) { swap.saving > 0 }

  (left, right) = try links[inner].children
  outer = try links[inner].parent
  uncle = sibling(links, outer, inner)

  (a, b, c, top) = (links[left].host, links[right].host, links[uncle].host, links[outer].host)
  now = triple_cost(hosts, costs, top, a, b, c)
  keeping_left = triple_cost(hosts, costs, top, a, c, b)
  keeping_right = triple_cost(hosts, costs, top, b, c, a)

  saving = now - min(keeping_left, keeping_right)
  if saving <= 0 { return none }
  (kept, moved) = if keeping_left <= keeping_right { (left, right) } else { (right, left) }
  Swap { inner, outer, kept, moved, uncle, saving }
}

// The cost of the two forks in ((a, b), c), given the hosts of those three and of the whole.
fn triple_cost(hosts: Shape, costs: Costs, top: Node, a: Node, b: Node, c: Node) -> i128 {
  pair = hosts.common_ancestor(a, b)
  tally_fork(hosts, pair, a, b).cost(costs) + tally_fork(hosts, top, pair, c).cost(costs)
}

fn sibling(links: [Link], parent: Node, node: Node) -> Node {
  (left, right) = links[parent].children else panic("a parent has children")
  if left == node { right } else { left }
}

fn apply(edit links: List<Link>, hosts: Shape, swap: Swap) {
  Swap { inner, outer, kept, moved, uncle, .. } = swap
  links[inner].children = (kept, uncle)
  links[inner].host = hosts.common_ancestor(links[kept].host, links[uncle].host)
  links[outer].children = (inner, moved)
  links[uncle].parent = inner
  links[moved].parent = outer
}
