// Looks for a cheaper tree of copies by swapping subtrees across weak branches.
//
// A swap is a nearest neighbor interchange: the forks at the two ends of a branch trade a child
// each. The highest fork that it touches keeps its host, so only two or three forks' costs change,
// and a swap can be priced in logarithmic time.
//
// The answer mustn't depend on how the trees were written, so no choice here may go by a node's or
// a host's number. Choices go by costs, and by the order of the draft's children and of the line.

part line, proofs/search

import ./explanation { Costs, depths_below_fork, fork_cost, tally_fork }
import ./order { Order }
import ./shape { Node, Shape }
import ./tree { Tree }

type Cost = i128 where it >= 0

// A node of a tree that's being rearranged. It keeps its number as it moves.
pub data Link { parent: Node?, children: (Node, Node)?, host: Node }

pub type Draft {
  pub readonly links: List<Link>,
  // The number of nodes in each subtree, which shows that there's no cycle.
  pub readonly sizes: ProofOnly<List<Size>>,
  // The order that the children started in, which is also the one that the branches are tried in.
  order: Order,
}
  claim is_linked(@links, @sizes) and @order.shape.size() == @links.size

// A fork at one end of a branch. A swap moves one of its children to the other end.
pub data End { fork: Node, kept: Node, moved: Node }

fn End.with_other_child(self) -> End { End { fork: @fork, kept: @moved, moved: @kept } }

pub type SwapKind =
  // The far fork is the near one's parent, and keeps it. So ((x, y), z) becomes ((x, z), y), which
  // replaces the near fork's group and no other.
  | plain
  // The forks are the root's two children, since the root is just a point on the branch between
  // them. So ((w, x), (y, z)) becomes ((w, y), (z, x)), which replaces both of their groups.
  | root

pub data Swap { kind: SwapKind, near: End, far: End }

// A swap, and how much it would lower the cost.
data Offer { swap: Swap, saving: i128 }

// Each fork's children are put in the order of their names.
pub fn Draft.of(copies: Tree, host_of: [Node]) -> Draft {
  proved require host_of.size == copies.size()
  claim never panics
  claim is_draft_of(copies.shape, host_of, result.links)

  order = Order.by_names(copies)
  links = List.filled_by(copies.size(), node => Link {
    parent: copies.parent(node),
    children: order.children(node),
    host: host_of[node],
  })

  spec sizes = range_list(0, copies.size()).map(node => node - copies.shape.first_leaf(node) + 1)
  Draft { links, sizes: proof_only(sizes), order }
}

// Makes swaps until none lowers the cost, which starts at `cost`. Returns whether it made any.
pub fn Draft.improve(edit self, hosts: Shape, is_weak: [Bool], costs: Costs, cost: i128) -> Bool {
  proved require is_placed(@links, hosts) and is_weak.size == @links.size
  proved require cost == total_cost(@links, hosts, costs)
  claim terminates
  claim never panics
  claim is_placed(@links, hosts) and has_same_leaves(old @links, @links)
  claim if result { total_cost(@links, hosts, costs) < cost } else { @links == old @links }
  claim every copies: Shape {
    if keeps_groups(copies, is_weak, old @links) { keeps_groups(copies, is_weak, @links) }
  }

  claim is_settled(@links, hosts, is_weak, costs)

  proof cost_is_not_negative(@links, hosts, costs)
  var line = Line.of(@order)
  var remaining: Cost = cost
  loop {
    invariant remaining == total_cost(@links, hosts, costs)

    // This is why the search can stop once the line is empty and the root has no swap.
    invariant misses_no_swap(line, @links, hosts, is_weak, costs, apart_from: none)
    decreases remaining

    Offer { swap, saving } = @next_swap(edit line, hosts, is_weak, costs) else break
    proof swap_is_progress(self, hosts, is_weak, costs, swap)
    @apply(hosts, swap)
    line.rejoin(swap)
    remaining -= saving
  }

  remaining < cost
}

// Takes branches from the front of the line until one has a swap that lowers the cost. If none has,
// it tries the root's whole branch. It's inline since a deep tree needs millions of swaps.
inline fn Draft.next_swap(
  self,
  edit line: Line,
  hosts: Shape,
  is_weak: [Bool],
  costs: Costs,
) -> Offer? {
  proved require is_placed(@links, hosts) and is_weak.size == @links.size
  proved require misses_no_swap(line, @links, hosts, is_weak, costs, apart_from: none)
  claim never panics
  claim if result is some(offer) { offer.saving > 0 }
  claim if result is some(offer) {
    is_true_offer(@links, hosts, costs, offer)
      and is_best_across_weak(@links, hosts, is_weak, costs, offer.swap)
      and misses_no_swap(line, @links, hosts, is_weak, costs, apart_from: offer.swap.near.fork)
  } else {
    is_settled(@links, hosts, is_weak, costs)
  }

  while line.take_front() is some(node) {
    invariant misses_no_swap(line, @links, hosts, is_weak, costs, apart_from: none)
    decreases line.size()

    if is_weak[node] and @best_plain_swap(hosts, costs, node) is some(offer) { return offer }
  }

  @best_root_swap(hosts, is_weak, costs)
}

// The two swaps across the branch above `fork` differ in which of its children moves.
fn Draft.best_plain_swap(self, hosts: Shape, costs: Costs, fork: Node) -> Offer? {
  proved require is_placed(@links, hosts) and fork < @links.size
  claim never panics
  claim if result is some(offer) { offer.saving > 0 }
  claim if result is some(offer) {
    is_true_offer(@links, hosts, costs, offer)
      and offer.swap.kind is :plain
      and offer.swap.near.fork == fork
  }

  claim has_no_better_swap(@links, hosts, costs, fork, result?.saving else 0)

  (x, y) = try @links[fork].children
  parent = try @links[fork].parent
  z = sibling(@links, parent, fork)
  near = End { fork, kept: x, moved: y }
  far = End { fork: parent, kept: fork, moved: z }

  (a, b, c, top) = (@links[x].host, @links[y].host, @links[z].host, @links[parent].host)
  prove covers_three(hosts, top, a, b, c)
  proof three_ignore_order(hosts, costs, top, a, b, c)
  now = price_three(hosts, costs, top, a, b, c)
  swap = Swap { kind: :plain, near, far }
  rival = Swap { ..swap, near: near.with_other_child() }
  better_of(
    Offer { swap, saving: now - price_three(hosts, costs, top, a, c, b) },
    Offer { swap: rival, saving: now - price_three(hosts, costs, top, b, c, a) },
  )
}

// The two swaps across the root's whole branch differ in which child of its second half moves.
fn Draft.best_root_swap(self, hosts: Shape, is_weak: [Bool], costs: Costs) -> Offer? {
  proved require is_placed(@links, hosts) and is_weak.size == @links.size
  claim never panics
  claim if result is some(offer) { offer.saving > 0 }
  claim if result is some(offer) {
    is_true_offer(@links, hosts, costs, offer)
      and offer.swap.kind is :root
      and is_across_weak(is_weak, offer.swap)
  }

  claim if result is none {
    every swap: Swap {
      not (swap.kind is :root and is_worth_making(@links, hosts, is_weak, costs, swap))
    }
  }

  (first, second) = try @links[@links.size - 1].children
  if not is_weak[first] or not is_weak[second] { return none }
  (w, x) = try @links[first].children
  (y, z) = try @links[second].children
  near = End { fork: first, kept: w, moved: x }
  far = End { fork: second, kept: z, moved: y }

  (a, b, c, d) = (@links[w].host, @links[x].host, @links[y].host, @links[z].host)
  now = price_four(hosts, costs, a, b, c, d)
  swap = Swap { kind: :root, near, far }
  rival = Swap { ..swap, far: far.with_other_child() }
  proof root_has_two_swaps(self, hosts, costs, swap, rival)
  better_of(
    Offer { swap, saving: now - price_four(hosts, costs, a, c, d, b) },
    Offer { swap: rival, saving: now - price_four(hosts, costs, a, d, c, b) },
  )
}

// Returns the one that saves more, or the first on a tie, if it lowers the cost.
fn better_of(first: Offer, second: Offer) -> Offer? {
  best = if first.saving >= second.saving { first } else { second }
  if best.saving > 0 { best } else { none }
}

// The cost of the two forks in ((a, b), c), given the hosts of those three and of the whole.
fn price_three(hosts: Shape, costs: Costs, top: Node, a: Node, b: Node, c: Node) -> i128 {
  proved require covers_three(hosts, top, a, b, c)
  claim never panics
  claim result >= 0 and result == cost_of_three(hosts, costs, top, a, b, c)

  pair = hosts.common_ancestor(a, b)
  tally_fork(hosts, pair, a, b).cost(costs) + tally_fork(hosts, top, pair, c).cost(costs)
}

// The cost of the three forks in ((a, b), (c, d)), given the hosts of those four.
fn price_four(hosts: Shape, costs: Costs, a: Node, b: Node, c: Node, d: Node) -> i128 {
  proved require max(max(a, b), max(c, d)) < hosts.size()
  claim never panics
  claim result >= 0 and result == cost_of_four(hosts, costs, a, b, c, d)

  (one, other) = (hosts.common_ancestor(a, b), hosts.common_ancestor(c, d))
  tally_fork(hosts, one, a, b).cost(costs)
    + tally_fork(hosts, other, c, d).cost(costs)
    + tally_fork(hosts, hosts.common_ancestor(one, other), one, other).cost(costs)
}

fn sibling(links: [Link], parent: Node, node: Node) -> Node {
  (left, right) = links[parent].children else panic("a parent has children")
  if left == node { right } else { left }
}

fn Draft.apply(edit self, hosts: Shape, swap: Swap) {
  proved require is_placed(@links, hosts) and is_swap(@links, swap)
  claim never panics
  claim @links == swapped(old @links, hosts, swap)
  claim is_placed(@links, hosts)

  Swap { kind, near, far } = swap
  proof swap_leaves_a_tree(self, hosts, swap)
  spec sizes = swapped_sizes(@links, @sizes, swap)
  @links[near.fork].children = (near.kept, far.moved)
  @links[near.fork].host = hosts.common_ancestor(@links[near.kept].host, @links[far.moved].host)
  @links[far.fork].children = (far.kept, near.moved)

  // In a plain swap, the far fork has the same leaves as before, and so the same host.
  if kind is :root {
    @links[far.fork].host = hosts.common_ancestor(@links[far.kept].host, @links[near.moved].host)
  }

  @links[far.moved].parent = near.fork
  @links[near.moved].parent = far.fork
  @sizes = proof_only(sizes)
}
