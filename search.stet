// Looks for a cheaper tree of copies by swapping subtrees across weak branches.
//
// A swap is a nearest neighbor interchange. It turns ((kept, moved), uncle) into
// ((kept, uncle), moved), which replaces the inner fork's group and no other. The outer fork keeps
// its host, so only these two forks' costs change, and a swap can be priced in logarithmic time.
//
// The root splits its branch in two. A swap across that whole branch turns
// ((kept, moved), (other, uncle)) into ((kept, uncle), (other, moved)), and replaces both groups.
//
// The answer mustn't depend on how the trees were written, so no choice here may go by a node's or
// a host's number. Choices go by costs, and by the order of the draft's children and of the stack.

part proofs/search

import ./explanation { Costs, depths_below_fork, fork_cost, tally_fork }
import ./order
import ./shape { Node, Shape }

type Cost = i128 where it >= 0

// A node of a tree that's being rearranged. It keeps its number as it moves.
pub data Link { parent: Node?, children: (Node, Node)?, host: Node }

pub type Draft {
  pub readonly links: List<Link>,
  // The number of nodes in each subtree, which shows that there's no cycle.
  pub readonly sizes: ProofOnly<List<Size>>,
}
  claim is_linked(@links, @sizes)

// `inner` and `outer` are the forks at the two ends of a branch. So `outer` is the parent of
// `inner`, or its sibling if that's the root's whole branch.
pub data Swap { inner: Node, outer: Node, kept: Node, moved: Node, uncle: Node }

pub fn Draft.of(copies: Shape, host_of: [Node], is_turned: [Bool]) -> Draft {
  proved require host_of.size == copies.size() and is_turned.size == copies.size()
  claim never panics
  claim is_draft_of(copies, host_of, result.links)

  links = List.filled_by(copies.size(), node => Link {
    parent: if node == copies.root() { none } else { copies.parent(node) },
    children: order.children(copies, is_turned, node),
    host: host_of[node],
  })

  Draft {
    links,
    sizes: proof_only(range_list(0, copies.size()).map(node => node - copies.first_leaf(node) + 1)),
  }
}

// Makes swaps until none lowers the cost, which starts at `cost`. Returns whether it made any.
// `pending` is a stack of all the nodes, which says in what order to try their branches.
pub fn Draft.improve(
  edit self,
  hosts: Shape,
  is_weak: [Bool],
  costs: Costs,
  cost: i128,
  take pending: List<Node>,
) -> Bool {
  proved require is_placed(@links, hosts) and is_weak.size == @links.size
  proved require every node in pending { node < @links.size }
  proved require every node in 0..@links.size { pending.has(node) }
  proved require cost == total_cost(@links, hosts, costs)
  claim terminates
  claim never panics
  claim is_placed(@links, hosts) and has_same_leaves(old @links, @links)
  claim if result { total_cost(@links, hosts, costs) < cost } else { @links == old @links }
  claim every copies: Shape {
    if keeps_groups(copies, is_weak, old @links) { keeps_groups(copies, is_weak, @links) }
  }

  claim is_settled(@links, hosts, is_weak, costs)

  proof cost_is_not_negative(@links, hosts, costs)
  var remaining: Cost = cost
  loop {
    invariant is_placed(@links, hosts) and has_same_leaves(old @links, @links)
    invariant every waiting in pending { waiting < @links.size }
    invariant remaining == total_cost(@links, hosts, costs)
    invariant remaining < cost or @links == old @links
    invariant every copies: Shape {
      if keeps_groups(copies, is_weak, old @links) { keeps_groups(copies, is_weak, @links) }
    }

    invariant every swap: Swap {
      if is_worth_making(@links, hosts, is_weak, costs, swap) {
        is_root_swap(@links, swap) or pending.has(swap.inner)
      }
    }

    decreases (remaining, pending.size)

    (swap, saving) = if pending.pop() is some(node) {
      if not is_weak[node] { continue }
      @best_swap(hosts, costs, node) else continue
    } else {
      @best_root_swap(hosts, is_weak, costs) else break
    }

    spec before = @links
    proof swap_saves(self, hosts, costs, swap)
    prove every next: Swap {
      if is_worth_making(swapped(before, hosts, swap), hosts, is_weak, costs, next)
          and is_plain_swap(swapped(before, hosts, swap), next) {
        is_next_to(before, swap, next.inner)
          or (next.inner != swap.inner
            and is_plain_swap(before, next)
            and is_worth_making(before, hosts, is_weak, costs, next))
      }
    } by {
      if is_plain_swap(before, swap) {
        swap_is_local(self, hosts, costs, swap, next)
      } else {
        root_swap_is_local(self, hosts, costs, swap, next)
      }
    }

    @apply(hosts, swap)
    prove every copies: Shape {
      if keeps_groups(copies, is_weak, before) { keeps_groups(copies, is_weak, @links) }
    }

    proof cost_is_not_negative(@links, hosts, costs)
    remaining -= saving

    // These have a new child or a new sibling, so they're worth another look.
    Swap { inner, outer, kept, moved, uncle } = swap
    if @links[inner].parent == outer {
      pending.extend([outer, moved, uncle, kept])
    } else {
      pending.extend([outer, inner, moved, sibling(@links, outer, moved), uncle, kept])
    }
  }

  remaining < cost
}

// Returns the better of the two swaps across the branch above `inner`, and what it saves, if it
// lowers the cost.
fn Draft.best_swap(self, hosts: Shape, costs: Costs, inner: Node) -> (Swap, i128)? {
  proved require is_placed(@links, hosts) and inner < @links.size
  claim never panics
  claim if result is some((_, saving)) { saving > 0 }
  claim if result is some((swap, saving)) {
    swap.inner == inner
      and is_plain_swap(@links, swap)
      and saving == saving_of(@links, hosts, costs, swap)
  }

  claim has_no_better_swap(
    @links,
    hosts,
    costs,
    inner,
    if result is some((_, saving)) { saving } else { 0 },
  )

  (left, right) = try @links[inner].children
  outer = try @links[inner].parent
  uncle = sibling(@links, outer, inner)

  (a, b, c, top) = (@links[left].host, @links[right].host, @links[uncle].host, @links[outer].host)
  prove covers_three(hosts, top, a, b, c)
  now = triple_cost(hosts, costs, top, a, b, c)
  keeping_left = triple_cost(hosts, costs, top, a, c, b)
  keeping_right = triple_cost(hosts, costs, top, b, c, a)

  proof cost_ignores_order(hosts, costs, top, a, b, c)
  saving = now - min(keeping_left, keeping_right)
  if saving <= 0 { return none }
  (kept, moved) = if keeping_left <= keeping_right { (left, right) } else { (right, left) }
  (Swap { inner, outer, kept, moved, uncle }, saving)
}

// The cost of the two forks in ((a, b), c), given the hosts of those three and of the whole.
fn triple_cost(hosts: Shape, costs: Costs, top: Node, a: Node, b: Node, c: Node) -> i128 {
  proved require covers_three(hosts, top, a, b, c)
  claim never panics
  claim result >= 0 and result == cost_of_three(hosts, costs, top, a, b, c)

  pair = hosts.common_ancestor(a, b)
  tally_fork(hosts, pair, a, b).cost(costs) + tally_fork(hosts, top, pair, c).cost(costs)
}

// Returns the better of the two swaps across the root's whole branch, and what it saves, if both
// halves are weak and it lowers the cost.
fn Draft.best_root_swap(self, hosts: Shape, is_weak: [Bool], costs: Costs) -> (Swap, i128)? {
  proved require is_placed(@links, hosts) and is_weak.size == @links.size
  claim never panics
  claim if result is some((_, saving)) { saving > 0 }
  claim if result is some((swap, saving)) {
    is_root_swap(@links, swap)
      and is_worth_making(@links, hosts, is_weak, costs, swap)
      and saving == saving_of(@links, hosts, costs, swap)
  }

  claim if result is none {
    every swap: Swap {
      not (is_root_swap(@links, swap) and is_worth_making(@links, hosts, is_weak, costs, swap))
    }
  }

  (inner, outer) = try @links[@links.size - 1].children
  if not is_weak[inner] or not is_weak[outer] { return none }
  (kept, moved) = try @links[inner].children
  (left, right) = try @links[outer].children

  (a, b, c, d) = (@links[kept].host, @links[moved].host, @links[left].host, @links[right].host)
  now = pairs_cost(hosts, costs, a, b, c, d)
  taking_left = pairs_cost(hosts, costs, a, c, d, b)
  taking_right = pairs_cost(hosts, costs, a, d, c, b)

  proof root_has_two_swaps(
    self,
    hosts,
    costs,
    Swap { inner, outer, kept, moved, uncle: left },
    right,
  )
  saving = now - min(taking_left, taking_right)
  if saving <= 0 { return none }
  uncle = if taking_left <= taking_right { left } else { right }
  (Swap { inner, outer, kept, moved, uncle }, saving)
}

// The cost of the three forks in ((a, b), (c, d)), given the hosts of those four.
fn pairs_cost(hosts: Shape, costs: Costs, a: Node, b: Node, c: Node, d: Node) -> i128 {
  proved require max(max(a, b), max(c, d)) < hosts.size()
  claim never panics
  claim result >= 0 and result == cost_of_four(hosts, costs, a, b, c, d)

  (one, other) = (hosts.common_ancestor(a, b), hosts.common_ancestor(c, d))
  tally_fork(hosts, one, a, b).cost(costs)
    + tally_fork(hosts, other, c, d).cost(costs)
    + tally_fork(hosts, hosts.common_ancestor(one, other), one, other).cost(costs)
}

fn sibling(links: [Link], parent: Node, node: Node) -> Node {
  (left, right) = links[parent].children else panic("a parent has children")
  if left == node { right } else { left }
}

fn Draft.apply(edit self, hosts: Shape, swap: Swap) {
  proved require is_placed(@links, hosts) and is_swap(@links, swap)
  claim never panics
  claim @links == swapped(old @links, hosts, swap)
  claim is_placed(@links, hosts)

  Swap { inner, outer, kept, moved, uncle } = swap
  proof swap_leaves_a_tree(self, hosts, swap)
  spec sizes = swapped_sizes(@links, @sizes, swap)
  other = sibling(@links, outer, uncle)
  @links[inner].children = (kept, uncle)
  @links[inner].host = hosts.common_ancestor(@links[kept].host, @links[uncle].host)
  @links[outer].children = (other, moved)
  if other != inner {
    @links[outer].host = hosts.common_ancestor(@links[other].host, @links[moved].host)
  }

  @links[uncle].parent = inner
  @links[moved].parent = outer
  @sizes = proof_only(sizes)
}
