part of search

// The links make one binary tree, whose root is the last of them.
pub spec fn is_linked(links: [Link], sizes: [Size]) -> Bool {
  links.size > 0
    and sizes.size == links.size
    and (every node, link in links { (link.parent is none) == (node == links.size - 1) })
    and (every node, link in links {
      if link.parent is some(parent) {
        parent < links.size
          and links[parent].children is some((left, right))
          and (node == left or node == right)
      }
    })
    and every node, link in links {
      if link.children is some((left, right)) {
        left != right
          and left < links.size
          and right < links.size
          and links[left].parent == node
          and links[right].parent == node
          and sizes[node] == sizes[left] + sizes[right] + 1
      }
    }
}

pub spec fn is_draft_of(copies: Shape, host_of: [Node], links: [Link]) -> Bool {
  links.size == copies.size() and host_of.size == copies.size() and every node, link in links {
    link.host == host_of[node]
      and (if node == copies.root() {
        link.parent is none
      } else {
        link.parent == copies.parent(node)
      })
      and if copies.is_fork(node) {
        link.children == (copies.left(node), copies.right(node))
          or link.children == (copies.right(node), copies.left(node))
      } else {
        link.children is none
      }
  }
}

// Each fork is in the common ancestor of its children's hosts.
pub spec fn is_placed(links: [Link], hosts: Shape) -> Bool {
  every link in links {
    link.host < hosts.size()
      and if link.children is some((left, right)) {
        left < links.size
          and right < links.size
          and hosts.is_common_ancestor(link.host, links[left].host, links[right].host)
      }
  }
}

pub spec fn has_same_leaves(before: [Link], after: [Link]) -> Bool {
  after.size == before.size and every node, link in before {
    (link.children is none) == (after[node].children is none)
      and (link.children is not none or link.host == after[node].host)
  }
}

// The only link that leads into or out of a strong node's original subtree is that node's own, and
// it leads out.
pub spec fn keeps_groups(copies: Shape, is_weak: [Bool], links: [Link]) -> Bool {
  is_weak.size == copies.size() and links.size == copies.size() and every strong in 0..links.size {
    is_weak[strong] or every node, link in links {
      if link.parent is some(parent) {
        copies.contains(strong, parent) == (copies.contains(strong, node) and node != strong)
      }
    }
  }
}

pub spec fn total_cost(links: [Link], hosts: Shape, costs: Costs) -> Int {
  range_list(0, links.size).sum(node => link_cost(links, hosts, costs, node))
}

pub spec fn link_cost(links: [Link], hosts: Shape, costs: Costs, node: Int) -> Int {
  if not 0 <= node < links.size { return 0 }
  (left, right) = links[node].children else return 0
  if left >= links.size or right >= links.size { return 0 }

  fork_cost(hosts, costs, links[node].host, links[left].host, links[right].host)
}

proof fn cost_is_not_negative(links: [Link], hosts: Shape, costs: Costs) {
  require is_placed(links, hosts)
  claim total_cost(links, hosts, costs) >= 0

  prove every node, link in links { link_cost(links, hosts, costs, node) >= 0 } by {
    if link.children is some((left, right)) {
      depths_below_fork(hosts, link.host, links[left].host, links[right].host)
    }
  }
}

// The links have both ends, in some order, and one branch joins them.
pub spec fn is_swap(links: [Link], swap: Swap) -> Bool {
  Swap { kind, near, far } = swap
  are_children(links, near.fork, near.kept, near.moved)
    and are_children(links, far.fork, far.kept, far.moved)
    and match kind {
      :plain => far.kept == near.fork
      :root => are_children(links, links.size - 1, near.fork, far.fork)
    }
}

spec fn is_plain_swap(links: [Link], swap: Swap) -> Bool {
  swap.kind is :plain and is_swap(links, swap)
}

spec fn is_root_swap(links: [Link], swap: Swap) -> Bool {
  swap.kind is :root and is_swap(links, swap)
}

spec fn are_children(links: [Link], parent: Int, one: Node, other: Node) -> Bool {
  0 <= parent < links.size
    and one < links.size
    and other < links.size
    and (links[parent].children == (one, other) or links[parent].children == (other, one))
}

pub spec fn swapped(links: [Link], hosts: Shape, swap: Swap) -> [Link] {
  require is_swap(links, swap) and is_placed(links, hosts)

  Swap { kind, near, far } = swap
  near_host = hosts.common_ancestor(links[near.kept].host, links[far.moved].host)
  far_host = match kind {
    :plain => links[far.fork].host
    :root => hosts.common_ancestor(links[far.kept].host, links[near.moved].host)
  }

  links
    .with_item_at(near.fork, Link {
      ..links[near.fork],
      children: (near.kept, far.moved),
      host: near_host,
    })
    .with_item_at(far.fork, Link {
      ..links[far.fork],
      children: (far.kept, near.moved),
      host: far_host,
    })
    .with_item_at(far.moved, Link { ..links[far.moved], parent: near.fork })
    .with_item_at(near.moved, Link { ..links[near.moved], parent: far.fork })
}

spec fn swapped_sizes(links: [Link], sizes: [Size], swap: Swap) -> [Size] {
  require is_linked(links, sizes) and is_swap(links, swap)

  Swap { kind, near, far } = swap
  far_size = match kind {
    :plain => sizes[far.fork]
    :root => sizes[far.kept] + sizes[near.moved] + 1
  }

  sizes
    .with_item_at(near.fork, sizes[near.kept] + sizes[far.moved] + 1)
    .with_item_at(far.fork, far_size)
}

// `top` is the lowest host that contains all three.
spec fn covers_three(hosts: Shape, top: Node, a: Node, b: Node, c: Node) -> Bool {
  top < hosts.size()
    and hosts.contains(top, a)
    and hosts.contains(top, b)
    and hosts.contains(top, c)
    and every other in 0..hosts.size() {
      if hosts.contains(other, a) and hosts.contains(other, b) and hosts.contains(other, c) {
        hosts.contains(other, top)
      }
    }
}

spec fn cost_of_three(hosts: Shape, costs: Costs, top: Node, a: Node, b: Node, c: Node) -> Int {
  if a >= hosts.size() or b >= hosts.size() { return 0 }

  pair = hosts.common_ancestor(a, b)
  fork_cost(hosts, costs, pair, a, b) + fork_cost(hosts, costs, top, pair, c)
}

spec fn cost_of_four(hosts: Shape, costs: Costs, a: Node, b: Node, c: Node, d: Node) -> Int {
  opaque

  if max(max(a, b), max(c, d)) >= hosts.size() { return 0 }

  (one, other) = (hosts.common_ancestor(a, b), hosts.common_ancestor(c, d))
  fork_cost(hosts, costs, one, a, b)
    + fork_cost(hosts, costs, other, c, d)
    + fork_cost(hosts, costs, hosts.common_ancestor(one, other), one, other)
}

pub spec fn saving_of(links: [Link], hosts: Shape, costs: Costs, swap: Swap) -> Int {
  require is_swap(links, swap)

  Swap { kind, near, far } = swap
  (a, b) = (links[near.kept].host, links[near.moved].host)
  (c, d, top) = (links[far.kept].host, links[far.moved].host, links[far.fork].host)
  match kind {
    :plain => cost_of_three(hosts, costs, top, a, b, d) - cost_of_three(hosts, costs, top, a, d, b)
    :root => cost_of_four(hosts, costs, a, b, c, d) - cost_of_four(hosts, costs, a, d, c, b)
  }
}

// The swap can be made, and it saves what the offer says.
spec fn is_true_offer(links: [Link], hosts: Shape, costs: Costs, offer: Offer) -> Bool {
  is_swap(links, offer.swap) and offer.saving == saving_of(links, hosts, costs, offer.swap)
}

pub proof fn swap_leaves_a_tree(draft: Draft, hosts: Shape, swap: Swap) {
  require is_placed(draft.links, hosts) and is_swap(draft.links, swap)
  claim is_linked(swapped(draft.links, hosts, swap), swapped_sizes(draft.links, draft.sizes, swap))
  claim is_placed(swapped(draft.links, hosts, swap), hosts)

  // The highest fork that's touched has the same leaves as before, so it keeps its host.
  swap_changes_two_forks(draft, hosts, swap)
  (links, after) = (draft.links, swapped(draft.links, hosts, swap))
  if swap.kind is :plain {
    prove hosts.is_common_ancestor(
      links[swap.far.fork].host,
      after[swap.near.fork].host,
      links[swap.near.moved].host,
    )
  } else {
    prove hosts.is_common_ancestor(
      links[links.size - 1].host,
      after[swap.near.fork].host,
      after[swap.far.fork].host,
    )
  }
}

pub spec fn Draft.after(self, hosts: Shape, swap: Swap) -> Draft {
  opaque

  require is_placed(@links, hosts) and is_swap(@links, swap)
  claim result.links == swapped(@links, hosts, swap)

  proof swap_leaves_a_tree(self, hosts, swap)

  Draft {
    ..self,
    links: swapped(@links, hosts, swap),
    sizes: proof_only(swapped_sizes(@links, @sizes, swap)),
  }
}

pub proof fn swap_changes_two_forks(draft: Draft, hosts: Shape, swap: Swap) {
  require is_placed(draft.links, hosts) and is_swap(draft.links, swap)

  spec after = swapped(draft.links, hosts, swap)
  claim after.size == draft.links.size and every node, link in after {
    node == swap.near.fork
      or node == swap.far.fork
      or (link.host == draft.links[node].host and link.children == draft.links[node].children)
  }

  claim if swap.kind is :plain { after[swap.far.fork].host == draft.links[swap.far.fork].host }

  claim every node, link in after {
    link.parent
      == draft.links[
        if node == swap.near.moved {
          swap.far.moved
        } else if node == swap.far.moved {
          swap.near.moved
        } else {
          node
        }
      ].parent
  }

  claim after[swap.near.fork].children == (swap.near.kept, swap.far.moved)
  claim after[swap.far.fork].children == (swap.far.kept, swap.near.moved)
}

pub proof fn swap_saves(draft: Draft, hosts: Shape, costs: Costs, swap: Swap) {
  require is_placed(draft.links, hosts) and is_swap(draft.links, swap)
  claim total_cost(swapped(draft.links, hosts, swap), hosts, costs)
    == total_cost(draft.links, hosts, costs) - saving_of(draft.links, hosts, costs, swap)

  match swap.kind {
    :plain => plain_swap_saves(draft, hosts, costs, swap)
    :root => root_swap_saves(draft, hosts, costs, swap)
  }
}

// Only the costs of the two forks change.
proof fn plain_swap_saves(draft: Draft, hosts: Shape, costs: Costs, swap: Swap) {
  require is_placed(draft.links, hosts) and is_plain_swap(draft.links, swap)
  claim total_cost(swapped(draft.links, hosts, swap), hosts, costs)
    == total_cost(draft.links, hosts, costs) - saving_of(draft.links, hosts, costs, swap)

  Swap { near, far, .. } = swap
  (links, after) = (draft.links, draft.after(hosts, swap).links)
  swap_leaves_a_tree(draft, hosts, swap)
  swap_changes_two_forks(draft, hosts, swap)
  fork_costs(links, hosts, costs, near.fork, near.kept, near.moved)
  fork_costs(links, hosts, costs, far.fork, near.fork, far.moved)
  fork_costs(after, hosts, costs, near.fork, near.kept, far.moved)
  fork_costs(after, hosts, costs, far.fork, near.fork, near.moved)
  few_costs_differ(links, after, hosts, costs, [near.fork, far.fork])
}

// Only the costs of the root and its two children change.
proof fn root_swap_saves(draft: Draft, hosts: Shape, costs: Costs, swap: Swap) {
  require is_placed(draft.links, hosts) and is_root_swap(draft.links, swap)
  claim total_cost(swapped(draft.links, hosts, swap), hosts, costs)
    == total_cost(draft.links, hosts, costs) - saving_of(draft.links, hosts, costs, swap)

  (links, after) = (draft.links, draft.after(hosts, swap).links)
  swap_leaves_a_tree(draft, hosts, swap)
  swap_changes_two_forks(draft, hosts, swap)
  top_costs(links, hosts, costs, swap)
  Swap { near, far, .. } = swap
  undoing = Swap {
    ..swap,
    near: End { ..near, moved: far.moved },
    far: End { ..far, moved: near.moved },
  }

  top_costs(after, hosts, costs, undoing)
  few_costs_differ(links, after, hosts, costs, [near.fork, far.fork, links.size - 1])
}

proof fn top_costs(links: [Link], hosts: Shape, costs: Costs, swap: Swap) {
  require is_placed(links, hosts) and is_root_swap(links, swap)
  claim link_cost(links, hosts, costs, swap.near.fork)
      + link_cost(links, hosts, costs, swap.far.fork)
      + link_cost(links, hosts, costs, links.size - 1)
    == cost_of_four(
      hosts,
      costs,
      links[swap.near.kept].host,
      links[swap.near.moved].host,
      links[swap.far.kept].host,
      links[swap.far.moved].host,
    )

  // Each of the three forks gives one term of `cost_of_four`.
  fork_costs(links, hosts, costs, swap.near.fork, swap.near.kept, swap.near.moved)
  fork_costs(links, hosts, costs, swap.far.fork, swap.far.kept, swap.far.moved)
  fork_costs(links, hosts, costs, links.size - 1, swap.near.fork, swap.far.fork)
}

proof fn fork_costs(links: [Link], hosts: Shape, costs: Costs, fork: Int, one: Node, other: Node) {
  require is_placed(links, hosts) and are_children(links, fork, one, other)
  claim links[fork].host == hosts.common_ancestor(links[one].host, links[other].host)
  claim link_cost(links, hosts, costs, fork)
    == fork_cost(hosts, costs, links[fork].host, links[one].host, links[other].host)
}

// If only these forks' costs differ, so does the total, by just as much.
proof fn few_costs_differ(links: [Link], after: [Link], hosts: Shape, costs: Costs, forks: [Node]) {
  require after.size == links.size and forks.all_distinct(fork => fork)
  require every fork in forks { fork < links.size }
  require every node in 0..links.size {
    forks.has(node) or rise_at(links, after, hosts, costs, node) == 0
  }

  claim total_cost(after, hosts, costs)
    == total_cost(links, hosts, costs)
      + forks.sum(fork => rise_at(links, after, hosts, costs, fork))

  rises = range_list(0, links.size).map(node => rise_at(links, after, hosts, costs, node))
  sum_skips_zeros(rises, forks)
}

proof fn sum_skips_zeros(numbers: [Int], places: [Node]) {
  require places.all_distinct(at => at) and every at in places { at < numbers.size }
  require every at, number in numbers { places.has(at) or number == 0 }
  decreases places.size
  claim numbers.sum() == places.sum(at => numbers.get(at) else 0)

  if places.size > 0 {
    sum_skips_zeros(numbers.with_item_at(places[0], 0), places[1..])
  }
}

spec fn rise_at(links: [Link], after: [Link], hosts: Shape, costs: Costs, node: Int) -> Int {
  link_cost(after, hosts, costs, node) - link_cost(links, hosts, costs, node)
}

pub spec fn is_settled(links: [Link], hosts: Shape, is_weak: [Bool], costs: Costs) -> Bool {
  every swap: Swap { not is_worth_making(links, hosts, is_weak, costs, swap) }
}

spec fn is_worth_making(
  links: [Link],
  hosts: Shape,
  is_weak: [Bool],
  costs: Costs,
  swap: Swap,
) -> Bool {
  is_swap(links, swap)
    and is_across_weak(is_weak, swap)
    and saving_of(links, hosts, costs, swap) > 0
}

pub spec fn is_across_weak(is_weak: [Bool], swap: Swap) -> Bool {
  is_weak.get(swap.near.fork) == true
    and (swap.kind is :plain or is_weak.get(swap.far.fork) == true)
}

spec fn has_no_better_swap(
  links: [Link],
  hosts: Shape,
  costs: Costs,
  inner: Node,
  saving: Int,
) -> Bool {
  every swap: Swap {
    if swap.near.fork == inner and is_plain_swap(links, swap) {
      saving_of(links, hosts, costs, swap) <= saving
    }
  }
}

spec fn is_best_across_weak(
  links: [Link],
  hosts: Shape,
  is_weak: [Bool],
  costs: Costs,
  swap: Swap,
) -> Bool {
  is_worth_making(links, hosts, is_weak, costs, swap)
    and (swap.kind is :root
      or has_no_better_swap(
        links,
        hosts,
        costs,
        swap.near.fork,
        saving_of(links, hosts, costs, swap),
      ))
}

// Each branch that has a plain swap worth making is in the line, unless it has just left.
spec fn misses_no_swap(
  line: Line,
  links: [Link],
  hosts: Shape,
  is_weak: [Bool],
  costs: Costs,
  apart_from: Node?,
) -> Bool {
  line.is_within(links.size) and every swap: Swap {
    if swap.kind is :plain and is_worth_making(links, hosts, is_weak, costs, swap) {
      line.has(swap.near.fork) or swap.near.fork == apart_from
    }
  }
}

// All that the search's loop needs to know of one swap.
proof fn swap_is_progress(draft: Draft, hosts: Shape, is_weak: [Bool], costs: Costs, swap: Swap) {
  require is_placed(draft.links, hosts)
    and is_best_across_weak(draft.links, hosts, is_weak, costs, swap)

  spec before = draft.links
  spec after = swapped(before, hosts, swap)
  claim total_cost(after, hosts, costs)
    == total_cost(before, hosts, costs) - saving_of(before, hosts, costs, swap)
  claim total_cost(after, hosts, costs) >= 0
  claim every copies: Shape {
    if keeps_groups(copies, is_weak, before) { keeps_groups(copies, is_weak, after) }
  }

  // Only on the branches next to it can a plain swap have become worth making.
  claim every next: Swap {
    if next.kind is :plain and is_worth_making(after, hosts, is_weak, costs, next) {
      is_next_to(swap, next.near.fork)
        or (next.near.fork != swap.near.fork
          and is_worth_making(before, hosts, is_weak, costs, next))
    }
  } by {
    match swap.kind {
      :plain => plain_swap_is_local(draft, hosts, costs, swap, next)
      :root => root_swap_is_local(draft, hosts, costs, swap, next)
    }
  }

  swap_saves(draft, hosts, costs, swap)
  swap_leaves_a_tree(draft, hosts, swap)
  cost_is_not_negative(after, hosts, costs)
}

spec fn is_next_to(swap: Swap, node: Node) -> Bool {
  node == swap.far.fork
    or node == swap.near.moved
    or node == swap.far.moved
    or node == swap.near.kept
    or (swap.kind is :root and (node == swap.near.fork or node == swap.far.kept))
}

proof fn three_ignore_order(hosts: Shape, costs: Costs, top: Node, a: Node, b: Node, c: Node) {
  claim cost_of_three(hosts, costs, top, a, b, c) == cost_of_three(hosts, costs, top, b, a, c)
}

proof fn four_ignore_order(hosts: Shape, costs: Costs, a: Node, b: Node, c: Node, d: Node) {
  spec cost = cost_of_four(hosts, costs, a, b, c, d)
  claim cost_of_four(hosts, costs, b, a, c, d) == cost
  claim cost_of_four(hosts, costs, a, b, d, c) == cost
  claim cost_of_four(hosts, costs, b, a, d, c) == cost
  claim cost_of_four(hosts, costs, c, d, a, b) == cost
  claim cost_of_four(hosts, costs, d, c, a, b) == cost
  claim cost_of_four(hosts, costs, c, d, b, a) == cost
  claim cost_of_four(hosts, costs, d, c, b, a) == cost
}

// However it's described, a swap across the root's branch gives the near end one or the other of
// the far end's children.
proof fn root_has_two_swaps(draft: Draft, hosts: Shape, costs: Costs, first: Swap, second: Swap) {
  require is_placed(draft.links, hosts) and is_root_swap(draft.links, first)
  require second == Swap { ..first, far: first.far.with_other_child() }

  spec links = draft.links
  spec a = links[first.near.kept].host
  spec b = links[first.near.moved].host
  spec c = links[first.far.moved].host
  spec d = links[first.far.kept].host
  spec one = cost_of_four(hosts, costs, a, b, c, d) - cost_of_four(hosts, costs, a, c, d, b)
  spec other = cost_of_four(hosts, costs, a, b, c, d) - cost_of_four(hosts, costs, a, d, c, b)
  claim saving_of(links, hosts, costs, first) == one
  claim is_root_swap(links, second) and saving_of(links, hosts, costs, second) == other
  claim every next: Swap {
    if is_root_swap(links, next) {
      saving_of(links, hosts, costs, next) == one or saving_of(links, hosts, costs, next) == other
    }
  }

  four_ignore_order(hosts, costs, a, b, c, d)
  four_ignore_order(hosts, costs, a, c, d, b)
  four_ignore_order(hosts, costs, a, d, c, b)
}

// After the best swap across one branch, nothing more can be saved there, and the only other
// savings that have changed are on the four branches next to it.
proof fn plain_swap_is_local(draft: Draft, hosts: Shape, costs: Costs, swap: Swap, next: Swap) {
  require is_placed(draft.links, hosts) and is_plain_swap(draft.links, swap)
  require saving_of(draft.links, hosts, costs, swap) > 0
  require has_no_better_swap(
    draft.links,
    hosts,
    costs,
    swap.near.fork,
    saving_of(draft.links, hosts, costs, swap),
  )
  claim if is_plain_swap(swapped(draft.links, hosts, swap), next)
      and not is_next_to(swap, next.near.fork) {
    if next.near.fork == swap.near.fork {
      saving_of(swapped(draft.links, hosts, swap), hosts, costs, next) <= 0
    } else {
      is_plain_swap(draft.links, next)
        and saving_of(swapped(draft.links, hosts, swap), hosts, costs, next)
          == saving_of(draft.links, hosts, costs, next)
    }
  }

  Swap { near, far, .. } = swap
  (links, after) = (draft.links, swapped(draft.links, hosts, swap))
  swap_changes_two_forks(draft, hosts, swap)
  if not is_plain_swap(after, next) or is_next_to(swap, next.near.fork) { return }
  if next.near.fork == near.fork {
    prove next.far.fork == far.fork and next.far.moved == near.moved
    (a, b, c, top) =
      (links[near.kept].host, links[near.moved].host, links[far.moved].host, links[far.fork].host)
    rival = Swap { ..swap, near: near.with_other_child() }
    prove is_plain_swap(links, rival)
    prove cost_of_three(hosts, costs, top, a, c, b)
        <= cost_of_three(hosts, costs, top, b, c, a) by {
      three_ignore_order(hosts, costs, top, a, b, c)
      prove saving_of(links, hosts, costs, rival) <= saving_of(links, hosts, costs, swap)
    }

    three_ignore_order(hosts, costs, top, a, c, b)
    three_ignore_order(hosts, costs, top, b, c, a)
  } else {
    prove next.far.fork != near.fork and next.far.fork != far.fork
    prove next.near.kept != near.fork
      and next.near.moved != near.fork
      and next.far.moved != near.fork
  }
}

// After a swap across the root's branch, only the savings on the top six branches have changed.
proof fn root_swap_is_local(draft: Draft, hosts: Shape, costs: Costs, swap: Swap, next: Swap) {
  require is_placed(draft.links, hosts) and is_root_swap(draft.links, swap)
  claim if is_plain_swap(swapped(draft.links, hosts, swap), next)
      and not is_next_to(swap, next.near.fork) {
    is_plain_swap(draft.links, next)
      and saving_of(swapped(draft.links, hosts, swap), hosts, costs, next)
        == saving_of(draft.links, hosts, costs, next)
  }

  (links, after) = (draft.links, swapped(draft.links, hosts, swap))
  swap_changes_two_forks(draft, hosts, swap)
  if not is_plain_swap(after, next) or is_next_to(swap, next.near.fork) { return }
  prove next.far.fork != swap.near.fork and next.far.fork != swap.far.fork
  prove next.near.kept != swap.near.fork
    and next.near.moved != swap.near.fork
    and next.far.moved != swap.near.fork
  prove next.near.kept != swap.far.fork
    and next.near.moved != swap.far.fork
    and next.far.moved != swap.far.fork
}
