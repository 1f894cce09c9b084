part of search

// The links make one binary tree, whose root is the last of them.
pub spec fn is_linked(links: [Link], sizes: [Size]) -> Bool {
  links.size > 0
    and sizes.size == links.size
    and (every node, link in links { (link.parent is none) == (node == links.size - 1) })
    and (every node, link in links {
      if link.parent is some(parent) {
        parent < links.size
          and links[parent].children is some((left, right))
          and (node == left or node == right)
      }
    })
    and every node, link in links {
      if link.children is some((left, right)) {
        left != right
          and left < links.size
          and right < links.size
          and links[left].parent == node
          and links[right].parent == node
          and sizes[node] == sizes[left] + sizes[right] + 1
      }
    }
}

pub spec fn is_draft_of(copies: Shape, host_of: [Node], links: [Link]) -> Bool {
  links.size == copies.size() and host_of.size == copies.size() and every node, link in links {
    link.host == host_of[node]
      and (if node == copies.root() {
        link.parent is none
      } else {
        link.parent == copies.parent(node)
      })
      and if copies.is_fork(node) {
        link.children == (copies.left(node), copies.right(node))
          or link.children == (copies.right(node), copies.left(node))
      } else {
        link.children is none
      }
  }
}

// Each fork is in the common ancestor of its children's hosts.
pub spec fn is_placed(links: [Link], hosts: Shape) -> Bool {
  every link in links {
    link.host < hosts.size()
      and if link.children is some((left, right)) {
        left < links.size
          and right < links.size
          and hosts.is_common_ancestor(link.host, links[left].host, links[right].host)
      }
  }
}

pub spec fn has_same_leaves(before: [Link], after: [Link]) -> Bool {
  after.size == before.size and every node, link in before {
    (link.children is none) == (after[node].children is none)
      and (link.children is not none or link.host == after[node].host)
  }
}

// The only link that leads into or out of a strong node's original subtree is that node's own, and
// it leads out.
pub spec fn keeps_groups(copies: Shape, is_weak: [Bool], links: [Link]) -> Bool {
  is_weak.size == copies.size() and links.size == copies.size() and every strong in 0..links.size {
    is_weak[strong] or every node, link in links {
      if link.parent is some(parent) {
        copies.contains(strong, parent) == (copies.contains(strong, node) and node != strong)
      }
    }
  }
}

pub spec fn total_cost(links: [Link], hosts: Shape, costs: Costs) -> Int {
  range_list(0, links.size).sum(node => link_cost(links, hosts, costs, node))
}

pub spec fn link_cost(links: [Link], hosts: Shape, costs: Costs, node: Int) -> Int {
  if not 0 <= node < links.size { return 0 }
  (left, right) = links[node].children else return 0
  if left >= links.size or right >= links.size { return 0 }

  fork_cost(hosts, costs, links[node].host, links[left].host, links[right].host)
}

proof fn cost_is_not_negative(links: [Link], hosts: Shape, costs: Costs) {
  require is_placed(links, hosts)
  claim total_cost(links, hosts, costs) >= 0

  prove every node, link in links { link_cost(links, hosts, costs, node) >= 0 } by {
    if link.children is some((left, right)) {
      depths_below_fork(hosts, link.host, links[left].host, links[right].host)
    }
  }
}

pub spec fn is_swap(links: [Link], swap: Swap) -> Bool {
  is_plain_swap(links, swap) or is_root_swap(links, swap)
}

// The tree has ((kept, moved), uncle), in some order.
pub spec fn is_plain_swap(links: [Link], swap: Swap) -> Bool {
  Swap { inner, outer, kept, moved, uncle } = swap
  are_children(links, inner, kept, moved) and are_children(links, outer, inner, uncle)
}

// The whole tree is ((kept, moved), (_, uncle)), in some order.
pub spec fn is_root_swap(links: [Link], swap: Swap) -> Bool {
  Swap { inner, outer, kept, moved, uncle } = swap
  are_children(links, inner, kept, moved)
    and are_children(links, links.size - 1, inner, outer)
    and are_children(links, outer, beside_uncle(links, swap), uncle)
}

spec fn are_children(links: [Link], parent: Int, one: Node, other: Node) -> Bool {
  0 <= parent < links.size
    and one < links.size
    and other < links.size
    and (links[parent].children == (one, other) or links[parent].children == (other, one))
}

// The child that `outer` keeps. In a plain swap, that's `inner`.
spec fn beside_uncle(links: [Link], swap: Swap) -> Node {
  if swap.outer >= links.size { return 0 }
  (left, right) = links[swap.outer].children else return 0
  if left == swap.uncle { right } else { left }
}

pub spec fn swapped(links: [Link], hosts: Shape, swap: Swap) -> [Link] {
  require is_swap(links, swap) and is_placed(links, hosts)

  Swap { inner, outer, kept, moved, uncle } = swap
  other = beside_uncle(links, swap)
  host = hosts.common_ancestor(links[kept].host, links[uncle].host)
  outer_host = if other == inner {
    links[outer].host
  } else {
    hosts.common_ancestor(links[other].host, links[moved].host)
  }

  links
    .with_item_at(inner, Link { ..links[inner], children: (kept, uncle), host })
    .with_item_at(outer, Link { ..links[outer], children: (other, moved), host: outer_host })
    .with_item_at(uncle, Link { ..links[uncle], parent: inner })
    .with_item_at(moved, Link { ..links[moved], parent: outer })
}

spec fn swapped_sizes(links: [Link], sizes: [Size], swap: Swap) -> [Size] {
  require is_linked(links, sizes) and is_swap(links, swap)

  Swap { inner, outer, kept, moved, uncle } = swap
  other = beside_uncle(links, swap)
  sizes
    .with_item_at(inner, sizes[kept] + sizes[uncle] + 1)
    .with_item_at(
      outer,
      if other == inner { sizes[outer] } else { sizes[other] + sizes[moved] + 1 },
    )
}

// `top` is the lowest host that contains all three.
spec fn covers_three(hosts: Shape, top: Node, a: Node, b: Node, c: Node) -> Bool {
  top < hosts.size()
    and hosts.contains(top, a)
    and hosts.contains(top, b)
    and hosts.contains(top, c)
    and every other in 0..hosts.size() {
      if hosts.contains(other, a) and hosts.contains(other, b) and hosts.contains(other, c) {
        hosts.contains(other, top)
      }
    }
}

spec fn cost_of_three(hosts: Shape, costs: Costs, top: Node, a: Node, b: Node, c: Node) -> Int {
  if a >= hosts.size() or b >= hosts.size() { return 0 }

  pair = hosts.common_ancestor(a, b)
  fork_cost(hosts, costs, pair, a, b) + fork_cost(hosts, costs, top, pair, c)
}

spec fn cost_of_four(hosts: Shape, costs: Costs, a: Node, b: Node, c: Node, d: Node) -> Int {
  opaque

  if max(max(a, b), max(c, d)) >= hosts.size() { return 0 }

  (one, other) = (hosts.common_ancestor(a, b), hosts.common_ancestor(c, d))
  fork_cost(hosts, costs, one, a, b)
    + fork_cost(hosts, costs, other, c, d)
    + fork_cost(hosts, costs, hosts.common_ancestor(one, other), one, other)
}

pub spec fn saving_of(links: [Link], hosts: Shape, costs: Costs, swap: Swap) -> Int {
  require is_swap(links, swap)

  (kept, moved) = (links[swap.kept].host, links[swap.moved].host)
  (uncle, top) = (links[swap.uncle].host, links[swap.outer].host)
  if is_plain_swap(links, swap) {
    return cost_of_three(hosts, costs, top, kept, moved, uncle)
      - cost_of_three(hosts, costs, top, kept, uncle, moved)
  }

  other = links[beside_uncle(links, swap)].host
  cost_of_four(hosts, costs, kept, moved, other, uncle)
    - cost_of_four(hosts, costs, kept, uncle, other, moved)
}

pub proof fn swap_leaves_a_tree(draft: Draft, hosts: Shape, swap: Swap) {
  require is_placed(draft.links, hosts) and is_swap(draft.links, swap)
  claim is_linked(swapped(draft.links, hosts, swap), swapped_sizes(draft.links, draft.sizes, swap))
  claim is_placed(swapped(draft.links, hosts, swap), hosts)

  // The highest fork that's touched has the same leaves as before, so it keeps its host.
  swap_changes_two_forks(draft, hosts, swap)
  (links, after) = (draft.links, swapped(draft.links, hosts, swap))
  if is_plain_swap(links, swap) {
    prove hosts.is_common_ancestor(
      links[swap.outer].host,
      after[swap.inner].host,
      links[swap.moved].host,
    )
  } else {
    prove hosts.is_common_ancestor(
      links[links.size - 1].host,
      after[swap.inner].host,
      after[swap.outer].host,
    )
  }
}

pub spec fn Draft.after(self, hosts: Shape, swap: Swap) -> Draft {
  opaque

  require is_placed(@links, hosts) and is_swap(@links, swap)
  claim result.links == swapped(@links, hosts, swap)

  proof swap_leaves_a_tree(self, hosts, swap)

  Draft {
    links: swapped(@links, hosts, swap),
    sizes: proof_only(swapped_sizes(@links, @sizes, swap)),
  }
}

pub proof fn swap_changes_two_forks(draft: Draft, hosts: Shape, swap: Swap) {
  require is_placed(draft.links, hosts) and is_swap(draft.links, swap)

  spec after = swapped(draft.links, hosts, swap)
  claim after.size == draft.links.size and every node, link in after {
    node == swap.inner
      or node == swap.outer
      or (link.host == draft.links[node].host and link.children == draft.links[node].children)
  }

  claim if is_plain_swap(draft.links, swap) {
    after[swap.outer].host == draft.links[swap.outer].host
  }

  claim every node, link in after {
    link.parent
      == draft.links[
        if node == swap.moved { swap.uncle } else if node == swap.uncle { swap.moved } else { node }
      ].parent
  }

  claim after[swap.inner].children == (swap.kept, swap.uncle)
  claim after[swap.outer].children == (beside_uncle(draft.links, swap), swap.moved)
}

pub proof fn swap_saves(draft: Draft, hosts: Shape, costs: Costs, swap: Swap) {
  require is_placed(draft.links, hosts) and is_swap(draft.links, swap)
  claim total_cost(swapped(draft.links, hosts, swap), hosts, costs)
    == total_cost(draft.links, hosts, costs) - saving_of(draft.links, hosts, costs, swap)

  if is_plain_swap(draft.links, swap) {
    plain_swap_saves(draft, hosts, costs, swap)
  } else {
    root_swap_saves(draft, hosts, costs, swap)
  }
}

// Only the costs of the two forks change.
proof fn plain_swap_saves(draft: Draft, hosts: Shape, costs: Costs, swap: Swap) {
  require is_placed(draft.links, hosts) and is_plain_swap(draft.links, swap)
  claim total_cost(swapped(draft.links, hosts, swap), hosts, costs)
    == total_cost(draft.links, hosts, costs) - saving_of(draft.links, hosts, costs, swap)

  Swap { inner, outer, kept, moved, uncle } = swap
  (links, after) = (draft.links, swapped(draft.links, hosts, swap))
  pair = hosts.common_ancestor(links[kept].host, links[moved].host)
  prove links[inner].host == pair
  swap_changes_two_forks(draft, hosts, swap)
  prove link_cost(links, hosts, costs, inner)
    == fork_cost(hosts, costs, pair, links[kept].host, links[moved].host)
  prove link_cost(links, hosts, costs, outer)
    == fork_cost(hosts, costs, links[outer].host, pair, links[uncle].host)
  prove link_cost(after, hosts, costs, inner)
    == fork_cost(hosts, costs, after[inner].host, links[kept].host, links[uncle].host)
  prove link_cost(after, hosts, costs, outer)
    == fork_cost(hosts, costs, links[outer].host, after[inner].host, links[moved].host)
  few_costs_differ(links, after, hosts, costs, inner, outer, links.size, links.size)
}

// Only the costs of the root and its two children change.
proof fn root_swap_saves(draft: Draft, hosts: Shape, costs: Costs, swap: Swap) {
  require is_placed(draft.links, hosts) and is_root_swap(draft.links, swap)
  claim total_cost(swapped(draft.links, hosts, swap), hosts, costs)
    == total_cost(draft.links, hosts, costs) - saving_of(draft.links, hosts, costs, swap)

  (links, after) = (draft.links, draft.after(hosts, swap).links)
  swap_leaves_a_tree(draft, hosts, swap)
  swap_changes_two_forks(draft, hosts, swap)
  prove not is_plain_swap(links, swap)
  top_costs(links, hosts, costs, swap)
  undoing = Swap { ..swap, moved: swap.uncle, uncle: swap.moved }
  prove beside_uncle(after, undoing) == beside_uncle(links, swap)
  top_costs(after, hosts, costs, undoing)
  few_costs_differ(links, after, hosts, costs, swap.inner, swap.outer, links.size - 1, links.size)
}

proof fn top_costs(links: [Link], hosts: Shape, costs: Costs, swap: Swap) {
  require is_placed(links, hosts) and is_root_swap(links, swap)
  claim link_cost(links, hosts, costs, swap.inner)
      + link_cost(links, hosts, costs, swap.outer)
      + link_cost(links, hosts, costs, links.size - 1)
    == cost_of_four(
      hosts,
      costs,
      links[swap.kept].host,
      links[swap.moved].host,
      links[beside_uncle(links, swap)].host,
      links[swap.uncle].host,
    )

  // Each of the three forks gives one term of `cost_of_four`.
  fork_costs(links, hosts, costs, swap.inner, swap.kept, swap.moved)
  fork_costs(links, hosts, costs, swap.outer, beside_uncle(links, swap), swap.uncle)
  fork_costs(links, hosts, costs, links.size - 1, swap.inner, swap.outer)
}

proof fn fork_costs(links: [Link], hosts: Shape, costs: Costs, fork: Int, one: Node, other: Node) {
  require is_placed(links, hosts) and are_children(links, fork, one, other)
  claim links[fork].host == hosts.common_ancestor(links[one].host, links[other].host)
  claim link_cost(links, hosts, costs, fork)
    == fork_cost(hosts, costs, links[fork].host, links[one].host, links[other].host)
}

// If just two costs differ, `third` can be past the end.
proof fn few_costs_differ(
  links: [Link],
  after: [Link],
  hosts: Shape,
  costs: Costs,
  first: Node,
  second: Node,
  third: Int,
  size: Int,
) {
  require first != second and first != third and second != third and third >= 0 and size >= 0
  require every node in 0..size {
    node == first
      or node == second
      or node == third
      or link_cost(after, hosts, costs, node) == link_cost(links, hosts, costs, node)
  }

  decreases size
  claim range_list(0, size).sum(node => link_cost(after, hosts, costs, node))
    == range_list(0, size).sum(node => link_cost(links, hosts, costs, node))
      + rise_below(links, after, hosts, costs, first, size)
      + rise_below(links, after, hosts, costs, second, size)
      + rise_below(links, after, hosts, costs, third, size)

  if size > 0 {
    few_costs_differ(links, after, hosts, costs, first, second, third, size - 1)
  }
}

// What a node adds to the cost of the first `size` links.
spec fn rise_below(
  links: [Link],
  after: [Link],
  hosts: Shape,
  costs: Costs,
  node: Int,
  size: Int,
) -> Int {
  if node >= size { return 0 }
  link_cost(after, hosts, costs, node) - link_cost(links, hosts, costs, node)
}

pub spec fn is_settled(links: [Link], hosts: Shape, is_weak: [Bool], costs: Costs) -> Bool {
  every swap: Swap { not is_worth_making(links, hosts, is_weak, costs, swap) }
}

spec fn is_worth_making(
  links: [Link],
  hosts: Shape,
  is_weak: [Bool],
  costs: Costs,
  swap: Swap,
) -> Bool {
  is_swap(links, swap)
    and is_across_weak(links, is_weak, swap)
    and saving_of(links, hosts, costs, swap) > 0
}

spec fn is_across_weak(links: [Link], is_weak: [Bool], swap: Swap) -> Bool {
  is_weak.get(swap.inner) == true
    and (is_plain_swap(links, swap) or is_weak.get(swap.outer) == true)
}

spec fn has_no_better_swap(
  links: [Link],
  hosts: Shape,
  costs: Costs,
  inner: Node,
  saving: Int,
) -> Bool {
  every swap: Swap {
    if swap.inner == inner and is_plain_swap(links, swap) {
      saving_of(links, hosts, costs, swap) <= saving
    }
  }
}

spec fn is_next_to(links: [Link], swap: Swap, node: Node) -> Bool {
  node == swap.outer
    or node == swap.moved
    or node == swap.uncle
    or node == swap.kept
    or (is_root_swap(links, swap) and (node == swap.inner or node == beside_uncle(links, swap)))
}

proof fn cost_ignores_order(hosts: Shape, costs: Costs, top: Node, a: Node, b: Node, c: Node) {
  claim cost_of_three(hosts, costs, top, a, b, c) == cost_of_three(hosts, costs, top, b, a, c)
}

proof fn pairs_ignore_order(hosts: Shape, costs: Costs, a: Node, b: Node, c: Node, d: Node) {
  spec cost = cost_of_four(hosts, costs, a, b, c, d)
  claim cost_of_four(hosts, costs, b, a, c, d) == cost
  claim cost_of_four(hosts, costs, a, b, d, c) == cost
  claim cost_of_four(hosts, costs, b, a, d, c) == cost
  claim cost_of_four(hosts, costs, c, d, a, b) == cost
  claim cost_of_four(hosts, costs, d, c, a, b) == cost
  claim cost_of_four(hosts, costs, c, d, b, a) == cost
  claim cost_of_four(hosts, costs, d, c, b, a) == cost
}

// However it's described, a swap across the root's branch pairs `kept` with `uncle` or with
// `other`.
proof fn root_has_two_swaps(draft: Draft, hosts: Shape, costs: Costs, swap: Swap, other: Node) {
  require is_placed(draft.links, hosts) and is_root_swap(draft.links, swap)
  require other == beside_uncle(draft.links, swap)

  spec links = draft.links
  spec a = links[swap.kept].host
  spec b = links[swap.moved].host
  spec c = links[swap.uncle].host
  spec d = links[other].host
  spec one = cost_of_four(hosts, costs, a, b, c, d) - cost_of_four(hosts, costs, a, c, d, b)
  spec second = cost_of_four(hosts, costs, a, b, c, d) - cost_of_four(hosts, costs, a, d, c, b)
  claim saving_of(links, hosts, costs, swap) == one
  claim is_root_swap(links, Swap { ..swap, uncle: other })
    and saving_of(links, hosts, costs, Swap { ..swap, uncle: other }) == second
  claim every next: Swap {
    if is_root_swap(links, next) {
      saving_of(links, hosts, costs, next) == one or saving_of(links, hosts, costs, next) == second
    }
  } by {
    prove not is_plain_swap(links, next)
  }

  pairs_ignore_order(hosts, costs, a, b, c, d)
  pairs_ignore_order(hosts, costs, a, c, d, b)
  pairs_ignore_order(hosts, costs, a, d, c, b)
}

// After the best swap across one branch, nothing more can be saved there, and the only other
// savings that have changed are on the four branches next to it.
proof fn swap_is_local(draft: Draft, hosts: Shape, costs: Costs, swap: Swap, next: Swap) {
  require is_placed(draft.links, hosts) and is_plain_swap(draft.links, swap)
  require saving_of(draft.links, hosts, costs, swap) > 0
  require has_no_better_swap(
    draft.links,
    hosts,
    costs,
    swap.inner,
    saving_of(draft.links, hosts, costs, swap),
  )
  claim if is_plain_swap(swapped(draft.links, hosts, swap), next)
      and not is_next_to(draft.links, swap, next.inner) {
    if next.inner == swap.inner {
      saving_of(swapped(draft.links, hosts, swap), hosts, costs, next) <= 0
    } else {
      is_plain_swap(draft.links, next)
        and saving_of(swapped(draft.links, hosts, swap), hosts, costs, next)
          == saving_of(draft.links, hosts, costs, next)
    }
  }

  Swap { inner, outer, kept, moved, uncle } = swap
  (links, after) = (draft.links, swapped(draft.links, hosts, swap))
  swap_changes_two_forks(draft, hosts, swap)
  if not is_plain_swap(after, next) or is_next_to(links, swap, next.inner) { return }
  if next.inner == inner {
    prove next.outer == outer and next.uncle == moved
    (a, b, c, top) = (links[kept].host, links[moved].host, links[uncle].host, links[outer].host)
    prove is_plain_swap(links, Swap { ..swap, kept: moved, moved: kept })
    prove cost_of_three(hosts, costs, top, a, c, b)
        <= cost_of_three(hosts, costs, top, b, c, a) by {
      cost_ignores_order(hosts, costs, top, a, b, c)
      prove saving_of(links, hosts, costs, Swap { ..swap, kept: moved, moved: kept })
        <= saving_of(links, hosts, costs, swap)
    }

    cost_ignores_order(hosts, costs, top, a, c, b)
    cost_ignores_order(hosts, costs, top, b, c, a)
  } else {
    prove next.outer != inner and next.outer != outer
    prove next.kept != inner and next.moved != inner and next.uncle != inner
  }
}

// After a swap across the root's branch, only the savings on the top six branches have changed.
proof fn root_swap_is_local(draft: Draft, hosts: Shape, costs: Costs, swap: Swap, next: Swap) {
  require is_placed(draft.links, hosts) and is_root_swap(draft.links, swap)
  claim if is_plain_swap(swapped(draft.links, hosts, swap), next)
      and not is_next_to(draft.links, swap, next.inner) {
    is_plain_swap(draft.links, next)
      and saving_of(swapped(draft.links, hosts, swap), hosts, costs, next)
        == saving_of(draft.links, hosts, costs, next)
  }

  (links, after) = (draft.links, swapped(draft.links, hosts, swap))
  swap_changes_two_forks(draft, hosts, swap)
  if not is_plain_swap(after, next) or is_next_to(links, swap, next.inner) { return }
  prove next.outer != swap.inner and next.outer != swap.outer
  prove next.kept != swap.inner and next.moved != swap.inner and next.uncle != swap.inner
  prove next.kept != swap.outer and next.moved != swap.outer and next.uncle != swap.outer
}
