part of search

// The links make one binary tree, whose root is the last of them.
pub spec fn is_linked(links: [Link], sizes: [Size]) -> Bool {
  links.size > 0
    and sizes.size == links.size
    and (every node, link in links { (link.parent is none) == (node == links.size - 1) })
    and (every node, link in links {
      if link.parent is some(parent) {
        parent < links.size
          and links[parent].children is some((left, right))
          and (node == left or node == right)
      }
    })
    and every node, link in links {
      if link.children is some((left, right)) {
        left != right
          and left < links.size
          and right < links.size
          and links[left].parent == node
          and links[right].parent == node
          and sizes[node] == sizes[left] + sizes[right] + 1
      }
    }
}

pub spec fn is_draft_of(copies: Shape, host_of: [Node], links: [Link]) -> Bool {
  links.size == copies.size() and host_of.size == copies.size() and every node, link in links {
    link.host == host_of[node]
      and (if node == copies.root() {
        link.parent is none
      } else {
        link.parent == copies.parent(node)
      })
      and if copies.is_fork(node) {
        link.children == (copies.left(node), copies.right(node))
      } else {
        link.children is none
      }
  }
}

// Each fork is in the common ancestor of its children's hosts.
pub spec fn is_placed(links: [Link], hosts: Shape) -> Bool {
  every link in links {
    link.host < hosts.size()
      and if link.children is some((left, right)) {
        left < links.size
          and right < links.size
          and hosts.is_common_ancestor(link.host, links[left].host, links[right].host)
      }
  }
}

pub spec fn has_same_leaves(before: [Link], after: [Link]) -> Bool {
  after.size == before.size and every node, link in before {
    (link.children is none) == (after[node].children is none)
      and (link.children is not none or link.host == after[node].host)
  }
}

// The only link that leads into or out of a strong node's original subtree is that node's own, and
// it leads out.
pub spec fn keeps_groups(copies: Shape, is_weak: [Bool], links: [Link]) -> Bool {
  is_weak.size == copies.size() and links.size == copies.size() and every strong in 0..links.size {
    is_weak[strong] or every node, link in links {
      if link.parent is some(parent) {
        copies.contains(strong, parent) == (copies.contains(strong, node) and node != strong)
      }
    }
  }
}

pub spec fn total_cost(links: [Link], hosts: Shape, costs: Costs) -> Int {
  range_list(0, links.size).sum(node => link_cost(links, hosts, costs, node))
}

pub spec fn link_cost(links: [Link], hosts: Shape, costs: Costs, node: Int) -> Int {
  if not 0 <= node < links.size { return 0 }
  (left, right) = links[node].children else return 0
  if left >= links.size or right >= links.size { return 0 }

  fork_cost(hosts, costs, links[node].host, links[left].host, links[right].host)
}

proof fn cost_is_not_negative(links: [Link], hosts: Shape, costs: Costs) {
  require is_placed(links, hosts)
  claim total_cost(links, hosts, costs) >= 0

  prove every node, link in links { link_cost(links, hosts, costs, node) >= 0 } by {
    if link.children is some((left, right)) {
      depths_below_fork(hosts, link.host, links[left].host, links[right].host)
    }
  }
}

// The tree has ((kept, moved), uncle), in some order.
pub spec fn is_swap(links: [Link], swap: Swap) -> Bool {
  Swap { inner, outer, kept, moved, uncle } = swap
  inner < links.size
    and outer < links.size
    and kept < links.size
    and moved < links.size
    and uncle < links.size
    and (links[inner].children == (kept, moved) or links[inner].children == (moved, kept))
    and (links[outer].children == (inner, uncle) or links[outer].children == (uncle, inner))
}

pub spec fn swapped(links: [Link], hosts: Shape, swap: Swap) -> [Link] {
  require is_swap(links, swap) and is_placed(links, hosts)

  Swap { inner, outer, kept, moved, uncle } = swap
  host = hosts.common_ancestor(links[kept].host, links[uncle].host)
  links
    .with_item_at(inner, Link { ..links[inner], children: (kept, uncle), host })
    .with_item_at(outer, Link { ..links[outer], children: (inner, moved) })
    .with_item_at(uncle, Link { ..links[uncle], parent: inner })
    .with_item_at(moved, Link { ..links[moved], parent: outer })
}

// `top` is the lowest host that contains all three.
spec fn covers_three(hosts: Shape, top: Node, a: Node, b: Node, c: Node) -> Bool {
  top < hosts.size()
    and hosts.contains(top, a)
    and hosts.contains(top, b)
    and hosts.contains(top, c)
    and every other in 0..hosts.size() {
      if hosts.contains(other, a) and hosts.contains(other, b) and hosts.contains(other, c) {
        hosts.contains(other, top)
      }
    }
}

spec fn cost_of_three(hosts: Shape, costs: Costs, top: Node, a: Node, b: Node, c: Node) -> Int {
  if a >= hosts.size() or b >= hosts.size() { return 0 }

  pair = hosts.common_ancestor(a, b)
  fork_cost(hosts, costs, pair, a, b) + fork_cost(hosts, costs, top, pair, c)
}

pub spec fn saving_of(links: [Link], hosts: Shape, costs: Costs, swap: Swap) -> Int {
  require is_swap(links, swap)

  (kept, moved) = (links[swap.kept].host, links[swap.moved].host)
  (uncle, top) = (links[swap.uncle].host, links[swap.outer].host)
  cost_of_three(hosts, costs, top, kept, moved, uncle)
    - cost_of_three(hosts, costs, top, kept, uncle, moved)
}

pub proof fn swap_leaves_a_tree(draft: Draft, hosts: Shape, swap: Swap) {
  require is_placed(draft.links, hosts) and is_swap(draft.links, swap)
  claim draft.sizes[swap.kept] + draft.sizes[swap.uncle] + 1 < draft.sizes[swap.outer]
  claim is_linked(
    swapped(draft.links, hosts, swap),
    draft.sizes.with_item_at(swap.inner, draft.sizes[swap.kept] + draft.sizes[swap.uncle] + 1),
  )
  claim is_placed(swapped(draft.links, hosts, swap), hosts)
}

pub spec fn Draft.after(self, hosts: Shape, swap: Swap) -> Draft {
  opaque

  require is_placed(@links, hosts) and is_swap(@links, swap)
  claim result.links == swapped(@links, hosts, swap)

  proof swap_leaves_a_tree(self, hosts, swap)

  Draft {
    links: swapped(@links, hosts, swap),
    sizes: proof_only(@sizes.with_item_at(swap.inner, @sizes[swap.kept] + @sizes[swap.uncle] + 1)),
  }
}

pub proof fn swap_changes_two_forks(draft: Draft, hosts: Shape, swap: Swap) {
  require is_placed(draft.links, hosts) and is_swap(draft.links, swap)

  spec after = swapped(draft.links, hosts, swap)
  claim after.size == draft.links.size and every node, link in after {
    (node == swap.inner or link.host == draft.links[node].host)
      and (node == swap.inner or node == swap.outer or link.children == draft.links[node].children)
  }

  claim every node, link in after {
    link.parent
      == draft.links[
        if node == swap.moved { swap.uncle } else if node == swap.uncle { swap.moved } else { node }
      ].parent
  }

  claim after[swap.inner].children == (swap.kept, swap.uncle)
  claim after[swap.outer].children == (swap.inner, swap.moved)
}

// Only the costs of the two forks change.
pub proof fn swap_saves(draft: Draft, hosts: Shape, costs: Costs, swap: Swap) {
  require is_placed(draft.links, hosts) and is_swap(draft.links, swap)
  claim total_cost(swapped(draft.links, hosts, swap), hosts, costs)
    == total_cost(draft.links, hosts, costs) - saving_of(draft.links, hosts, costs, swap)

  Swap { inner, outer, kept, moved, uncle } = swap
  (links, after) = (draft.links, swapped(draft.links, hosts, swap))
  pair = hosts.common_ancestor(links[kept].host, links[moved].host)
  prove links[inner].host == pair
  swap_changes_two_forks(draft, hosts, swap)
  prove link_cost(links, hosts, costs, inner)
    == fork_cost(hosts, costs, pair, links[kept].host, links[moved].host)
  prove link_cost(links, hosts, costs, outer)
    == fork_cost(hosts, costs, links[outer].host, pair, links[uncle].host)
  prove link_cost(after, hosts, costs, inner)
    == fork_cost(hosts, costs, after[inner].host, links[kept].host, links[uncle].host)
  prove link_cost(after, hosts, costs, outer)
    == fork_cost(hosts, costs, links[outer].host, after[inner].host, links[moved].host)
  two_costs_differ(links, after, hosts, costs, inner, outer, links.size)
}

proof fn two_costs_differ(
  links: [Link],
  after: [Link],
  hosts: Shape,
  costs: Costs,
  one: Node,
  other: Node,
  size: Int,
) {
  require one != other and size >= 0
  require every node in 0..size {
    node == one
      or node == other
      or link_cost(after, hosts, costs, node) == link_cost(links, hosts, costs, node)
  }

  decreases size
  claim range_list(0, size).sum(node => link_cost(after, hosts, costs, node))
    == range_list(0, size).sum(node => link_cost(links, hosts, costs, node))
      + (if one < size {
        link_cost(after, hosts, costs, one) - link_cost(links, hosts, costs, one)
      } else {
        0
      })
      + (if other < size {
        link_cost(after, hosts, costs, other) - link_cost(links, hosts, costs, other)
      } else {
        0
      })

  if size > 0 {
    two_costs_differ(links, after, hosts, costs, one, other, size - 1)
  }
}

pub spec fn is_settled(links: [Link], hosts: Shape, is_weak: [Bool], costs: Costs) -> Bool {
  every swap: Swap { not is_worth_making(links, hosts, is_weak, costs, swap) }
}

spec fn is_worth_making(
  links: [Link],
  hosts: Shape,
  is_weak: [Bool],
  costs: Costs,
  swap: Swap,
) -> Bool {
  is_swap(links, swap)
    and is_weak.get(swap.inner) == true
    and saving_of(links, hosts, costs, swap) > 0
}

spec fn has_no_better_swap(
  links: [Link],
  hosts: Shape,
  costs: Costs,
  inner: Node,
  saving: Int,
) -> Bool {
  every swap: Swap {
    if swap.inner == inner and is_swap(links, swap) {
      saving_of(links, hosts, costs, swap) <= saving
    }
  }
}

spec fn is_next_to(swap: Swap, node: Node) -> Bool {
  node == swap.outer or node == swap.moved or node == swap.uncle or node == swap.kept
}

proof fn cost_ignores_order(hosts: Shape, costs: Costs, top: Node, a: Node, b: Node, c: Node) {
  claim cost_of_three(hosts, costs, top, a, b, c) == cost_of_three(hosts, costs, top, b, a, c)
}

// After the best swap across one branch, nothing more can be saved there, and the only other
// savings that have changed are on the four branches next to it.
proof fn swap_is_local(draft: Draft, hosts: Shape, costs: Costs, swap: Swap, next: Swap) {
  require is_placed(draft.links, hosts) and is_swap(draft.links, swap)
  require saving_of(draft.links, hosts, costs, swap) > 0
  require has_no_better_swap(
    draft.links,
    hosts,
    costs,
    swap.inner,
    saving_of(draft.links, hosts, costs, swap),
  )
  claim if is_swap(swapped(draft.links, hosts, swap), next) and not is_next_to(swap, next.inner) {
    if next.inner == swap.inner {
      saving_of(swapped(draft.links, hosts, swap), hosts, costs, next) <= 0
    } else {
      is_swap(draft.links, next)
        and saving_of(swapped(draft.links, hosts, swap), hosts, costs, next)
          == saving_of(draft.links, hosts, costs, next)
    }
  }

  Swap { inner, outer, kept, moved, uncle } = swap
  (links, after) = (draft.links, swapped(draft.links, hosts, swap))
  swap_changes_two_forks(draft, hosts, swap)
  if not is_swap(after, next) or is_next_to(swap, next.inner) { return }
  if next.inner == inner {
    prove next.outer == outer and next.uncle == moved
    (a, b, c, top) = (links[kept].host, links[moved].host, links[uncle].host, links[outer].host)
    prove is_swap(links, Swap { ..swap, kept: moved, moved: kept })
    prove cost_of_three(hosts, costs, top, a, c, b)
        <= cost_of_three(hosts, costs, top, b, c, a) by {
      cost_ignores_order(hosts, costs, top, a, b, c)
      prove saving_of(links, hosts, costs, Swap { ..swap, kept: moved, moved: kept })
        <= saving_of(links, hosts, costs, swap)
    }

    cost_ignores_order(hosts, costs, top, a, c, b)
    cost_ignores_order(hosts, costs, top, b, c, a)
  } else {
    prove next.outer != inner and next.outer != outer
    prove next.kept != inner and next.moved != inner and next.uncle != inner
  }
}
