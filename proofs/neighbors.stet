// The search prices a swap by looking at two forks. This shows that it's the price of explaining
// the swapped tree from scratch.

part of reconciliation

spec fn swap_of_links(swap: Swap, link_of: [Node]) -> Swap {
  Swap { ..swap, near: end_of_links(swap.near, link_of), far: end_of_links(swap.far, link_of) }
}

spec fn end_of_links(end: End, link_of: [Node]) -> End {
  End {
    fork: link_of.get(end.fork) else 0,
    kept: link_of.get(end.kept) else 0,
    moved: link_of.get(end.moved) else 0,
  }
}

spec fn composed(first: [Node], second: [Node]) -> [Node] {
  opaque

  require tree.is_numbering(first, second.size) and tree.is_numbering(second, second.size)
  claim result.size == first.size and every at, number in result { number == second[first[at]] }

  first.map(number => second.get(number) else 0)
}

proof fn composed_is_numbering(first: [Node], second: [Node]) {
  require tree.is_numbering(first, second.size) and tree.is_numbering(second, second.size)
  claim tree.is_numbering(composed(first, second), second.size)

  prove every number in 0..second.size { composed(first, second).has(number) }
}

proof fn swap_is_mirrored(copies: Tree, draft: Draft, link_of: [Node], swap: Swap) {
  require mirrors(copies.shape, draft.links, link_of) and is_swap_in(copies, swap)
  claim search.is_swap(draft.links, swap_of_links(swap, link_of))

  mirror_has_same_children(copies.shape, draft, link_of, swap.near.fork)
  mirror_has_same_children(copies.shape, draft, link_of, swap.far.fork)
  mirror_has_same_children(copies.shape, draft, link_of, copies.root())
}

proof fn neighbor_mirrors_swap(
  found: Reconciliation,
  draft: Draft,
  link_of: [Node],
  other: Reconciliation,
  swap: Swap,
  source_of: [Node],
) {
  require has_hosts_from(found, draft.links, link_of)
    and is_one_swap_away(found, other, swap, source_of)
  claim search.is_swap(draft.links, swap_of_links(swap, link_of))
  claim has_hosts_from(
    other,
    search.swapped(draft.links, found.hosts.shape, swap_of_links(swap, link_of)),
    composed(source_of, link_of),
  )

  (hosts, made, other_links) =
    (found.hosts.shape.value, swap_of_links(swap, link_of), composed(source_of, link_of))
  swap_is_mirrored(found.copies, draft, link_of, swap)
  search.swap_leaves_a_tree(draft, hosts, made)
  search.swap_changes_two_forks(draft, hosts, made)
  composed_is_numbering(source_of, link_of)
  after = draft.after(hosts, made)
  prove every node, source in source_of {
    after.links[other_links[node]].parent
      == draft.links[
        link_of[
          if source == swap.near.moved {
            swap.far.moved
          } else if source == swap.far.moved {
            swap.near.moved
          } else {
            source
          }
        ]
      ].parent
  }

  prove mirrors(other.copies.shape, after.links, other_links)
  prove every node, link in other_links {
    not other.copies.is_leaf(node) or other.host_of[node] == after.links[link].host
  } by {
    mirror_has_same_children(other.copies.shape, after, other_links, node)
    mirror_has_same_host(found, draft, link_of, source_of[node])
  }
}

proof fn neighbor_is_no_cheaper(
  found: Reconciliation,
  costs: Costs,
  is_weak: [Bool],
  draft: Draft,
  link_of: [Node],
  other: Reconciliation,
  swap: Swap,
  source_of: [Node],
) {
  require has_hosts_from(found, draft.links, link_of) and is_weak.size == link_of.size
  require search.is_settled(draft.links, found.hosts.shape, is_weak, costs)
  claim if is_one_swap_away(found, other, swap, source_of)
      and search.is_across_weak(is_weak, swap_of_links(swap, link_of)) {
    found.cost(costs) <= other.cost(costs)
  }

  if not is_one_swap_away(found, other, swap, source_of)
      or not search.is_across_weak(is_weak, swap_of_links(swap, link_of)) {
    return
  }

  (hosts, made) = (found.hosts.shape.value, swap_of_links(swap, link_of))
  neighbor_mirrors_swap(found, draft, link_of, other, swap, source_of)
  search.swap_saves(draft, hosts, costs, made)

  // Each of the two trees costs what its draft does.
  mirror_has_same_cost(found, draft, link_of, costs)
  mirror_has_same_cost(other, draft.after(hosts, made), composed(source_of, link_of), costs)
}

// A tree that mirrors a finished draft has that draft's cost, and no cheaper neighbor.
proof fn mirror_is_settled(
  found: Reconciliation,
  min_support: F64,
  costs: Costs,
  keep_root: Bool,
  is_weak: [Bool],
  draft: Draft,
  link_of: [Node],
) {
  require has_hosts_from(found, draft.links, link_of) and is_weak.size == link_of.size
  require search.is_settled(draft.links, found.hosts.shape, is_weak, costs)
  require covers_weak_branches(is_weak, found.copies, min_support, keep_root, link_of)
  claim found.cost(costs) == search.total_cost(draft.links, found.hosts.shape, costs)
  claim has_no_cheaper_neighbor(found, min_support, costs, keep_root)

  mirror_has_same_cost(found, draft, link_of, costs)
  prove every other: Reconciliation {
    every swap: Swap {
      every source_of: List<Node> {
        if is_one_swap_away(found, other, swap, source_of)
            and search.is_across_weak(is_weak, swap_of_links(swap, link_of)) {
          found.cost(costs) <= other.cost(costs)
        }
      }
    }
  } by {
    neighbor_is_no_cheaper(found, costs, is_weak, draft, link_of, other, swap, source_of)
  }
}

proof fn original_is_settled(
  found: Reconciliation,
  min_support: F64,
  costs: Costs,
  keep_root: Bool,
  is_weak: [Bool],
  draft: Draft,
) {
  require search.is_draft_of(found.copies.shape, found.host_of, draft.links)
  require search.is_settled(draft.links, found.hosts.shape, is_weak, costs)
  require marks_weak_branches(is_weak, found.copies, min_support, keep_root)
  claim has_no_cheaper_neighbor(found, min_support, costs, keep_root)

  mirror_is_settled(
    found,
    min_support,
    costs,
    keep_root,
    is_weak,
    draft,
    range_list(0, is_weak.size),
  )
}

// "No neighbor is cheaper" would say too little if some swap's tree didn't count as a neighbor. It
// does, if it's made from the original's rows with those two parents exchanged.
pub proof fn every_swap_is_a_neighbor(
  found: Reconciliation,
  swap: Swap,
  rows: [Row],
  other: Reconciliation,
  source_of: [Node],
) {
  require is_swap_in(found.copies, swap)
  require rows.size == found.copies.size()
    and rows[swap.near.moved].parent == swap.far.fork
    and rows[swap.far.moved].parent == swap.near.fork
  require every node, row in rows {
    identical(row.label, found.copies.label(node))
      and (node == swap.near.moved
        or node == swap.far.moved
        or row.parent == found.copies.parent(node))
  }

  require tree.is_made_from(other.copies, rows, source_of)
  require identical(other.hosts, found.hosts) and has_leaves_of(found, other)
  claim is_one_swap_away(found, other, swap, source_of)

  prove found.copies.parent(swap.near.moved) == swap.near.fork
    and found.copies.parent(swap.far.moved) == swap.far.fork
  prove every node in 0..rows.size { found.copies.is_leaf(node) or tree.has_child(rows, node) } by {
    if found.copies.children(node) is some((left, _)) {
      prove found.copies.parent(left) == node
      prove rows[
        if left == swap.near.moved {
          swap.far.moved
        } else if left == swap.far.moved {
          swap.near.moved
        } else {
          left
        }
      ].parent == node
    }
  }

  prove every node, source in source_of {
    if other.copies.is_leaf(node) {
      found.copies.find_leaf(other.copies.label(node).name) == source
    }
  }
}
