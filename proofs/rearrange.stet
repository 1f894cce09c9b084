part of reconciliation

// The cost of one node's event, and of the losses on the branches just below it.
spec fn cost_at(found: Reconciliation, costs: Costs, node: Int) -> Int {
  copies = found.copies.shape.value
  if not 0 <= node < copies.size() or not copies.is_fork(node) { return 0 }

  (left, right) = (found.host_of[copies.left(node)], found.host_of[copies.right(node)])
  explanation.fork_cost(found.hosts.shape, costs, found.host_of[node], left, right)
}

proof fn costs_add_up(found: Reconciliation, costs: Costs, size: Int) {
  require 0 <= size <= found.copies.size()
  decreases size
  claim range_list(0, size).sum(node => cost_at(found, costs, node))
    == found.is_duplication[..size].count(it_is => it_is) * costs.duplication
      + range_list(0, size).sum(
        node => explanation.losses_at(
          found.copies.shape, found.hosts.shape, found.host_of, found.is_duplication, node,
        )
      ) * costs.loss

  if size > 0 { costs_add_up(found, costs, size - 1) }
}

// Before any swap, the draft has the original's cost and its groups.
proof fn draft_starts_alike(found: Reconciliation, costs: Costs, is_weak: [Bool], draft: Draft) {
  require search.is_draft_of(found.copies.shape, found.host_of, draft.links)
    and is_weak.size == found.copies.size()
  claim search.is_placed(draft.links, found.hosts.shape)
  claim found.cost(costs) == search.total_cost(draft.links, found.hosts.shape, costs)
  claim search.keeps_groups(found.copies.shape, is_weak, draft.links)

  mirror_has_same_cost(found, draft, range_list(0, is_weak.size), costs)
}

spec fn has_leaf_links(original: Tree, links: [Link]) -> Bool {
  links.size == original.size()
    and every node, link in links { (link.children is none) == original.is_leaf(node) }
}

proof fn draft_is_valid_table(original: Tree, draft: Draft, rows: [Row]) {
  require has_leaf_links(original, draft.links) and rows.size == draft.links.size
  require every node, row in rows {
    identical(row.label, original.label(node)) and row.parent == draft.links[node].parent
  }

  claim tree.is_valid_table(rows, draft.sizes)

  prove rows[rows.size - 1].parent is none
  prove every node, link in draft.links {
    if link.children is some((left, right)) {
      rows[left].parent == node and rows[right].parent == node and tree.has_child(rows, node)
    }
  }
}

// The shape and the links are one tree, numbered in two ways.
spec fn mirrors(shape: Shape, links: [Link], link_of: [Node]) -> Bool {
  shape.size() == links.size
    and tree.is_numbering(link_of, links.size)
    and links[link_of[shape.root()]].parent is none
    and every node in 0..shape.root() { links[link_of[node]].parent == link_of[shape.parent(node)] }
}

spec fn node_of(link_of: [Node], link: Node) -> Int {
  require tree.is_numbering(link_of, link_of.size) and link < link_of.size
  claim 0 <= result < link_of.size and link_of[result] == link

  link_of.find(link) else 0
}

proof fn mirror_has_same_children(shape: Shape, draft: Draft, link_of: [Node], node: Node) {
  require mirrors(shape, draft.links, link_of) and node < shape.size()
  claim if shape.is_fork(node) {
    draft.links[link_of[node]].children is some((one, other))
      and ((one == link_of[shape.left(node)] and other == link_of[shape.right(node)])
        or (other == link_of[shape.left(node)] and one == link_of[shape.right(node)]))
  } else {
    draft.links[link_of[node]].children is none
  }

  if shape.is_fork(node) {
    prove shape.parent(shape.left(node)) == node and shape.parent(shape.right(node)) == node
  } else if draft.links[link_of[node]].children is some((one, _)) {
    prove one < link_of.size and draft.links[one].parent == link_of[node]
    child = node_of(link_of, one)
    prove child < shape.root() and link_of[shape.parent(child)] == link_of[node]
    prove shape.parent(child) == node
  }
}

proof fn tree_mirrors_draft(built: Tree, draft: Draft, rows: [Row], link_of: [Node]) {
  require tree.is_made_from(built, rows, link_of) and rows.size == draft.links.size
  require every node, row in rows { row.parent == draft.links[node].parent }
  claim mirrors(built.shape, draft.links, link_of)
  claim every node, link in link_of { built.is_leaf(node) == (draft.links[link].children is none) }

  prove every node, link in link_of {
    built.is_leaf(node) == (draft.links[link].children is none)
  } by {
    mirror_has_same_children(built.shape, draft, link_of, node)
  }
}

// Each leaf has the label of the original leaf that its link stands for.
spec fn has_names_from(copies: Tree, original: Tree, link_of: [Node]) -> Bool {
  copies.size() == original.size()
    and tree.is_numbering(link_of, original.size())
    and every node, link in link_of {
      copies.is_leaf(node) == original.is_leaf(link)
        and (not copies.is_leaf(node) or identical(copies.label(node), original.label(link)))
    }
}

proof fn names_are_shared(copies: Tree, original: Tree, link_of: [Node]) {
  require has_names_from(copies, original, link_of)
  claim every node, link in link_of {
    if copies.is_leaf(node) {
      original.find_leaf(copies.label(node).name) == link
        and copies.find_leaf(original.label(link).name) == node
    }
  }

  claim tree.has_same_names(copies, original)
}

spec fn has_hosts_from(found: Reconciliation, links: [Link], link_of: [Node]) -> Bool {
  mirrors(found.copies.shape, links, link_of)
    and search.is_placed(links, found.hosts.shape)
    and every node, link in link_of {
      not found.copies.is_leaf(node) or found.host_of[node] == links[link].host
    }
}

proof fn mirror_has_same_host(found: Reconciliation, draft: Draft, link_of: [Node], node: Node) {
  require has_hosts_from(found, draft.links, link_of) and node < found.copies.size()
  decreases node
  claim found.host_of[node] == draft.links[link_of[node]].host

  mirror_has_same_children(found.copies.shape, draft, link_of, node)
  if not found.copies.is_leaf(node) {
    mirror_has_same_host(found, draft, link_of, found.copies.shape.left(node))
    mirror_has_same_host(found, draft, link_of, found.copies.shape.right(node))
  }
}

proof fn mirror_has_same_cost(found: Reconciliation, draft: Draft, link_of: [Node], costs: Costs) {
  require has_hosts_from(found, draft.links, link_of)
  claim found.cost(costs) == search.total_cost(draft.links, found.hosts.shape, costs)

  (links, hosts) = (draft.links, found.hosts.shape.value)
  prove every node, link in link_of { found.host_of[node] == links[link].host } by {
    mirror_has_same_host(found, draft, link_of, node)
  }

  prove every node, link in link_of {
    cost_at(found, costs, node) == search.link_cost(links, hosts, costs, link)
  } by {
    mirror_has_same_children(found.copies.shape, draft, link_of, node)
  }

  costs_add_up(found, costs, links.size)
  prove range_list(0, links.size).sum(node => cost_at(found, costs, node))
    == link_of.sum(link => search.link_cost(links, hosts, costs, link))
  numbering_is_permutation(link_of, links.size)
  permutation_sum(
    link_of,
    range_list(0, links.size),
    link => search.link_cost(links, hosts, costs, link),
  )
}

proof fn numbering_is_permutation(numbers: [Node], size: Int) {
  require tree.is_numbering(numbers, size)
  claim is_permutation(numbers, range_list(0, size))

  prove every number in 0..size { range_list(0, size).count_of(number) == 1 }
}

// A strong node has the same descendants as before, since no link crosses the edge of its subtree.
proof fn descendants_are_kept(
  before: Shape,
  after: Shape,
  is_weak: [Bool],
  draft: Draft,
  link_of: [Node],
  twin: Node,
  node: Node,
) {
  require search.keeps_groups(before, is_weak, draft.links) and mirrors(after, draft.links, link_of)
  require twin < after.size() and node < after.size() and not is_weak[link_of[twin]]
  decreases after.size() - node
  claim after.contains(twin, node) == before.contains(link_of[twin], link_of[node])

  if node < after.root() {
    descendants_are_kept(before, after, is_weak, draft, link_of, twin, after.parent(node))
  }
}

proof fn strong_group_is_kept(
  before: Tree,
  after: Tree,
  is_weak: [Bool],
  draft: Draft,
  link_of: [Node],
  twin: Node,
) {
  require search.keeps_groups(before.shape, is_weak, draft.links)
  require mirrors(after.shape, draft.links, link_of) and has_names_from(after, before, link_of)
  require twin < after.size()
  claim is_weak[link_of[twin]] or tree.is_same_group(before, link_of[twin], after, twin)

  if not is_weak[link_of[twin]] {
    names_are_shared(after, before, link_of)
    prove every node, link in link_of {
      after.contains(twin, node) == before.contains(link_of[twin], link)
    } by {
      descendants_are_kept(before.shape, after.shape, is_weak, draft, link_of, twin, node)
    }
  }
}

spec fn marks_weak_branches(
  is_weak: [Bool],
  copies: Tree,
  min_support: F64,
  keep_root: Bool,
) -> Bool {
  is_weak.size == copies.size() and every node, it_is in is_weak {
    it_is == is_weak_branch(copies, node, min_support, keep_root)
  }
}

// The search was free to swap across each branch that's weak in this numbering of its draft.
spec fn covers_weak_branches(
  is_weak: [Bool],
  copies: Tree,
  min_support: F64,
  keep_root: Bool,
  link_of: [Node],
) -> Bool {
  every node, link in link_of {
    is_weak.get(link) == true or not is_weak_branch(copies, node, min_support, keep_root)
  }
}

// Each strong link keeps its group, and so its label. All of these claims follow from that.
proof fn strong_groups_are_kept(
  before: Tree,
  after: Tree,
  min_support: F64,
  keep_root: Bool,
  is_weak: [Bool],
  draft: Draft,
  link_of: [Node],
) {
  require marks_weak_branches(is_weak, before, min_support, keep_root)
  require search.keeps_groups(before.shape, is_weak, draft.links)
  require mirrors(after.shape, draft.links, link_of) and has_names_from(after, before, link_of)
  require has_labels_by_group(after, before)
  claim keeps_strong_groups(before, after, min_support)
  claim keeps_strong_groups(after, before, min_support)
  claim if keep_root { has_same_halves(before, after) }
  claim covers_weak_branches(is_weak, after, min_support, keep_root, link_of)

  names_are_shared(after, before, link_of)
  prove every node, link in link_of {
    is_weak[link] or tree.is_same_group(before, link, after, node)
  } by {
    strong_group_is_kept(before, after, is_weak, draft, link_of, node)
  }

  prove every node in 0..before.size() {
    is_weak[node] or tree.is_same_group(before, node, after, node_of(link_of, node))
  }

  prove every node, link in link_of {
    is_weak[link] or identical(after.label(node), before.label(link))
  }

  // A new group took the place of a weak one, and has no more support than that had.
  prove every node, link in link_of {
    tree.is_same_group(after, node, before, link) or new_group_support(before) < min_support
  }

  // If both of the root's children are strong, neither can come to hang from anything but the root.
  prove every node, link in link_of {
    if keep_root and before.parent(link) == before.root() { after.parent(node) == after.root() }
  } by {
    prove before.parent(before.shape.sibling(link)) == before.root()
  }
}
