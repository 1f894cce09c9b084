// Runs the search, and explains the tree that it ends with.

part of reconciliation

pub type Threshold = F64 where not it.is_nan()

// Swaps subtrees across the branches whose support is below `min_support`, for as long as a swap
// lowers the cost. Returns the explanation of the new tree, or none if no swap lowers it. The
// branches of the root's two children count as one too, if both are weak.
//
// A branch with no support value is never changed. A group that the original has too keeps its
// label. A new group has a support of 0, or the original's lowest if that's negative.
//
// A swap can move the root, even one that came from an outgroup. With `keep_root`, the groups of
// the root's two children are kept whatever their supports, and the search goes on inside them.
//
// The groups, labels and cost don't depend on the order of children or rows in either tree, since
// the branches are tried in the order of their leaves' names. README.md has the whole rule.
pub fn Reconciliation.rearranged(
  self,
  min_support: Threshold,
  costs: Costs = Costs {},
  keep_root: Bool = false,
) -> Reconciliation? {
  claim never panics except [explanation.too_many_losses]
  claim if result is some(better) { better.cost(costs) < @cost(costs) }
  claim if result is some(better) { keeps_strong_groups(@copies, better.copies, min_support) }
  claim if result is some(better) { has_labels_by_group(better.copies, @copies) }

  // It never passes off a group that it made up as a strong one.
  claim if result is some(better) { keeps_strong_groups(better.copies, @copies, min_support) }

  // If the root is to stay, it divides the copies as it did.
  claim if keep_root and result is some(better) { has_same_halves(@copies, better.copies) }

  // It gives up only if no swap is cheaper, and doesn't stop while one still is.
  claim if result is none { has_no_cheaper_neighbor(self, min_support, costs, keep_root) }
  claim if result is some(better) {
    has_no_cheaper_neighbor(better, min_support, costs, keep_root)
  }

  // It has the same copies, in the same hosts.
  claim if result is some(better) {
    identical(better.hosts, @hosts) and has_leaves_of(better, self) and has_leaves_of(self, better)
  }

  is_weak = weak_branches(@copies, min_support, keep_root)
  var draft = Draft.of(@copies, @host_of)
  proof draft_starts_alike(self, costs, is_weak, draft)
  if not draft.improve(@hosts.shape, is_weak, costs, @cost(costs)) {
    proof original_is_settled(self, min_support, costs, keep_root, is_weak, draft)
    return none
  }

  (copies, link_of) = rebuild(@copies, draft)
  better = @with_copies(copies)
  proof strong_groups_are_kept(@copies, copies, min_support, keep_root, is_weak, draft, link_of)
  proof mirror_is_settled(better, min_support, costs, keep_root, is_weak, draft, link_of)
  better
}

fn weak_branches(copies: Tree, min_support: F64, keep_root: Bool) -> List<Bool> {
  claim never panics
  claim marks_weak_branches(result, copies, min_support, keep_root)

  // If the root is to stay, the branches just below it count as strong.
  List.filled_by(copies.size(), node => {
    if keep_root and copies.parent(node) == copies.root() { return false }
    copies.label(node).support is some(support) and support < min_support
  })
}

// There's no evidence for a new group, so it mustn't look stronger than any of the original's.
fn new_group_support(original: Tree) -> F64 {
  claim never panics
  claim result.is_finite() and result <= 0.0
  claim every node in 0..original.root() {
    if not original.is_leaf(node) and original.label(node).support is some(support) {
      result <= support
    }
  }

  claim result == 0.0 or any node in 0..original.root() {
    not original.is_leaf(node) and original.label(node).support == result
  }

  var lowest = 0.0
  for node in 0..original.root() {
    if not original.is_leaf(node)
        and original.label(node).support is some(support)
        and support < lowest {
      lowest = support
    }
  }

  lowest
}

// Makes the tree that a draft describes, and returns the link of each of its nodes too. A swap
// changes the group that a link stands for, so each label goes by the group and not by the link.
fn rebuild(original: Tree, draft: Draft) -> (Tree, List<Node>) {
  proved require has_leaf_links(original, draft.links)
  claim never panics
  claim mirrors(result.0.shape, draft.links, result.1)
  claim has_names_from(result.0, original, result.1)
  claim tree.has_same_names(result.0, original)
  claim has_labels_by_group(result.0, original)

  rows = List.filled_by(draft.links.size, node => Row {
    label: original.label(node),
    parent: draft.links[node].parent,
  })

  proof draft_is_valid_table(original, draft, rows)
  (built, link_of) = tree.from_rows(rows) catch _ { panic("a swap leaves a binary tree") }
  proof tree_mirrors_draft(built, draft, rows, link_of)
  proof names_are_shared(built, original, link_of)
  spec unlabeled = built
  var copies = built
  sources = copies.match_groups(original) catch _ { panic("a swap leaves the same leaves") }
  support = new_group_support(original)
  copies.relabel_ancestors(sources.map(source => {
    if source is some(node) { original.label(node) } else { Label { support } }
  }))

  prove every node in 0..copies.size() {
    every source in 0..original.size() {
      tree.is_same_group(copies, node, original, source) == (sources[node] == source)
    }
  } by {
    prove tree.is_same_group(copies, node, original, source)
      == tree.is_same_group(unlabeled, node, original, source)
  }

  prove every node, link in link_of {
    if copies.is_leaf(node) { sources[node] == link }
  } by {
    prove tree.is_same_group(unlabeled, node, original, link)
  }

  (copies, link_of)
}

// Each group is still there, unless it has a support and that's below the threshold.
pub spec fn keeps_strong_groups(before: Tree, after: Tree, min_support: F64) -> Bool {
  every node in 0..before.size() {
    has_support_below(before, node, min_support)
      or any twin in 0..after.size() { tree.is_same_group(before, node, after, twin) }
  }
}

// Each child of the root has the leaves of a child of the other root.
pub spec fn has_same_halves(before: Tree, after: Tree) -> Bool {
  every half in 0..before.size() {
    if before.parent(half) == before.root() {
      any twin in 0..after.size() {
        after.parent(twin) == after.root() and tree.is_same_group(before, half, after, twin)
      }
    }
  }
}

// No tree is cheaper that's one swap away, across a branch whose support is below the threshold.
// If the root is to stay, that leaves out the branches of its two children.
pub spec fn has_no_cheaper_neighbor(
  found: Reconciliation,
  min_support: F64,
  costs: Costs,
  keep_root: Bool,
) -> Bool {
  every other: Reconciliation {
    every swap: Swap {
      every source_of: List<Node> {
        if is_one_swap_away(found, other, swap, source_of)
            and crosses_weak_branch(found.copies, swap, min_support, keep_root) {
          found.cost(costs) <= other.cost(costs)
        }
      }
    }
  }
}

// The root's whole branch is weak only if both of its halves are.
spec fn crosses_weak_branch(copies: Tree, swap: Swap, min_support: F64, keep_root: Bool) -> Bool {
  is_weak_branch(copies, swap.near.fork, min_support, keep_root)
    and (swap.kind is :plain or is_weak_branch(copies, swap.far.fork, min_support, keep_root))
}

spec fn is_weak_branch(copies: Tree, node: Node, min_support: F64, keep_root: Bool) -> Bool {
  has_support_below(copies, node, min_support)
    and not (keep_root and copies.parent(node) == copies.root())
}

spec fn has_support_below(copies: Tree, node: Node, min_support: F64) -> Bool {
  node < copies.size() and copies.label(node).support is some(support) and support < min_support
}

// `other` differs from `found` only in that two subtrees have changed places across one branch.
// `source_of` takes each node of `other` to its number in `found`.
pub spec fn is_one_swap_away(
  found: Reconciliation,
  other: Reconciliation,
  swap: Swap,
  source_of: [Node],
) -> Bool {
  (going, coming) = (swap.near.moved, swap.far.moved)
  (before, after) = (found.copies, other.copies)
  identical(other.hosts, found.hosts)
    and after.size() == before.size()
    and tree.is_numbering(source_of, before.size())
    and is_swap_in(before, swap)
    and every node, source in source_of {
      place = if source == going { coming } else if source == coming { going } else { source }
      (if after.parent(node) is some(parent) {
        before.parent(place) == source_of[parent]
      } else {
        before.parent(place) is none
      }) and (not after.is_leaf(node) or other.host_of[node] == found.host_of[source])
    }
}

// The tree has both ends. Either the near one is the child that the far one keeps, or they're the
// root's two children.
spec fn is_swap_in(copies: Tree, swap: Swap) -> Bool {
  Swap { kind, near, far } = swap
  are_children(copies, near.fork, near.kept, near.moved)
    and are_children(copies, far.fork, far.kept, far.moved)
    and match kind {
      :plain => far.kept == near.fork
      :root => are_children(copies, copies.root(), near.fork, far.fork)
    }
}

spec fn are_children(copies: Tree, parent: Node, one: Node, other: Node) -> Bool {
  parent < copies.size()
    and (copies.children(parent) == (one, other) or copies.children(parent) == (other, one))
}

// A group that the original has too has the same label there. Any other has only a support.
pub spec fn has_labels_by_group(copies: Tree, original: Tree) -> Bool {
  every node in 0..copies.size() {
    (every source in 0..original.size() {
      if tree.is_same_group(copies, node, original, source) {
        identical(copies.label(node), original.label(source))
      }
    })
      and (identical(copies.label(node), Label { support: new_group_support(original) })
        or any source in 0..original.size() { tree.is_same_group(copies, node, original, source) })
  }
}
