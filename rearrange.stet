// Accepts what the search proposes, once it has been checked against the original.

part of reconciliation

pub type Threshold = F64 where not it.is_nan()

// Swaps subtrees across the branches whose support is below `min_support`, for as long as a swap
// lowers the cost. Returns the explanation of the new tree, or none if no swap lowers it.
//
// A branch with no support value is never changed. A group that the original has too keeps its
// label, and a new group has a support of 0.
pub fn Reconciliation.rearranged(
  self,
  min_support: Threshold,
  costs: Costs = Costs {},
) -> Reconciliation? {
  // The search isn't proved. These two hold because its answer is checked.
  claim if result is some(better) { better.cost(costs) < @cost(costs) }
  claim if result is some(better) { keeps_strong_groups(@copies, better.copies, min_support) }

  // It has the same copies, in the same hosts.
  claim if result is some(better) {
    identical(better.hosts, @hosts) and has_leaves_of(better, self) and has_leaves_of(self, better)
  }

  is_weak = List.filled_by(@copies.size(), node => is_weak_branch(@copies, node, min_support))
  var draft = Draft.of(@copies.shape, @host_of)
  proof draft_has_same_cost(self, draft, costs)
  if not draft.improve(@hosts.shape, is_weak, costs, @cost(costs)) { return none }
  better = @with_copies(rebuild(@copies, draft))
  if better.cost(costs) >= @cost(costs) { panic("the search should have lowered the cost") }
  check_groups(@copies, better.copies, min_support)
  better
}

fn is_weak_branch(copies: Tree, node: Node, min_support: F64) -> Bool {
  copies.label(node).support is some(support) and support < min_support
}

// Makes the tree that a draft describes. A swap changes the group that a node stands for, so each
// label goes by the group and not by the node's number.
fn rebuild(original: Tree, draft: Draft) -> Tree {
  rows = List.filled_by(draft.links.size, node => Row {
    label: original.label(node),
    parent: draft.links[node].parent,
  })

  var copies = Tree.new(rows) catch _ { panic("a swap leaves a binary tree") }
  sources = copies.match_groups(original) catch _ { panic("a swap leaves the same leaves") }
  copies.relabel_ancestors(sources.map(source => {
    if source is some(node) { original.label(node) } else { Label { support: 0.0 } }
  }))

  copies
}

// Explains another tree, whose leaves are all in this one.
fn Reconciliation.with_copies(self, copies: Tree) -> Reconciliation {
  claim identical(result.copies, copies) and identical(result.hosts, @hosts)
  claim has_leaves_of(self, result)

  var host_of = List.filled(copies.size(), @hosts.root())
  for node in 0..copies.size() {
    if not copies.is_leaf(node) { continue }
    leaf = @copies.find_leaf(copies.label(node).name) else panic("a swap leaves the same leaves")
    host_of[node] = @host_of[leaf]
  }

  from_leaves(copies, @hosts, host_of)
}

fn check_groups(before: Tree, after: Tree, min_support: F64) {
  claim keeps_strong_groups(before, after, min_support)
  claim tree.is_same_group(before, before.root(), after, after.root())

  twins = before.match_groups(after) catch _ { panic("a swap leaves the same leaves") }
  for node, twin in twins {
    if twin is none and not is_weak_branch(before, node, min_support) {
      panic("the search should have kept every strong group")
    }
  }
}

// Each group is still there, unless it has a support and that's below the threshold.
pub spec fn keeps_strong_groups(before: Tree, after: Tree, min_support: F64) -> Bool {
  every node in 0..before.size() {
    (before.label(node).support is some(support) and support < min_support)
      or any twin in 0..after.size() { tree.is_same_group(before, node, after, twin) }
  }
}

// `whole` has each of the leaf copies in `other`, under the same name and in the same host.
pub spec fn has_leaves_of(whole: Reconciliation, other: Reconciliation) -> Bool {
  every node, host in other.host_of {
    if other.copies.is_leaf(node) {
      whole.copies.find_leaf(other.copies.label(node).name) is some(leaf)
        and whole.host_of[leaf] == host
    }
  }
}
