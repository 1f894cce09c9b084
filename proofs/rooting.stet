// Shows that the price of a root, from its two sides, is that of explaining the rooted tree.

part of reconciliation

spec fn facts_at(found: Reconciliation, branch: Node, is_below: Bool) -> Facts {
  require branch < found.copies.root()

  sides.facts_of(found.copies, found.hosts.shape, found.host_of, Side { branch, is_below })
}

// All that decides a root's place in the list.
spec data Rank { cost: Int, duplications: Int, losses: Int, side_size: Int, first_name: Text }

spec fn rank_of(hosts: Shape, costs: Costs, one: Facts, other: Facts) -> Rank {
  require one.host < hosts.size() and other.host < hosts.size()

  Facts { duplications, losses, .. } = sides.joined(hosts, one, other)
  smaller = if is_smaller(one, other) { one } else { other }
  Rank {
    cost: duplications * costs.duplication + losses * costs.loss,
    duplications,
    losses,
    side_size: smaller.leaves,
    first_name: smaller.first_name,
  }
}

spec fn is_smaller(one: Facts, other: Facts) -> Bool {
  one.leaves < other.leaves or (one.leaves == other.leaves and one.first_name < other.first_name)
}

spec fn rank_at(found: Reconciliation, costs: Costs, branch: Node) -> Rank {
  require branch < found.copies.root()

  rank_of(found.hosts.shape, costs, facts_at(found, branch, true), facts_at(found, branch, false))
}

spec fn ranks_before(one: Rank, other: Rank) -> Bool {
  (events, other_events) = (one.duplications + one.losses, other.duplications + other.losses)
  if one.cost != other.cost { return one.cost < other.cost }
  if events != other_events { return events < other_events }
  if one.side_size != other.side_size { return one.side_size > other.side_size }
  one.first_name < other.first_name
}

spec fn is_priced(entry: Rooting, found: Reconciliation, costs: Costs) -> Bool {
  identical(entry.copies.written, found.copies)
    and rank_at(found, costs, entry.branch) == Rank {
      cost: entry.cost,
      duplications: entry.tally.duplications,
      losses: entry.tally.losses,
      side_size: entry.side_size,
      first_name: found.copies.label(entry.first_named).name,
    }
}

// The rank of the root that a tree has.
spec fn root_rank(found: Reconciliation, costs: Costs) -> Rank {
  require found.copies.root() > 0

  rank_at(found, costs, tree.root_branch(found.copies))
}

spec fn is_best_rooting(
  best: Reconciliation,
  copies: UnrootedTree,
  hosts: Tree,
  host_names: Map<Text, Text>,
  costs: Costs,
) -> Bool {
  every other: Reconciliation {
    if is_explained_rooting(other, copies, hosts, host_names) and other.copies.root() > 0 {
      best.copies.root() > 0 and not ranks_before(root_rank(other, costs), root_rank(best, costs))
    }
  }
}

// `other` explains the same unrooted tree, in the same hosts.
spec fn is_rival(found: Reconciliation, other: Reconciliation) -> Bool {
  identical(other.hosts, found.hosts)
    and tree.is_same_unrooted(other.copies, found.copies)
    and sides.has_same_hosts(other.copies, other.host_of, found.copies, found.host_of)
}

proof fn one_map_makes_rivals(
  found: Reconciliation,
  other: Reconciliation,
  hosts: Tree,
  host_names: Map<Text, Text>,
) {
  require follows_map(found, hosts, host_names) and follows_map(other, hosts, host_names)
  require tree.is_same_unrooted(other.copies, found.copies)
  claim is_rival(found, other)
}

spec fn duplications_under(found: Reconciliation, top: Node) -> Int {
  require top < found.copies.size()

  found.is_duplication[found.copies.shape.first_leaf(top)..top + 1].count(it_is => it_is)
}

spec fn losses_under(found: Reconciliation, top: Node) -> Int {
  require top < found.copies.size()

  range_list(found.copies.shape.first_leaf(top), top + 1).sum(
    node => explanation.losses_at(
      found.copies.shape, found.hosts.shape, found.host_of, found.is_duplication, node,
    )
  )
}

spec fn are_facts_under(found: Reconciliation, top: Node, facts: Facts) -> Bool {
  top < found.copies.size()
    and facts.host == found.host_of[top]
    and facts.duplications == duplications_under(found, top)
    and facts.losses == losses_under(found, top)
}

proof fn fork_joins_children(found: Reconciliation, fork: Node, left: Facts, right: Facts) {
  require fork < found.copies.size() and not found.copies.is_leaf(fork)
  require are_facts_under(found, found.copies.shape.left(fork), left)
  require are_facts_under(found, found.copies.shape.right(fork), right)
  claim are_facts_under(found, fork, sides.joined(found.hosts.shape, left, right))
}

proof fn side_below_is_subtree(found: Reconciliation, top: Node) {
  require top < found.copies.root()
  decreases top
  claim are_facts_under(found, top, facts_at(found, top, true))

  if found.copies.children(top) is some((left, right)) {
    side_below_is_subtree(found, left)
    side_below_is_subtree(found, right)
    (one, other) = (facts_at(found, left, true), facts_at(found, right, true))
    prove facts_at(found, top, true) == sides.joined(found.hosts.shape, one, other)
    fork_joins_children(found, top, one, other)
  }
}

proof fn root_rank_is_tally(found: Reconciliation, costs: Costs) {
  require found.copies.root() > 0
  claim root_rank(found, costs).duplications == found.tally.duplications
  claim root_rank(found, costs).losses == found.tally.losses
  claim root_rank(found, costs).cost == found.cost(costs)

  root = found.copies.root()
  (left, right) = (found.copies.shape.left(root), found.copies.shape.right(root))
  (one, other) = (facts_at(found, left, true), facts_at(found, right, true))
  side_below_is_subtree(found, left)
  side_below_is_subtree(found, right)
  fork_joins_children(found, root, one, other)
  prove found.copies.shape.parent(right) == root and found.copies.shape.sibling(right) == left
}

proof fn twins_rank_alike(
  found: Reconciliation,
  other: Reconciliation,
  costs: Costs,
  branch: Node,
  twin: Node,
) {
  require is_rival(found, other) and tree.is_same_division(other.copies, twin, found.copies, branch)
  claim rank_at(other, costs, twin) == rank_at(found, costs, branch)

  hosts = found.hosts.shape.value
  side = Side { branch: twin, is_below: true }
  is_below = tree.is_same_side(other.copies, side, found.copies, Side { branch, is_below: true })
  same = Side { branch, is_below }
  sides.twins_have_same_facts(
    hosts, other.copies, other.host_of, side, found.copies, found.host_of, same,
  )
  sides.twins_have_same_facts(
    hosts,
    other.copies,
    other.host_of,
    sides.opposite(side),
    found.copies,
    found.host_of,
    sides.opposite(same),
  )
}

proof fn rival_has_rank_of_branch(
  found: Reconciliation,
  other: Reconciliation,
  costs: Costs,
  branch: Node,
) {
  require is_rival(found, other) and tree.has_root_on(other.copies, found.copies, branch)
  claim branch < found.copies.root() and root_rank(other, costs) == rank_at(found, costs, branch)
  claim rank_at(found, costs, branch).duplications == other.tally.duplications
  claim rank_at(found, costs, branch).losses == other.tally.losses
  claim rank_at(found, costs, branch).cost == other.cost(costs)

  twins_rank_alike(found, other, costs, branch, tree.root_branch(other.copies))
  root_rank_is_tally(other, costs)
}

// The listed branch that another tree's root is on.
spec fn listed_root_branch(rooted: Tree, written: Tree) -> Node {
  opaque

  require tree.is_same_unrooted(rooted, written) and rooted.root() > 0
  claim result < tree.branches_in(written)
  claim tree.is_same_division(rooted, tree.root_branch(rooted), written, result)

  half = tree.root_branch(rooted)
  side = Side { branch: half, is_below: true }
  branch = sides.twin_of(rooted, side, written).branch
  if branch == tree.root_branch(written) { written.shape.sibling(branch) } else { branch }
}

proof fn first_beats_rival(
  found: Reconciliation,
  copies: UnrootedTree,
  costs: Costs,
  rootings: [Rooting],
  other: Reconciliation,
) {
  require identical(found.copies, copies.written) and has_each_branch_once(rootings, copies)
  require every entry in rootings { is_priced(entry, found, costs) }
  require rootings.sorted((one, another) => one.is_before(another))
  require is_rival(found, other) and other.copies.root() > 0
  claim rootings.size > 0
    and not ranks_before(root_rank(other, costs), rank_at(found, costs, rootings[0].branch))

  branch = listed_root_branch(other.copies, found.copies)
  twins_rank_alike(found, other, costs, branch, tree.root_branch(other.copies))
  at = rootings.find_where(entry => entry.branch == branch) else 0
  prove at < rootings.size and rootings[at].branch == branch
}

proof fn first_is_best(
  found: Reconciliation,
  copies: UnrootedTree,
  hosts: Tree,
  host_names: Map<Text, Text>,
  costs: Costs,
  rootings: [Rooting],
  best: Reconciliation,
) {
  require identical(found.copies, copies.written) and follows_map(found, hosts, host_names)
  require has_each_branch_once(rootings, copies) and rootings.size > 0
  require every entry in rootings { is_priced(entry, found, costs) }
  require rootings.sorted((one, other) => one.is_before(other))
  require identical(best.hosts, hosts) and has_leaves_of(found, best)
  require tree.is_rooting(best.copies, found.copies)
  require tree.has_root_on(best.copies, found.copies, rootings[0].branch)
  claim is_explained_rooting(best, copies, hosts, host_names)
  claim is_best_rooting(best, copies, hosts, host_names, costs)
  claim every other: Reconciliation {
    if is_explained_rooting(other, copies, hosts, host_names) {
      best.cost(costs) <= other.cost(costs)
    }
  }

  rival_has_rank_of_branch(found, best, costs, rootings[0].branch)
  prove every other: Reconciliation {
    if is_explained_rooting(other, copies, hosts, host_names) {
      other.copies.root() > 0
        and not ranks_before(root_rank(other, costs), root_rank(best, costs))
        and best.cost(costs) <= other.cost(costs)
    }
  } by {
    second_leaf_is_shared(found.copies, other.copies)
    first_beats_rival(found, copies, costs, rootings, other)
    root_rank_is_tally(other, costs)
  }
}

proof fn second_leaf_is_shared(copies: Tree, other: Tree) {
  require tree.has_same_names(other, copies) and copies.root() > 0
  claim other.root() > 0

  (one, another) = (
    copies.label(0).name,
    copies.label(copies.shape.first_leaf(copies.shape.right(copies.root()))).name,
  )
  prove copies.find_leaf(one) == 0 and copies.find_leaf(another) is not none and one != another
}

proof fn one_leaf_is_best(
  found: Reconciliation,
  copies: UnrootedTree,
  hosts: Tree,
  host_names: Map<Text, Text>,
  costs: Costs,
) {
  require identical(found.copies, copies.written) and follows_map(found, hosts, host_names)
  claim found.copies.root() != 1
  claim if found.copies.root() == 0 {
    is_explained_rooting(found, copies, hosts, host_names)
      and tree.is_rooting(found.copies, copies.written)
      and is_best_rooting(found, copies, hosts, host_names, costs)
      and found.cost(costs) == 0
  }
}

proof fn sameness_is_transitive(one: Tree, middle: Tree, other: Tree) {
  require tree.is_same_unrooted(one, middle) and tree.is_same_unrooted(middle, other)
  claim tree.is_same_unrooted(one, other)
}

proof fn sameness_is_mutual(rooted: Tree, written: Tree) {
  require tree.is_rooting(rooted, written)
  claim tree.is_same_unrooted(written, rooted)
}

// No two branches have smaller sides of one size with the same first name.
proof fn rank_tells_branch(found: Reconciliation, costs: Costs, one: Node, other: Node) {
  require one < found.copies.root() and other < found.copies.root()
  require rank_at(found, costs, one).side_size == rank_at(found, costs, other).side_size
  require rank_at(found, costs, one).first_name == rank_at(found, costs, other).first_name
  claim one == other
    or (found.copies.parent(other) == found.copies.root()
      and found.copies.shape.sibling(other) == one)

  (copies, hosts) = (found.copies, found.hosts.shape.value)
  side = Side {
    branch: one,
    is_below: is_smaller(facts_at(found, one, true), facts_at(found, one, false)),
  }

  rival = Side {
    branch: other,
    is_below: is_smaller(facts_at(found, other, true), facts_at(found, other, false)),
  }

  // Both smaller sides have the leaf with that name.
  sides.first_name_is_on_side(copies, hosts, found.host_of, side)
  sides.first_name_is_on_side(copies, hosts, found.host_of, rival)
  sides.smaller_sides_are_apart(copies, side, rival, rank_at(found, costs, one).first_name)
}

proof fn best_rootings_agree(
  copies: UnrootedTree,
  rewritten: UnrootedTree,
  hosts: Tree,
  host_names: Map<Text, Text>,
  costs: Costs,
  one: Reconciliation,
  other: Reconciliation,
) {
  require tree.is_same_unrooted(copies.written, rewritten.written)
  require tree.is_same_unrooted(rewritten.written, copies.written)
  require is_explained_rooting(one, copies, hosts, host_names)
  require is_explained_rooting(other, rewritten, hosts, host_names)
  require tree.is_rooting(other.copies, rewritten.written)
  require is_best_rooting(one, copies, hosts, host_names, costs)
  require is_best_rooting(other, rewritten, hosts, host_names, costs)
  claim has_same_root(one.copies, other.copies)

  sameness_is_transitive(one.copies, copies.written, rewritten.written)
  sameness_is_transitive(other.copies, rewritten.written, copies.written)
  if one.copies.root() == 0 { return }

  // Neither root ranks before the other, so they have the same smaller side.
  sameness_is_mutual(other.copies, rewritten.written)
  sameness_is_transitive(one.copies, rewritten.written, other.copies)
  (half, branch) = (tree.root_branch(one.copies), listed_root_branch(one.copies, other.copies))
  twins_rank_alike(other, one, costs, branch, half)
  rank_tells_branch(other, costs, tree.root_branch(other.copies), branch)
}
