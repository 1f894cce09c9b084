// Prices a root on each branch of an unrooted tree of copies.

part of reconciliation

// A branch, and what it takes to explain the tree that's rooted there.
pub type Rooting {
  pub readonly tally: Tally,
  pub readonly cost: i128,
  copies: UnrootedTree,
  branch: Node,
  // The number of leaves on the smaller side, and the one whose name comes first.
  side_size: Size,
  first_named: Node,
}
  claim @branch < @copies.written.root() and @first_named < @copies.written.size()

// Lists every branch once, cheapest first. Ties go to the fewest duplications and losses together,
// then to the most even division of the leaves, and then to the smaller side with the first name.
// `host_names` is as for `Reconciliation.new`.
pub fn Rooting.list(
  copies: UnrootedTree,
  hosts: Tree,
  host_names: Map<Text, Text>,
  costs: Costs = Costs {},
) -> List<Rooting> fails InvalidHost {
  claim never panics except [explanation.too_many_losses]
  claim succeeds == has_hosts(copies.written, hosts, host_names)
  claim if succeeds { has_each_branch_once(result, copies) }
  claim if succeeds { result.sorted((one, other) => one.cost < other.cost) }

  // An entry has the events and the cost of any tree that's rooted there, however that was made.
  claim if succeeds {
    every entry in result {
      every other: Reconciliation {
        if is_explained_rooting(other, copies, hosts, host_names)
            and tree.has_root_on(other.copies, copies.written, entry.branch) {
          entry.tally == other.tally and entry.cost == other.cost(costs)
        }
      }
    }
  }

  found = Reconciliation.new(copies.written, hosts, host_names)
  rootings = rootings_of(copies, found, costs)
  prove every entry in rootings {
    every other: Reconciliation {
      if is_explained_rooting(other, copies, hosts, host_names)
          and tree.has_root_on(other.copies, copies.written, entry.branch) {
        entry.tally == other.tally and entry.cost == other.cost(costs)
      }
    }
  } by {
    one_map_makes_rivals(found, other, hosts, host_names)
    rival_has_rank_of_branch(found, other, costs, entry.branch)
  }

  rootings
}

// Explains the tree that's rooted on the first branch in `Rooting.list`. A tree of one leaf has no
// branch, and is explained as it is.
pub fn Reconciliation.cheapest_rooting(
  copies: UnrootedTree,
  hosts: Tree,
  host_names: Map<Text, Text>,
  costs: Costs = Costs {},
) -> Reconciliation fails InvalidHost {
  claim never panics except [explanation.too_many_losses]
  claim succeeds == has_hosts(copies.written, hosts, host_names)
  claim if succeeds { is_explained_rooting(result, copies, hosts, host_names) }
  claim if succeeds { tree.is_rooting(result.copies, copies.written) }

  // No other root gives a cheaper explanation.
  claim if succeeds {
    every other: Reconciliation {
      if is_explained_rooting(other, copies, hosts, host_names) {
        result.cost(costs) <= other.cost(costs)
      }
    }
  }

  // Nor does any win a tie with it.
  claim if succeeds { is_best_rooting(result, copies, hosts, host_names, costs) }

  found = Reconciliation.new(copies.written, hosts, host_names)
  rootings = rootings_of(copies, found, costs)
  proof one_leaf_is_best(found, copies, hosts, host_names, costs)
  cheapest = rootings.first() else return found
  best = found.with_copies(cheapest.tree())
  proof first_is_best(found, copies, hosts, host_names, costs, rootings, best)
  best
}

// The tree that's rooted on this branch. It's built on each call.
pub fn Rooting.tree(self) -> Tree {
  claim never panics
  claim tree.is_rooting(result, @copies.written)
    and tree.has_root_on(result, @copies.written, @branch)

  @copies.rooted_at(@branch)
}

// The names on the side with fewer leaves, in the order of their bytes. Of two equal sides, it's
// the one with the first name.
pub fn Rooting.smaller_side(self) -> List<Text> {
  written = @copies.written
  (start, end) = (written.shape.first_leaf(@branch), @branch + 1)
  var names = if written.contains(@branch, @first_named) {
    leaf_names_in(written, start, end)
  } else {
    leaf_names_in(written, 0, start) + leaf_names_in(written, end, written.size())
  }

  names.sort()
  names
}

fn leaf_names_in(copies: Tree, start: Node, end: Node) -> List<Text> {
  require end <= copies.size()

  var names = List<Text>()
  for node in start..end {
    if copies.is_leaf(node) { names.push(copies.label(node).name) }
  }

  names
}

// `found` explains the tree as it was written.
fn rootings_of(copies: UnrootedTree, found: Reconciliation, costs: Costs) -> List<Rooting> {
  proved require identical(found.copies, copies.written)
  claim never panics except [explanation.too_many_losses]
  claim has_each_branch_once(result, copies)
  claim every entry in result { is_priced(entry, found, costs) }
  claim result.sorted((one, other) => one.is_before(other))

  written = copies.written
  (below, above) = sides.summarize(written, found.hosts.shape, found.host_of)
  var rootings = List.filled_by(copies.branch_count(), branch => {
    Rooting.of(copies, found, costs, branch, below[branch], above[branch])
  })

  prove every at, entry in rootings { entry.branch == at }
  rootings.sort_with((one, other) => one.is_before(other))
  rootings
}

fn Rooting.of(
  copies: UnrootedTree,
  found: Reconciliation,
  costs: Costs,
  branch: Node,
  below: Summary,
  above: Summary,
) -> Rooting {
  proved require identical(found.copies, copies.written) and branch < found.copies.root()
  proved require sides.is_summary(found.copies, below, facts_at(found, branch, true))
  proved require sides.is_summary(found.copies, above, facts_at(found, branch, false))
  claim never panics except [explanation.too_many_losses]
  claim identical(result.copies, copies) and result.branch == branch
  claim is_priced(result, found, costs)

  tally = sides.join(found.copies, found.hosts.shape, below, above).tally
  Summary { leaves, first_named, .. } = sides.smaller(found.copies, below, above)
  Rooting { tally, cost: tally.cost(costs), copies, branch, side_size: leaves, first_named }
}

// No two branches tie, since two smaller sides of one size have no leaf in common.
fn Rooting.is_before(self, other: Rooting) -> Bool {
  if @cost != other.cost { return @cost < other.cost }
  if @event_count() != other.event_count() { return @event_count() < other.event_count() }
  if @side_size != other.side_size { return @side_size > other.side_size }
  @first_name() < other.first_name()
}

fn Rooting.event_count(self) -> Int { @tally.duplications + @tally.losses }

fn Rooting.first_name(self) -> Str { @copies.written.label(@first_named).name }

// Each entry has the events and the cost that come of explaining its own tree.
pub proof fn entries_price_their_trees(
  copies: UnrootedTree,
  hosts: Tree,
  host_names: Map<Text, Text>,
  costs: Costs,
  at: Size,
) {
  claim if Rooting.list(copies, hosts, host_names, costs) returns rootings and at < rootings.size {
    if Reconciliation.new(rootings[at].tree(), hosts, host_names) returns found {
      rootings[at].tally == found.tally and rootings[at].cost == found.cost(costs)
    }
  }

  if Rooting.list(copies, hosts, host_names, costs) returns rootings and at < rootings.size {
    if Reconciliation.new(rootings[at].tree(), hosts, host_names) returns found {
      prove is_explained_rooting(found, copies, hosts, host_names)
    }
  }
}

// However a tree is written, the root that's chosen divides its leaves in the same way.
pub proof fn root_ignores_writing(
  copies: UnrootedTree,
  rewritten: UnrootedTree,
  hosts: Tree,
  host_names: Map<Text, Text>,
  costs: Costs,
) {
  require tree.is_same_unrooted(copies.written, rewritten.written)
  require tree.is_same_unrooted(rewritten.written, copies.written)
  claim if Reconciliation.cheapest_rooting(copies, hosts, host_names, costs) returns one
      and Reconciliation.cheapest_rooting(rewritten, hosts, host_names, costs) returns other {
    has_same_root(one.copies, other.copies)
  }

  if Reconciliation.cheapest_rooting(copies, hosts, host_names, costs) returns one
      and Reconciliation.cheapest_rooting(rewritten, hosts, host_names, costs) returns other {
    best_rootings_agree(copies, rewritten, hosts, host_names, costs, one, other)
  }
}

pub spec fn has_same_root(one: Tree, other: Tree) -> Bool {
  if one.root() == 0 or other.root() == 0 { return one.root() == other.root() }
  tree.is_same_division(one, tree.root_branch(one), other, tree.root_branch(other))
}

// The root's branch goes by its left child here. Its right child is the node just past the list.
pub spec fn has_each_branch_once(rootings: [Rooting], copies: UnrootedTree) -> Bool {
  rootings.size == tree.branches_in(copies.written)
    and (every entry in rootings { identical(entry.copies, copies) })
    and every branch in 0..rootings.size {
      any entry in rootings { entry.branch == branch }
    }
}

// `found` explains `copies` with some root or other, and with each leaf in the host that it was
// given.
pub spec fn is_explained_rooting(
  found: Reconciliation,
  copies: UnrootedTree,
  hosts: Tree,
  host_names: Map<Text, Text>,
) -> Bool {
  tree.is_same_unrooted(found.copies, copies.written) and follows_map(found, hosts, host_names)
}
