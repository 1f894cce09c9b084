// Prices a root on each branch of an unrooted tree of copies.

part of reconciliation

// A branch, and what it takes to explain the tree that's rooted there.
pub type Rooting {
  pub readonly tally: Tally,
  pub readonly cost: i128,
  copies: UnrootedTree,
  branch: Node,
  // The number of leaves on the smaller side, and the one whose name comes first.
  side_size: Size,
  first_named: Node,
}
  claim @branch < @copies.written.root() and @first_named < @copies.written.size()

// Lists every branch once, cheapest first. Ties go to the fewest duplications and losses together,
// then to the most even division of the leaves, and then to the smaller side with the first name.
// `host_names` is as for `Reconciliation.new`.
pub fn Rooting.list(
  copies: UnrootedTree,
  hosts: Tree,
  host_names: Map<Text, Text>,
  costs: Costs = Costs {},
) -> List<Rooting> fails InvalidHost {
  rootings_of(copies, Reconciliation.new(copies.written, hosts, host_names), costs)
}

// Explains the tree that's rooted on the first branch in `Rooting.list`. A tree of one leaf has no
// branch, and is explained as it is.
pub fn Reconciliation.cheapest_rooting(
  copies: UnrootedTree,
  hosts: Tree,
  host_names: Map<Text, Text>,
  costs: Costs = Costs {},
) -> Reconciliation fails InvalidHost {
  found = Reconciliation.new(copies.written, hosts, host_names)
  rootings = rootings_of(copies, found, costs)
  cheapest = rootings.first() else return found
  found.with_copies(cheapest.tree())
}

// The tree that's rooted on this branch. It's built on each call.
pub fn Rooting.tree(self) -> Tree {
  claim never panics
  claim tree.is_rooting(result, @copies.written)
    and tree.has_root_on(result, @copies.written, @branch)

  @copies.rooted_at(@branch)
}

// The names on the side with fewer leaves, in the order of their bytes. Of two equal sides, it's
// the one with the first name.
pub fn Rooting.smaller_side(self) -> List<Text> {
  written = @copies.written
  (start, end) = (written.shape.first_leaf(@branch), @branch + 1)
  var names = if written.contains(@branch, @first_named) {
    leaf_names_in(written, start, end)
  } else {
    leaf_names_in(written, 0, start) + leaf_names_in(written, end, written.size())
  }

  names.sort()
  names
}

fn leaf_names_in(copies: Tree, start: Node, end: Node) -> List<Text> {
  require end <= copies.size()

  var names = List<Text>()
  for node in start..end {
    if copies.is_leaf(node) { names.push(copies.label(node).name) }
  }

  names
}

// `found` explains the tree as it was written.
fn rootings_of(copies: UnrootedTree, found: Reconciliation, costs: Costs) -> List<Rooting> {
  proved require identical(found.copies, copies.written)

  written = copies.written
  (below, above) = sides.summarize(written, found.hosts.shape, found.host_of)

  // The root's right child comes just before it, and is on the same branch as its left one.
  var rootings = List.filled_by(max(written.root() - 1, 0), branch => {
    tally = sides.join(written, found.hosts.shape, below[branch], above[branch]).tally
    side = sides.smaller(written, below[branch], above[branch])
    Rooting {
      tally,
      cost: tally.cost(costs),
      copies,
      branch,
      side_size: side.leaves,
      first_named: side.first_named,
    }
  })

  rootings.sort_with((one, other) => one.is_before(other))
  rootings
}

// No two branches tie, since two smaller sides of one size have no leaf in common.
fn Rooting.is_before(self, other: Rooting) -> Bool {
  if @cost != other.cost { return @cost < other.cost }
  if @event_count() != other.event_count() { return @event_count() < other.event_count() }
  if @side_size != other.side_size { return @side_size > other.side_size }
  @first_name() < other.first_name()
}

fn Rooting.event_count(self) -> Int { @tally.duplications + @tally.losses }

fn Rooting.first_name(self) -> Str { @copies.written.label(@first_named).name }
