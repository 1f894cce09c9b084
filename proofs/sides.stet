// A side's explanation depends only on which leaves it has, and not on how the tree was written.

part of sides

spec fn has_leaf(shape: Shape, side: Side, leaf: Node) -> Bool {
  side.branch < shape.root()
    and leaf < shape.size()
    and not shape.is_fork(leaf)
    and shape.contains(side.branch, leaf) == side.is_below
}

pub spec fn opposite(side: Side) -> Side { Side { ..side, is_below: not side.is_below } }

// The number of nodes on a side. The root isn't on either.
pub spec fn nodes_on(shape: Shape, side: Side) -> Int {
  require side.branch < shape.root()

  below = side.branch - shape.first_leaf(side.branch) + 1
  if side.is_below { below } else { shape.root() - below }
}

spec fn some_leaf(shape: Shape, side: Side) -> Node {
  require side.branch < shape.root()
  claim has_leaf(shape, side, result)

  shape.first_leaf(if side.is_below { side.branch } else { shape.sibling(side.branch) })
}

// The two sides that a side's fork joins, unless it's a leaf.
spec fn parts_of(shape: Shape, side: Side) -> (Side, Side)? {
  require side.branch < shape.root()
  claim if result is some((one, other)) {
    one.branch < shape.root()
      and other.branch < shape.root()
      and nodes_on(shape, side) == nodes_on(shape, one) + nodes_on(shape, other) + 1
  } else {
    nodes_on(shape, side) == 1
  }

  (parent, sibling) = (shape.parent(side.branch), shape.sibling(side.branch))
  if not side.is_below and parent != shape.root() {
    return (Side { branch: parent, is_below: false }, Side { branch: sibling, is_below: true })
  }

  top = if side.is_below { side.branch } else { sibling }
  if not shape.is_fork(top) { return none }
  (
    Side { branch: shape.left(top), is_below: true },
    Side { branch: shape.right(top), is_below: true },
  )
}

// What a Summary should hold, in a form that two trees can share.
pub spec data Facts { host: Node, duplications: Int, losses: Int, leaves: Int, first_name: Text }

pub spec fn facts_of(copies: Tree, hosts: Shape, host_of: [Node], side: Side) -> Facts {
  require is_mapping(copies.shape, hosts, host_of) and side.branch < copies.root()
  decreases nodes_on(copies.shape, side)
  claim result.host < hosts.size() and 0 <= result.duplications < result.leaves
  claim 2 * result.leaves - 1 == nodes_on(copies.shape, side)
  claim result.first_name.size <= Size.max_items()

  if parts_of(copies.shape, side) is some((one, other)) {
    joined(hosts, facts_of(copies, hosts, host_of, one), facts_of(copies, hosts, host_of, other))
  } else {
    leaf = some_leaf(copies.shape, side)
    first_name = copies.label(leaf).name
    Facts { host: host_of[leaf], duplications: 0, losses: 0, leaves: 1, first_name }
  }
}

pub spec fn joined(hosts: Shape, one: Facts, other: Facts) -> Facts {
  require one.host < hosts.size() and other.host < hosts.size()

  host = hosts.common_ancestor(one.host, other.host)
  passed = hosts.depth(one.host) + hosts.depth(other.host) - 2 * hosts.depth(host)
  is_duplication = host == one.host or host == other.host
  Facts {
    host,
    duplications: one.duplications + other.duplications + if is_duplication { 1 } else { 0 },
    losses: one.losses + other.losses + if is_duplication { passed } else { passed - 2 },
    leaves: one.leaves + other.leaves,
    first_name: if one.first_name < other.first_name { one.first_name } else { other.first_name },
  }
}

pub spec fn is_summary(copies: Tree, summary: Summary, facts: Facts) -> Bool {
  summary.first_named < copies.size() and facts_in(copies, summary) == facts
}

pub spec fn facts_in(copies: Tree, summary: Summary) -> Facts {
  require summary.first_named < copies.size()

  Facts {
    host: summary.host,
    duplications: summary.tally.duplications,
    losses: summary.tally.losses,
    leaves: summary.leaves,
    first_name: copies.label(summary.first_named).name,
  }
}

// These are the summaries of one side of each branch in a range.
pub spec fn are_summaries(
  copies: Tree,
  hosts: Shape,
  host_of: [Node],
  summaries: [Summary],
  is_below: Bool,
  start: Node,
) -> Bool {
  is_mapping(copies.shape, hosts, host_of)
    and summaries.size <= copies.root()
    and every branch in start..summaries.size {
      is_summary(copies, summaries[branch], facts_of(copies, hosts, host_of, Side {
        branch,
        is_below,
      }))
    }
}

proof fn parts_share_leaves(shape: Shape, side: Side) {
  require side.branch < shape.root()
  claim if parts_of(shape, side) is some((one, other)) {
    is_split(shape, side, one, other)
  } else {
    every leaf in 0..shape.size() {
      has_leaf(shape, side, leaf) == (leaf == some_leaf(shape, side))
    }
  }
}

spec fn is_split(shape: Shape, side: Side, one: Side, other: Side) -> Bool {
  max(side.branch, max(one.branch, other.branch)) < shape.root() and every leaf in 0..shape.size() {
    has_leaf(shape, side, leaf) == (has_leaf(shape, one, leaf) or has_leaf(shape, other, leaf))
      and not (has_leaf(shape, one, leaf) and has_leaf(shape, other, leaf))
  }
}

spec fn is_within(shape: Shape, inner: Side, outer: Side) -> Bool {
  every leaf in 0..shape.size() {
    not has_leaf(shape, inner, leaf) or has_leaf(shape, outer, leaf)
  }
}

// No branch cuts through two of the three sides that meet at a fork.
proof fn no_side_crosses(
  shape: Shape,
  side: Side,
  inner: Side,
  a: Node,
  b: Node,
  c: Node,
  out: Node,
) {
  require side.branch < shape.root() and has_leaf(shape, inner, a) and has_leaf(shape, inner, b)
  require parts_of(shape, side) is some((one, other))
    and has_leaf(shape, one, a)
    and has_leaf(shape, other, b)
  require has_leaf(shape, opposite(side), out) and has_leaf(shape, opposite(inner), out)
  require has_leaf(shape, side, c)
  claim has_leaf(shape, inner, c)
}

proof fn half_is_in_one_part(
  shape: Shape,
  side: Side,
  half: Side,
  rest: Side,
  one: Side,
  other: Side,
) {
  require is_split(shape, side, half, rest) and parts_of(shape, side) == (one, other)
  claim is_within(shape, half, one) or is_within(shape, half, other)

  (in_rest, out) = (some_leaf(shape, rest), some_leaf(shape, opposite(side)))
  prove every a in 0..shape.size() {
    every b in 0..shape.size() {
      if has_leaf(shape, half, a) and has_leaf(shape, half, b) and has_leaf(shape, one, a) {
        not has_leaf(shape, other, b)
      }
    }
  } by {
    if has_leaf(shape, other, b) { no_side_crosses(shape, side, half, a, b, in_rest, out) }
  }
}

spec fn is_alike(shape: Shape, side: Side, other: Side) -> Bool {
  every leaf in 0..shape.size() { has_leaf(shape, side, leaf) == has_leaf(shape, other, leaf) }
}

// A side is made of two others in only one way.
proof fn halves_are_parts(shape: Shape, side: Side, half: Side, rest: Side) {
  require is_split(shape, side, half, rest)
  claim parts_of(shape, side) is some((one, other))
    and ((is_alike(shape, half, one) and is_alike(shape, rest, other))
      or (is_alike(shape, half, other) and is_alike(shape, rest, one)))

  parts_share_leaves(shape, side)
  if parts_of(shape, side) is some((one, other)) {
    half_is_in_one_part(shape, side, half, rest, one, other)
    half_is_in_one_part(shape, side, rest, half, one, other)

    // Neither part is empty, so the two halves aren't in the same one.
    prove has_leaf(shape, one, some_leaf(shape, one))
      and has_leaf(shape, other, some_leaf(shape, other))
  }
}

// The side of `other` that has the same leaves.
pub spec fn twin_of(copies: Tree, side: Side, other: Tree) -> Side {
  opaque

  require tree.is_same_unrooted(copies, other) and side.branch < copies.root()
  claim tree.is_same_side(copies, side, other, result)

  branch = range_list(0, other.root())
      .find_where(twin => tree.is_same_division(copies, side.branch, other, twin))
    else 0
  prove tree.is_same_division(copies, side.branch, other, branch)
  twin = Side { branch, is_below: true }
  below = Side { ..side, is_below: true }
  matched = if tree.is_same_side(copies, below, other, twin) { twin } else { opposite(twin) }
  if side.is_below { matched } else { opposite(matched) }
}

proof fn twins_split_alike(
  copies: Tree,
  side: Side,
  half: Side,
  rest: Side,
  other: Tree,
  twin: Side,
  twin_half: Side,
  twin_rest: Side,
) {
  require is_split(copies.shape, side, half, rest) and tree.is_same_side(copies, side, other, twin)
  require tree.is_same_side(copies, half, other, twin_half)
  require tree.is_same_side(copies, rest, other, twin_rest)
  claim is_split(other.shape, twin, twin_half, twin_rest)

  prove every leaf in 0..other.size() {
    if other.is_leaf(leaf) {
      has_leaf(other.shape, twin, leaf)
          == (has_leaf(other.shape, twin_half, leaf) or has_leaf(other.shape, twin_rest, leaf))
        and not (has_leaf(other.shape, twin_half, leaf) and has_leaf(other.shape, twin_rest, leaf))
    }
  } by {
    // In all three, the leaf is on the twin just if its namesake is on the side.
    namesake_is_on_side(copies, side, other, twin, leaf)
    namesake_is_on_side(copies, half, other, twin_half, leaf)
    namesake_is_on_side(copies, rest, other, twin_rest, leaf)
  }
}

proof fn namesake_is_on_side(copies: Tree, side: Side, other: Tree, twin: Side, leaf: Node) {
  require tree.is_same_side(copies, side, other, twin)
    and leaf < other.size()
    and other.is_leaf(leaf)
  claim has_leaf(other.shape, twin, leaf)
    == (copies.find_leaf(other.label(leaf).name) is some(namesake)
      and has_leaf(copies.shape, side, namesake))
}

proof fn twin_of_leaf_is_leaf(copies: Tree, side: Side, other: Tree, twin: Side) {
  require tree.is_same_side(copies, side, other, twin) and parts_of(copies.shape, side) is none
  claim parts_of(other.shape, twin) is none
  claim other.label(some_leaf(other.shape, twin)).name
    == copies.label(some_leaf(copies.shape, side)).name

  prove every leaf in 0..other.size() {
    if has_leaf(other.shape, twin, leaf) {
      other.label(leaf).name == copies.label(some_leaf(copies.shape, side)).name
    }
  } by {
    namesake_is_on_side(copies, side, other, twin, leaf)
  }
}

// The parts of a side have the same leaves as those of its twin.
proof fn twins_have_twin_parts(
  copies: Tree,
  side: Side,
  other: Tree,
  twin: Side,
  half: Side,
  rest: Side,
) {
  require tree.is_same_unrooted(copies, other) and tree.is_same_side(copies, side, other, twin)
  require parts_of(copies.shape, side) == (half, rest)
  claim parts_of(other.shape, twin) is some((a, b))
    and ((tree.is_same_side(copies, half, other, a) and tree.is_same_side(copies, rest, other, b))
      or (tree.is_same_side(copies, half, other, b) and tree.is_same_side(copies, rest, other, a)))

  (twin_half, twin_rest) = (twin_of(copies, half, other), twin_of(copies, rest, other))
  twins_split_alike(copies, side, half, rest, other, twin, twin_half, twin_rest)
  halves_are_parts(other.shape, twin, twin_half, twin_rest)
}

pub spec fn has_same_hosts(
  copies: Tree,
  host_of: [Node],
  other: Tree,
  other_hosts: [Node],
) -> Bool {
  host_of.size == copies.size() and other_hosts.size == other.size() and every name: Text {
    if copies.find_leaf(name) is some(leaf) and other.find_leaf(name) is some(namesake) {
      host_of[leaf] == other_hosts[namesake]
    }
  }
}

pub proof fn twins_have_same_facts(
  hosts: Shape,
  copies: Tree,
  host_of: [Node],
  side: Side,
  other: Tree,
  other_hosts: [Node],
  twin: Side,
) {
  require is_mapping(copies.shape, hosts, host_of) and is_mapping(other.shape, hosts, other_hosts)
  require tree.is_same_unrooted(copies, other)
    and has_same_hosts(copies, host_of, other, other_hosts)
  require tree.is_same_side(copies, side, other, twin)
  decreases nodes_on(copies.shape, side)
  claim facts_of(copies, hosts, host_of, side) == facts_of(other, hosts, other_hosts, twin)

  if parts_of(copies.shape, side) is some((half, rest)) {
    twins_have_twin_parts(copies, side, other, twin, half, rest)
    (a, b) = parts_of(other.shape, twin) else return
    if tree.is_same_side(copies, half, other, a) and tree.is_same_side(copies, rest, other, b) {
      twins_have_same_facts(hosts, copies, host_of, half, other, other_hosts, a)
      twins_have_same_facts(hosts, copies, host_of, rest, other, other_hosts, b)
    } else {
      twins_have_same_facts(hosts, copies, host_of, half, other, other_hosts, b)
      twins_have_same_facts(hosts, copies, host_of, rest, other, other_hosts, a)
    }
  } else {
    twin_of_leaf_is_leaf(copies, side, other, twin)
  }
}

pub proof fn first_name_is_on_side(copies: Tree, hosts: Shape, host_of: [Node], side: Side) {
  require is_mapping(copies.shape, hosts, host_of) and side.branch < copies.root()
  decreases nodes_on(copies.shape, side)
  claim tree.is_on(copies, side, facts_of(copies, hosts, host_of, side).first_name)

  if parts_of(copies.shape, side) is some((one, other)) {
    first_name_is_on_side(copies, hosts, host_of, one)
    first_name_is_on_side(copies, hosts, host_of, other)
  }
}

// Two sides of one size, each at most half of the tree, share a leaf only if they're on one branch.
pub proof fn smaller_sides_are_apart(copies: Tree, one: Side, other: Side, name: Text) {
  require one.branch < copies.root() and other.branch < copies.root()
  require nodes_on(copies.shape, one) == nodes_on(copies.shape, other)
  require 2 * nodes_on(copies.shape, one) <= copies.root()
  require tree.is_on(copies, one, name) and tree.is_on(copies, other, name)
  claim one.branch == other.branch
    or (copies.parent(other.branch) == copies.root()
      and copies.shape.sibling(other.branch) == one.branch)
}
