// The shape of a rooted binary tree, without its names.
//
// Nodes are numbered in postorder: the left subtree, then the right one, and then their parent. So
// a subtree is a range of numbers, a loop that counts up meets children before their parents, and
// nothing has to recurse, however deep the tree is.

// The number of a node in one tree.
pub type Node = Size

pub type Shape {
  // The first node of each node's subtree, which is its leftmost leaf.
  firsts: List<Node>,
  // The root is its own parent.
  parents: List<Node>,
  depths: List<Size>,
  // An ancestor of each node, for climbing any distance in a logarithmic number of steps.
  jumps: List<Node>,
}
  claim is_tree(@firsts)
  claim are_parents(@firsts, @parents)
  claim @depths.size == @firsts.size and @jumps.size == @firsts.size
  claim @depths[@firsts.size - 1] == 0
  claim every node in 0..@firsts.size - 1 { @depths[node] == @depths[@parents[node]] + 1 }
  claim every node, depth in @depths { depth < @firsts.size - node }
  claim every node, jump in @jumps { node <= jump < @firsts.size and @firsts[jump] <= node }

Shape is Equal

// Makes a shape from a list that says which of its nodes are forks, in postorder. Returns none
// unless that's exactly one tree.
pub fn Shape.of(is_fork: [Bool]) -> Shape? {
  claim if result is some(shape) {
    shape.size() == is_fork.size
      and every node in 0..is_fork.size { shape.is_fork(node) == is_fork[node] }
  }

  claim if is_postorder(is_fork) { result is not none }

  firsts = try find_firsts(is_fork)
  parents = find_parents(firsts)
  depths = find_depths(parents)
  jumps = find_jumps(firsts, parents, depths)
  Shape { firsts, parents, depths, jumps }
}

pub fn Shape.size(self) -> Size { @firsts.size }

pub fn Shape.root(self) -> Node { @firsts.size - 1 }

pub fn Shape.first_leaf(self, node: Node) -> Node {
  require node < @size()

  @firsts[node]
}

pub fn Shape.is_fork(self, node: Node) -> Bool {
  require node < @size()

  @firsts[node] < node
}

pub fn Shape.left(self, fork: Node) -> Node {
  require fork < @size() and @is_fork(fork)

  @firsts[fork - 1] - 1
}

pub fn Shape.right(self, fork: Node) -> Node {
  require fork < @size() and @is_fork(fork)

  fork - 1
}

pub fn Shape.parent(self, node: Node) -> Node {
  require node < @root()
  claim node < result < @size() and @is_fork(result)
  claim node == @left(result) or node == @right(result)

  @parents[node]
}

pub fn Shape.sibling(self, node: Node) -> Node {
  require node < @root()

  fork = @parent(node)
  if node == @right(fork) { @left(fork) } else { @right(fork) }
}

// The number of branches between a node and the root.
pub fn Shape.depth(self, node: Node) -> Size {
  require node < @size()

  @depths[node]
}

// Whether `node` is `ancestor` or one of its descendants.
pub fn Shape.contains(self, ancestor: Node, node: Node) -> Bool {
  require ancestor < @size()

  @firsts[ancestor] <= node <= ancestor
}

// Returns the lowest node that contains both, in logarithmic time.
pub fn Shape.common_ancestor(self, a: Node, b: Node) -> Node {
  require a < @size() and b < @size()
  claim never panics
  claim @is_common_ancestor(result, a, b)

  earlier = min(a, b)
  var node = max(a, b)
  while @firsts[node] > earlier {
    // The answer is the first node from the later one on that reaches back to the earlier one, and
    // no jump passes over it.
    invariant every other in max(a, b)..node { @firsts[other] > earlier }
    decreases @size() - node

    jump = @jumps[node]
    next = if jump > node and @firsts[jump] > earlier { jump } else { @parents[node] }

    // This can't happen, but it shows that the loop ends to `stet add`, which doesn't use claims.
    if next <= node { panic("a parent comes after its children") }
    node = next
  }

  node
}

// `ancestor` contains both, and is inside every other node that does.
pub spec fn Shape.is_common_ancestor(self, ancestor: Node, a: Node, b: Node) -> Bool {
  ancestor < @size()
    and @contains(ancestor, a)
    and @contains(ancestor, b)
    and every other in 0..@size() {
      if @contains(other, a) and @contains(other, b) { @contains(other, ancestor) }
    }
}

// Each fork has two subtrees to join, and just one is left at the end.
pub spec fn is_postorder(is_fork: [Bool]) -> Bool {
  subtrees_in(is_fork, is_fork.size) == 1
    and every size in 1..=is_fork.size { subtrees_in(is_fork, size) >= 1 }
}

// The number of subtrees that the first `size` nodes make. A leaf starts one, and a fork joins two.
pub spec fn subtrees_in(is_fork: [Bool], size: Int) -> Int {
  if size <= 0 or size > is_fork.size { return 0 }
  subtrees_in(is_fork, size - 1) + if is_fork[size - 1] { -1 } else { 1 }
}

pub proof fn Shape.descendant_is_deeper(self, ancestor: Node, node: Node) {
  require ancestor < @size() and @contains(ancestor, node)
  decreases ancestor - node
  claim node == ancestor or @depth(ancestor) < @depth(node)

  if node < ancestor { @descendant_is_deeper(ancestor, @parents[node]) }
}

fn find_firsts(is_fork: [Bool]) -> List<Node>? {
  claim if result is some(firsts) {
    is_tree(firsts)
      and firsts.size == is_fork.size
      and every node, first in firsts { (first < node) == is_fork[node] }
  }

  claim if is_postorder(is_fork) { result is not none }

  var firsts = List<Node>()
  for node, joins in is_fork {
    invariant firsts.size == node and is_forest(firsts)
    invariant every done, first in firsts {
      subtrees_in(is_fork, done + 1) == subtrees_in(is_fork, first) + 1
    }

    if not joins {
      firsts.push(node)
      continue
    }

    // A fork joins the last two subtrees, so there have to be two.
    right_first = try firsts.last()
    if right_first == 0 { return none }
    firsts.push(firsts[right_first - 1])
  }

  if firsts.last() == 0 { firsts } else { none }
}

fn find_parents(firsts: [Node]) -> List<Node> {
  proved require is_tree(firsts)
  claim are_parents(firsts, result)

  var parents = List<Node>()
  for node, first in firsts {
    parents.push(node)
    if first < node {
      parents[firsts[node - 1] - 1] = node
      parents[node - 1] = node
    }
  }

  parents
}

fn find_depths(parents: [Node]) -> List<Size> {
  proved require parents.size > 0
  proved require every node in 0..parents.size - 1 { node < parents[node] < parents.size }
  claim result.size == parents.size and result[parents.size - 1] == 0
  claim every node in 0..parents.size - 1 { result[node] == result[parents[node]] + 1 }
  claim every node, depth in result { depth < parents.size - node }

  var depths: List<Size> = List.filled(parents.size, 0)
  for node in reverse 0..parents.size - 1 { depths[node] = depths[parents[node]] + 1 }

  depths
}

// These are Myers's skew-binary jumps: two jumps of one length in a row merge into a longer one.
fn find_jumps(firsts: [Node], parents: [Node], depths: [Size]) -> List<Node> {
  proved require is_tree(firsts) and are_parents(firsts, parents) and depths.size == firsts.size
  claim result.size == firsts.size
  claim every node, jump in result { node <= jump < firsts.size and firsts[jump] <= node }

  root: Node = firsts.size - 1
  var jumps = List.filled(firsts.size, root)
  for node in reverse 0..root {
    parent = parents[node]
    once = jumps[parent]
    twice = jumps[once]
    are_alike = depths[parent] - depths[once] == depths[once] - depths[twice]
    jumps[node] = if are_alike { twice } else { parent }
  }

  jumps
}

// Each fork's range is its two children's ranges and then itself, and ranges nest.
spec fn is_forest(firsts: [Node]) -> Bool {
  (every node, first in firsts { first <= node })
    and (every node, first in firsts {
      if first < node {
        first < firsts[node - 1] and firsts[firsts[node - 1] - 1] == first
      }
    })
    and every node, first in firsts {
      every inner in first..node { first <= firsts[inner] }
    }
}

spec fn is_tree(firsts: [Node]) -> Bool {
  firsts.size > 0 and firsts[firsts.size - 1] == 0 and is_forest(firsts)
}

// A node's parent is the fork that it's a child of, and none of its ancestors is lower.
spec fn are_parents(firsts: [Node], parents: [Node]) -> Bool {
  parents.size == firsts.size and every ancestor, first in firsts {
    every node in first..ancestor {
      node < parents[node] <= ancestor
        and firsts[parents[node]] <= node
        and (node == parents[node] - 1 or node == firsts[parents[node] - 1] - 1)
    }
  }
}
