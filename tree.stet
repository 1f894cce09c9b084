// A rooted binary tree with names, which serves for both the copies and their hosts.

part groups
part newick
part newick_writing
part rows
part supports
part unrooted
part proofs/groups
part proofs/rows
part proofs/unrooted

import scan { Scanner }
import ./mapping
import ./nhx { Tags }
import ./shape { Node, Shape, is_postorder, subtrees_in }

pub data Label {
  // Each leaf needs a name of its own. An ancestor's name is optional.
  name: Text = "",
  // The confidence in the branch above this node, on any scale where more is stronger.
  support: F64? = none,
  // The length of the branch above this node. It's carried along, and affects no cost.
  length: F64? = none,
  // The numbers of a Newick label such as 40/55, which are kept to be written back. They take the
  // place of a name, and none is above `support`, which is the one that counts.
  joined_supports: List<F64> = [],
}

// The parts are frozen, so that many reconciliations can share one large tree of hosts.
pub type Tree {
  pub readonly shape: Frozen<Shape>,
  labels: Frozen<List<Label>>,
  leaves: Frozen<Map<Text, Node>>,
  // The names that an ancestor shares with another node.
  shared_names: Frozen<Set<Text>>,
}
  claim @labels.size == @shape.size()
  claim is_leaf_index(@shape.value, @labels.value, @leaves.value)
  claim every label in @labels.value { is_valid_label(label) }

Tree is Equal

// The number of nodes, which are numbered from 0. Children come before their parents.
pub fn Tree.size(self) -> Size { @shape.size() }

pub fn Tree.root(self) -> Node { @shape.root() }

pub fn Tree.is_leaf(self, node: Node) -> Bool {
  require node < @size()

  not @shape.is_fork(node)
}

pub fn Tree.children(self, node: Node) -> (Node, Node)? {
  require node < @size()

  if @is_leaf(node) { none } else { (@shape.left(node), @shape.right(node)) }
}

pub fn Tree.parent(self, node: Node) -> Node? {
  require node < @size()

  if node == @root() { none } else { @shape.parent(node) }
}

// Whether `node` is `ancestor` or one of its descendants.
pub fn Tree.contains(self, ancestor: Node, node: Node) -> Bool {
  require ancestor < @size() and node < @size()

  @shape.contains(ancestor, node)
}

pub fn Tree.common_ancestor(self, a: Node, b: Node) -> Node {
  require a < @size() and b < @size()
  claim result < @size() and every node in 0..@size() {
    @contains(node, result) == (@contains(node, a) and @contains(node, b))
  }

  @shape.common_ancestor(a, b)
}

pub fn Tree.label(self, node: Node) -> read Label {
  require node < @size()

  @labels[node]
}

// A node's name. An ancestor that has none of its own goes by a leaf from each side, as in
// "ancestor(a, b)". There, a name with a comma or a single quote is quoted as in Newick.
pub fn Tree.describe(self, node: Node) -> Text {
  require node < @size()

  name = @labels[node].name
  (left, right) = @children(node) else return name
  if not name.is_empty() and not @shared_names.has(name) { return name }
  var text = "ancestor("
  add_listed_name(edit text, @labels[@shape.first_leaf(left)].name)
  text.add(", ")
  add_listed_name(edit text, @labels[@shape.first_leaf(right)].name)
  text + ")"
}

// A bare comma could pass for the one between two names, and a bare quote for a quoted name's.
fn add_listed_name(edit text: Text, name: Str) {
  if name.has(',') or name.has('\'') { text.add(quoted(name)) } else { text.add(name) }
}

pub fn Tree.find_leaf(self, name: Str) -> Node? {
  claim every node in 0..@size() {
    (result == node) == (@is_leaf(node) and @label(node).name == name)
  }

  claim if result is some(leaf) { leaf < @size() }

  try @leaves.get(name)
}

// Leaves keep their own labels, since they're looked up by name.
internal fn Tree.relabel_ancestors(edit self, labels: [Label]) {
  require labels.size == @size()
  proved require every label in labels { is_valid_label(label) }
  claim identical(self, Tree { ..old self, labels: @labels, shared_names: @shared_names })
  claim every node in 0..@size() {
    identical(@label(node), if @is_leaf(node) { (old self).label(node) } else { labels[node] })
  }

  @labels = Frozen.of(List.filled_by(@size(), node => if @is_leaf(node) {
    @labels[node]
  } else {
    labels[node]
  }))

  @shared_names = Frozen.of(find_shared_names(@shape, @labels, @leaves))
}

fn find_shared_names(shape: Shape, labels: [Label], leaves: Map<Text, Node>) -> Set<Text> {
  require labels.size == shape.size()

  var seen = Set<Text>(), repeated = Set<Text>()
  for node, Label { name, .. } in labels {
    if name.is_empty() or not shape.is_fork(node) { continue }
    if leaves.has(name) or seen.has(name) { repeated.add(name) } else { seen.add(name) }
  }

  repeated
}

// Newick can hold this label, and its support isn't below any that it was given.
pub spec fn is_valid_label(label: Label) -> Bool {
  (label.support is not some(support) or support.is_finite())
    and (label.length is not some(length) or length.is_finite())
    and (label.joined_supports.is_empty()
      or (label.joined_supports.size >= 2 and label.name.is_empty()))
    and every number in label.joined_supports {
      number.is_finite() and label.support is some(highest) and number <= highest
    }
}

// The index finds every leaf by its name and nothing else, so no two leaves share a name.
spec fn is_leaf_index(shape: Shape, labels: [Label], leaves: Map<Text, Node>) -> Bool {
  labels.size == shape.size()
    and (every name, leaf in leaves {
      leaf < shape.size() and not shape.is_fork(leaf) and labels[leaf].name == name
    })
    and every node, label in labels {
      shape.is_fork(node) or (not label.name.is_empty() and leaves.get(label.name) == node)
    }
}
