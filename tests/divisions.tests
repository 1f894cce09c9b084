// A slow model of an unrooted tree. It knows only how the branches divide the leaves, and nothing
// of parents or paths.

import random
import reconcile { Label, Tree, UnrootedTree }
import ./cases { labels_by_group }

// Leaves' names, in order.
pub type Group = List<Text>

pub data Model {
  leaves: Group,
  // Each branch's supports and length, by its smaller side.
  branches: Map<Group, Label>,
  names: Map<Group, Text>,
  top: Label,
}

pub fn Model.rest(self, side: [Text]) -> Group { @leaves.filter(leaf => not side.has(leaf)) }

fn Model.smaller(self, side: Group) -> Group {
  rest = @rest(side)
  if (side.size, side[0]) < (rest.size, rest[0]) { side } else { rest }
}

fn joined(left: Label, right: Label) -> Label {
  lowest = -F64.infinity()
  higher = if (right.support else lowest) > (left.support else lowest) { right } else { left }
  lengths = [left.length, right.length].filter_map(length => length)
  Label { ..higher, length: if lengths.is_empty() { none } else { lengths.sum() } }
}

fn random_ending(edit rng: random.Rng, is_leaf: Bool) -> Text {
  (one, other) = (rng.below(4), rng.below(4))
  word = if is_leaf { "" } else { ["", "{one}", "{one}/{other}", "X{one}"][rng.below(4)] }
  word + ["", ":{rng.below(9)}"][rng.below(2)] + ["", "", "[&&NHX:B={other}]"][rng.below(3)]
}

// Returns a random tree with these leaves, and its text, which has two or three children at the
// top.
pub fn random_unrooted(edit rng: random.Rng, leaves: [Text]) -> (Model, Text) {
  var subtrees = leaves.map(leaf => leaf + random_ending(edit rng, true))
  at_top = 2 + rng.below(2)
  while subtrees.size > at_top {
    left = subtrees.swap_remove(rng.below(subtrees.size))
    right = subtrees.swap_remove(rng.below(subtrees.size))
    subtrees.push("({left},{right}){random_ending(edit rng, false)}")
  }

  ending = random_ending(edit rng, false)
  top = Tree.from_newick(if leaves.size == 1 { subtrees[0] } else { "(x,y){ending}" })
  var model = Model {
    leaves: leaves.sorted(),
    branches: Map(),
    names: Map(),
    top: top.label(top.root()),
  }

  if leaves.size == 1 { return (model, subtrees[0]) }

  for subtree in subtrees {
    for group, label in labels_by_group(Tree.from_newick(subtree)) {
      model.names[group] = label.name
      side = model.smaller(group)
      model.branches[side] = if model.branches.get(side) is some(left) {
        joined(left, label)
      } else {
        label
      }
    }
  }

  (model, "({subtrees.join(",")}){ending};")
}

// The groups and labels of the tree that's rooted between `outgroup` and the rest.
pub fn Model.rooted(self, outgroup: Group) -> Map<Group, Label> {
  halves = [outgroup, @rest(outgroup)]
  var labels = Map<Group, Label>.of_pairs([(@leaves, @top)])
  for side, branch in @branches {
    for group in [side, @rest(side)] {
      if not halves.any(half => group.all(leaf => half.has(leaf))) { continue }
      name = @names.get(group) else ""
      labels[group] = Label {
        name,
        support: branch.support,
        length: branch.length.map(length => if halves.has(group) { length / 2.0 } else { length }),
        joined_supports: if name.is_empty() { branch.joined_supports } else { [] },
      }
    }
  }

  labels
}

test "every set of leaves is refused, or roots the tree as the model does" (seed: u64) {
  var rng = random.new(seed)
  (model, text) = random_unrooted(edit rng, List.filled_by(1 + rng.below(7), at => "n{at}"))
  tree = UnrootedTree.from_newick(text)
  expect tree.leaf_names().sorted() == model.leaves
  for choice in 0..1 << model.leaves.size {
    var outgroup = Group()
    for at, leaf in model.leaves {
      if ((choice >> at) & 1) == 1 { outgroup.push(leaf) }
    }

    if not model.branches.has(outgroup) and not model.branches.has(model.rest(outgroup)) {
      expect tree.rooted_by(outgroup) fails :no_branch
      continue
    }

    rooted = tree.rooted_by(outgroup)
    expect labels_by_group(rooted) == model.rooted(outgroup)
    expect Tree.from_newick(rooted.to_newick()) == rooted
  }
}
