// The proofs start from rows, so these check that text becomes the right ones. The text is written
// here and not by `to_newick`, which could share a mistake with the reader.

import random
import reconcile { Label, Tree }
import ./trees { pick }

// What a subtree should read as: each node's label and number of leaves, with children first.
data Written { text: Text, nodes: List<(Label, Int)> }

fn gap(edit rng: random.Rng) -> Text {
  pick(edit rng, ["", "", " ", "\r\n\t", "[a (b,c)99:1;]", " [&&NHX:S=7:AB=3] "])
}

// Returns a name, and one of the ways to write it.
fn spelled_name(edit rng: random.Rng, number: Int) -> (Text, Text) {
  match rng.below(4) {
    0 => ("n_{number}", "n_{number}")
    1 => ("é{number}/9", "é{number}/9")
    2 => ("{number}", "'{number}'")
    else => ("it's (a,b):[{number}];", "'it''s (a,b):[{number}];'")
  }
}

fn spelled_number(edit rng: random.Rng) -> (F64, Text) {
  tenths = rng.below(1001)
  (F64(tenths) / 10.0, pick(edit rng, ["{tenths / 10}.{tenths % 10}", "{tenths}e-1"]))
}

fn random_label(edit rng: random.Rng, number: Int, is_leaf: Bool) -> (Label, Text) {
  var label = Label {}, text = gap(edit rng), comment = ""
  if is_leaf or rng.below(3) == 0 {
    (name, spelling) = spelled_name(edit rng, number)
    label.name = name
    text.add(spelling)
  }

  if rng.below(4) > 0 {
    (support, spelling) = spelled_number(edit rng)
    label.support = support
    if label.name.is_empty() and rng.below(2) == 0 {
      text.add(spelling)
    } else {
      comment = "[&&NHX:S=x:B={spelling}:D=N]"
    }
  }

  if rng.below(2) == 0 {
    (length, spelling) = spelled_number(edit rng)
    label.length = length
    if rng.below(2) == 0 { text.add(replace(edit comment, "")) }
    text.add("{gap(edit rng)}:{gap(edit rng)}{spelling}")
  }

  (label, text + comment + gap(edit rng))
}

// The leaves are numbered from `first`.
fn random_subtree(edit rng: random.Rng, first: Int, leaves: Int) -> Written {
  (label, ending) = random_label(edit rng, first, leaves == 1)
  if leaves == 1 { return Written { text: ending, nodes: [(label, 1)] } }

  on_left = 1 + rng.below(leaves - 1)
  left = random_subtree(edit rng, first, on_left)
  right = random_subtree(edit rng, first + on_left, leaves - on_left)
  Written {
    text: "{gap(edit rng)}({left.text},{right.text}){ending}",
    nodes: left.nodes + right.nodes + [(label, leaves)],
  }
}

fn nodes_under(tree: Tree, node: Int) -> List<(Label, Int)> {
  (left, right) = tree.children(node) else return [(tree.label(node), 1)]
  below = nodes_under(tree, left) + nodes_under(tree, right)
  below + [(tree.label(node), below.size / 2 + 1)]
}

test "each group has the name, support and length that the text gave it" (seed: u64) {
  var rng = random.new(seed)
  leaves = 1 + rng.below(20)
  written = random_subtree(edit rng, 0, leaves)
  tree = Tree.from_newick(written.text + pick(edit rng, ["", ";", ";\n"]))
  expect nodes_under(tree, tree.root()) == written.nodes
  expect Tree.from_newick(tree.to_newick()) == tree
}
