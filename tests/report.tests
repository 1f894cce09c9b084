import random
import reconcile { Label, Row, Tree }
import ./cases { explain, random_case }

test "a report tells a host from an ancestor that had the same name" {
  // A project keeps its name when another forks from it.
  lines = explain("((a1,a2)late,(a3,b1))early", "(a,b)a").report().lines()
  expect lines.has("late was duplicated in a")
  expect not lines.has("early was duplicated in a")
}

// The same tree, with its ancestors' names drawn from a few that leaves have too.
fn with_random_names(edit rng: random.Rng, tree: Tree) -> Tree {
  var rows = List<Row>()
  for node in 0..tree.size() {
    var label = copy tree.label(node)
    if not tree.is_leaf(node) {
      label.name = ["", "x", "y", "z", "a", "a0", "b1"][rng.below(7)]
    }

    rows.push(Row { label, parent: tree.parent(node) })
  }

  Tree.new(rows)
}

fn check_descriptions(tree: Tree) {
  nodes = List.filled_by(tree.size(), node => node)
  expect Set.of(nodes.map(node => tree.describe(node))).size == tree.size()
  for node in nodes {
    name = tree.label(node).name
    is_unique = nodes.count(other => tree.label(other).name == name) == 1
    if tree.is_leaf(node) or (is_unique and name != "") { expect tree.describe(node) == name }
  }
}

test "no two nodes are described alike, and a name is used wherever it's clear" (seed: u64) {
  var rng = random.new(seed)
  case = random_case(edit rng, 10, 6)
  (copies, hosts) =
    (with_random_names(edit rng, case.copies), with_random_names(edit rng, case.hosts))
  found = explain(copies.to_newick(), hosts.to_newick())
  check_descriptions(found.copies)
  check_descriptions(found.hosts)

  // A rearrangement can drop a name, and so leave it to one node.
  if found.rearranged(70.0) is some(better) { check_descriptions(better.copies) }
}

test "no name can add a line to a report, or reach the terminal as a command" {
  name = "a1{each("\n", "\r\n", "\u{2028}", "\u{1b}[2K")}a copy was lost in c"
  found = explain("(('{name}',b1)'{name}!',c1)", "((a,b)'{name}',c)")
  lines = found.report().lines()
  expect lines.size == 1 + found.events().size
  expect not lines.any(line => line.char_list().any(c => c.is_unsafe_to_print()))
}

test "a name with a comma or a quote is quoted within an ancestor's description" {
  copies = Tree.from_newick("(('a1, b1',c1),(a1,'b1, c1'));")
  expect [0, 2, 5].map(node => copies.describe(node))
    == ["a1, b1", "ancestor('a1, b1', c1)", "ancestor(a1, 'b1, c1')"]
  expect Tree.from_newick("('a5''utr','b 1');").describe(2) == "ancestor('a5''utr', b 1)"

  lines = explain(copies.to_newick(), "(((a,b)AB,c)ABC,d);").report().lines()
  expect lines.has("ancestor('a1, b1', c1) split along with ABC")
  expect lines.has("ancestor(a1, 'b1, c1') split along with AB")
}

test "no two pairs of leaves describe an ancestor alike, whatever their names" {
  var names = List<Text>(), longest: List<Text> = [""]
  for _ in 0..3 {
    longest = longest.flat_map(name => ["a", ",", " ", ", ", "'"].map(last => "{name}{last}"))
    for name in longest { names.push_unique(name) }
  }

  var seen = Set<Text>()
  for one in names {
    for other in names {
      if one == other { continue }
      leaves = [one, other].map(name => Row { label: Label { name }, parent: 0 })
      description = Tree.new([Row {}] + leaves).describe(2)
      expect not seen.has(description)
      seen.add(description)
    }
  }
}

test "a report has the totals, and then a line for each event" {
  expect explain("((a1,b1),a2);", "(((a,b),c),d);").report().lines() == [
    "1 duplication, 1 loss",
    "ancestor(a1, a2) arose in ancestor(a, b)",
    "ancestor(a1, a2) was duplicated in ancestor(a, b)",
    "a copy was lost in b, on the way to a2",
    "ancestor(a1, b1) split along with ancestor(a, b)",
  ]

  expect explain("a1;", "(((a,b),c),d);").report() == "0 duplications, 0 losses\na1 arose in a\n"
}

fn origin_line(host: Str) -> Text { explain("(a1,b1);", "(a,b)'{host}';").report().lines()[1] }

test origin_line {
  "x\ny"                 => "ancestor(a1, b1) arose in x\u{fffd}y"
  "Muridae (rats, mice)" => "ancestor(a1, b1) arose in Muridae (rats, mice)"
}
