# reconcile
Explains a tree of copies within the tree of their hosts, such as genes within species, or copied modules within the forks of a project. You give it both binary trees and the host of each leaf copy. It maps every ancestor copy to a host, marks where duplications must have happened, and lists the branches where copies were lost. It can also rearrange weakly supported branches when that gives a cheaper explanation.

Add it to your program with `stet add PATH/TO/THIS/FOLDER trees/reconcile`. This example is also in demo/main.stet.

```stet
import trees/reconcile { Reconciliation, Tree }

fn main() {
  species = Tree.from_newick("((human,mouse)mammals,chicken)amniotes;")
  genes = Tree.from_newick("(((human_a,human_b)98,chicken_a)41,mouse_a);")
  species_of = Map<Text, Text>.of_pairs([
    ("human_a", "human"),
    ("human_b", "human"),
    ("mouse_a", "mouse"),
    ("chicken_a", "chicken"),
  ])

  found = Reconciliation.new(genes, species, species_of)
  Console.print(found.report())

  if found.rearranged(min_support: 70.0) is some(better) {
    Console.print("{better.copies.to_newick()} costs {better.cost()} and not {found.cost()}.")
  }
}
```
```text
2 duplications, 3 losses
ancestor(human_a, mouse_a) arose in amniotes
ancestor(human_a, mouse_a) was duplicated in amniotes
a copy was lost in chicken, on the way to mouse_a
a copy was lost in human, on the way to mouse_a
ancestor(human_a, chicken_a) split along with amniotes
a copy was lost in mouse, on the way to ancestor(human_a, human_b)
ancestor(human_a, human_b) was duplicated in human

(chicken_a,((human_a,human_b)98,mouse_a)0); costs 1 and not 5.
```

## Trees
A tree is rooted and binary, and each leaf has a name of its own. Its nodes are numbered from 0, with children before their parents. A number only means something in its own tree.

| Call | What it does |
|-|-|
| `Tree.from_newick(text)`, `to_newick()` | Read and write Newick. A number on an ancestor is its support, and any other label is its name. |
| `Tree.new(rows)` | Makes a tree from a `Row` for each node, which has its label and its parent's row. |
| `size()`, `root()`, `is_leaf(node)`, `children(node)`, `parent(node)` | Walk the tree. |
| `contains(ancestor, node)`, `common_ancestor(a, b)` | Relate two nodes. |
| `find_leaf(name)`, `label(node)`, `describe(node)` | Go between nodes and their names, supports and branch lengths. |
| `match_groups(other)` | Finds each node's twin, with the same leaves, in another tree. Use it to see what a rearrangement changed. |

## Explanations
| Call or field | What it gives |
|-|-|
| `Reconciliation.new(copies, hosts, host_names)` | The cheapest explanation. It fails if a leaf copy's host is missing, or isn't a leaf of `hosts`. |
| `host_of[node]`, `origin()` | The host of a copy, and that of the first copy. |
| `is_duplication[node]` | Whether a copy was duplicated. Any other ancestor split along with its host. |
| `losses_above(node)` | The hosts that lost a copy on the branch above this one. |
| `events()`, `report()` | The whole history, as data or as text. |
| `copy_counts()` | The number of copies in each host, ancestors included, from replaying the events. |
| `tally`, `cost(costs)` | The numbers of duplications and losses, and their cost. Each costs 1 unless you pass, say, `Costs { duplication: 3, loss: 2 }`. |
| `rearranged(min_support, costs)` | The explanation of a cheaper tree, or none if no swap is cheaper. |

A rearrangement swaps neighboring subtrees across a branch whose support is below `min_support`, and repeats that until no single swap lowers the cost. It's a local search, so a still cheaper tree may exist. A branch with no support value is never changed, and a new group gets a support of 0.

Trees can be of any depth. A random tree of a million copies in 10,000 hosts takes about a second to read and explain, and a second or two to rearrange. Two deep trees that disagree can have a quadratic number of losses and swaps: turning over a ladder of 10,000 leaves takes three seconds. `tally` and `cost` don't list the losses, but `events`, `report` and `copy_counts` hold them all in memory.

## What's proved
- Each leaf copy stays in the host that you gave it, and two trees are refused only if a leaf copy has no leaf host.
- A copy is never mapped below the host of one of its descendants.
- The explanation is a possible history, and no other placing of the ancestors, duplications and shared splits is cheaper, at any costs. The events have as many duplications and losses as the cost counts.
- Replaying the events yields exactly the observed number of copies in each leaf host.
- Every loop ends.

**Checked on every call:** a rearrangement lowers the cost, keeps every strongly supported group, and has the same copies in the same hosts. It's proved that only such an answer is returned. The search itself isn't proved, and the call would panic if it proposed anything else.

**Only tested:** that a tree has the shape and labels of its text or rows, writing Newick, the order of the events and the copy that each one names, `losses_above`, the report, that `match_groups` misses no twin, that labels follow their groups, and that the search stops only when no swap is cheaper. The tests also compare the cost with a search of every history, on small trees. Node numbers are checked at run time, and one that's out of range panics.
