# reconcile
Genes descend within species, and copied modules descend within the forks of a project, yet the two family trees rarely match. You give this package both binary trees, and it finds the cheapest history that explains the difference. It can also find the root of an unrooted tree, mend weakly supported branches when that gives a cheaper history, and write the result for a tree viewer.

It uses these words:
- A **copy** is one of the things that descend, such as a gene. The copies that you observed are the leaves of their tree, and the other nodes are their ancestors.
- A **host** is what a copy lives in, such as a species. You say which host has each leaf copy, and the package finds the host of each ancestor.
- A **shared split** happens when a host divides in two, and each of the two inherits the copy. It costs nothing.
- A **duplication** happens when a copy becomes two within one host. It costs 1, unless you set another cost.
- A **loss** happens when a host inherits a copy and doesn't keep it. It also costs 1, unless you set another cost.
- A node's **group** is the set of leaves under it. Its **support** is the tree builder's confidence in that group, and it's **weak** if that's below a threshold that you choose.

## From a tree builder's text to a report
Add the package to your program with `stet add PATH/TO/THIS/FOLDER trees/reconcile`.

Tree builders write Newick text with three children at the top and no root. A wrong root invents events, and so does a wrong branch. So the main job has four steps:
1. Read both trees, and say which host each copy is in. Here the species are rooted by an outgroup, which is the side that's known to have branched off first.
2. Root the copies where their history is cheapest, with `cheapest_rooting`.
3. Rearrange their weak branches, with `rearranged`. It returns none if it finds nothing cheaper.
4. Print the report.

Put this in your program's src/main.stet, and `stet run` prints the text below it. The example is also in demo/unrooted.stet.

```stet
import trees/reconcile { Reconciliation, Rooting, UnrootedTree }

fn main() {
  species = UnrootedTree.from_newick("((human,mouse)mammals,chicken,frog);").rooted_by(["frog"])
  genes = UnrootedTree.from_newick("(human_a:0.1,chicken_a:0.3,(mouse_a:0.2,frog_a:0.8)30:0.05);")
  species_of = Map<Text, Text>.of(genes.leaf_names(), name => (name, name.cut('_').0))

  // The first few branches show how clear the winner is.
  for entry in Rooting.list(genes, species, species_of).first_items(3) {
    Console.print("A root beside {entry.smaller_side().join(" and ")} costs {entry.cost}.")
  }

  rooted = Reconciliation.cheapest_rooting(genes, species, species_of)
  Console.print(rooted.copies.to_newick())

  best = rooted.rearranged(min_support: 70.0) else copy rooted
  Console.print(best.copies.to_newick())
  Console.print(best.report())
}
```
```text
A root beside frog_a costs 4.
A root beside chicken_a and human_a costs 5.
A root beside mouse_a costs 5.
(frog_a:0.4,(mouse_a:0.2,(human_a:0.1,chicken_a:0.3)30:0.05):0.4);
(frog_a:0.4,(chicken_a:0.3,(mouse_a:0.2,human_a:0.1)0):0.4);
0 duplications, 0 losses
ancestor(frog_a, chicken_a) arose in ancestor(frog, human)
ancestor(frog_a, chicken_a) split along with ancestor(frog, human)
ancestor(chicken_a, mouse_a) split along with ancestor(human, chicken)
ancestor(mouse_a, human_a) split along with mammals
```

The tree builder paired human with chicken, with a support of only 30. That takes a duplication and three losses to explain, and the rearranged tree takes none. The report has a line of totals and then one for each event. An ancestor with no name goes by a leaf from each of its sides.

Watch for two things when you use your own trees.
- **The threshold has to be on the supports' scale.** No scale is converted, and there's no warning. At a threshold of 70, a posterior of 0.99 is weak and its group may be broken, so pass a threshold such as 0.95 for those.
- **Root the tree before you rearrange it.** Taking the root off a rearranged tree joins the root's two branches, which can give a new group's support of 0 to a branch that had no support. A second rearrangement may then change that branch, though the first had to keep it.

## What's proved, and what's only tested
Stet's compiler proves the rules below for every input. In short, the explanation is the cheapest one, its events leave exactly the copies that you observed, no other root is cheaper, and a rearrangement lowers the cost and keeps every strongly supported group. Reading and writing text is only tested, and so is the choice among several swaps. "Where the proofs stop" lists all that's only tested.

**Trees**
- A tree from `Tree.new` has one node for each row, with that row's parent and label. A table is refused only if it isn't a binary tree, a leaf has no name of its own, a number isn't finite, or joined supports break the next rule.
- Joined supports, such as `40/55`, are two or more numbers on a node with no name, and none is above the support that counts.
- `common_ancestor` gives the lowest node that contains both.
- `match_groups` pairs two nodes exactly when they have the same leaves. It fails only if the two trees have different leaves.

**Explanations**
- Each leaf copy stays in the host that you gave it, and two trees are refused only if a leaf copy has no leaf host.
- A copy is never mapped below the host of one of its descendants.
- `origin` is the lowest host that has all of the leaf copies.
- The explanation is a possible history, and no other placing of the ancestors, duplications and shared splits is cheaper, at any costs. No losses are counted above the origin, so a host outside it has no copy and no loss.
- `events` and `report` fail exactly when there are more losses than the limit, and the error gives both numbers. A list of events is no longer than the limit plus the number of nodes in the copies' tree.
- Within the limit, `events` lists each event of that history once, with the right copy and host, and never after an event that it led to. It has as many duplications and losses as the cost counts.
- `losses_above` lists exactly the hosts that lost a copy on that branch, from the top down. None of them has a descendant of the copy that the branch leads to.
- Replaying the events yields exactly the observed number of copies in each leaf host, and in each ancestor host, the number of lineages that it held when it split. No host ends with a negative count, and none outside the origin has a copy. `copy_counts` gives those same numbers.

**NHX tags**
- Each node's `S` and `D` give the host and the event that the explanation has for it. It has an `S` exactly when its host has a name, and a `D` exactly when it's an ancestor.
- Percent-decoding `S` gives exactly the host's name.
- No host's name can put a parenthesis, a bracket, a comma, a semicolon, a colon, an `=`, a quote or an ASCII control character in `S`. So none can add a node or a tag, or end the comment.

These three are proved of the tags that are made for each node. That `to_nhx` writes them all, each on its own node, is only tested.

**Rearrangements**
- A rearrangement lowers the cost, keeps every strongly supported group, and has the same copies in the same hosts.
- A group that's also in the original tree keeps its label. A new group has only a support, and that's below `min_support`.
- `rearranged` doesn't stop, or return none, while a single swap across a weak branch would lower the cost. That includes the root's whole branch, if both of its halves are weak. With `keep_root`, it leaves out just the branches of the root's two children.
- With `keep_root`, the root divides the copies as it did, and its two children keep their labels.

A still cheaper tree may exist.

**Rooting**
- A rooted tree has the unrooted tree's leaves and its branches, and no others. Each branch has its support and its length, or half of that length on each side of the root. The root has the outermost node's label.
- `rooted_by` roots on a branch that divides off exactly the outgroup, and fails only if there's none. The error is `:unknown_leaf` if a name isn't a leaf, and otherwise `:no_branch`.
- `Rooting.list` has each branch once, cheapest first. Each entry's duplications, losses and cost are those of explaining its `tree()`, or any other tree that's rooted there.
- `cheapest_rooting` keeps each copy in the host that you gave it, and no other root gives a cheaper explanation. It and the list fail only if a leaf copy has no leaf host.
- If two unrooted trees have the same leaves and their branches divide them alike, `cheapest_rooting` puts the root on the same branch of both.

**Crashes and hangs**
- Every loop ends.
- No text, table or map of hosts makes `from_newick`, `Tree.new`, `match_groups`, `Reconciliation.new`, `to_nhx`, `rearranged`, `unrooted`, `rooted_by`, `Rooting.list`, an entry's `tree` or `cheapest_rooting` panic, unless an explanation has over 2^56 losses. That takes two trees with hundreds of millions of nodes each.
- In the other calls, no index or number in the package's own code goes out of range.

`stet add` counts the package's calls of `panic` and its unproved guards, without using its claims. The claims rule them all out, apart from the panic for too many losses and the checks at run time below.

### Where the proofs stop
The proofs don't limit time or memory, and don't say that Newick text becomes the right tree. A support in a form that isn't listed under "Supports in Newick" may be dropped without warning, and `rearranged` then leaves its branch alone.

The node numbers, costs and threshold that you pass are **checked at run time.** A node that's out of range, a negative cost or a threshold that's NaN panics.

**These are only tested:**
- Reading and writing Newick, rooted or unrooted. That includes that each form of support acts as the plain number does, and that a written tree reads back the same.
- The NHX text around each node's `S` and `D`, including its `B`, and that no more of a name is escaped than has to be.
- `describe`, the report's text, and the flaw and the row or leaf that a refusal names.
- Which swap is made when several are cheaper, and that a rearrangement doesn't depend on how the trees were written.
- Where rooting leaves ancestors' names and joined supports.
- `leaf_names`, `smaller_side`, the order of ties in `Rooting.list`, and that its first entry is the root that's chosen.

The tests also compare the cost with a search of every history, on small trees, and check that memory grows in step with the trees and the limit. They run trees of 200,000 leaves, and rearrange, root and tag trees of a million.

## Reference
The rest of this page describes each call. NOTES.md has a few finer rules.

### Trees
A tree is rooted and binary, and each leaf has a name of its own. Its nodes are numbered from 0, with children before their parents. A number only means something in its own tree.

| Call | What it does |
|-|-|
| `Tree.from_newick(text)`, `to_newick()` | Read and write Newick. An outermost node with three children is refused, so read that as an `UnrootedTree`. |
| `Tree.new(rows)` | Makes a tree from a `Row` for each node, which has its label and its parent's row. |
| `size()`, `root()`, `is_leaf(node)`, `children(node)`, `parent(node)` | Walk the tree. |
| `contains(ancestor, node)`, `common_ancestor(a, b)` | Relate two nodes. |
| `find_leaf(name)`, `label(node)`, `describe(node)` | Go between nodes and their names, supports and branch lengths. |
| `match_groups(other)` | Finds each node's twin, with the same leaves, in another tree. Use it to see what a rearrangement changed. |

#### Supports in Newick
`from_newick` reads each of these on an ancestor as its support.

| Form | Example |
|-|-|
| An unquoted label that's a number | `(a,b)95` |
| An unquoted label of two or more numbers joined by `/` | `(a,b)98.5/100` |
| A comment after the branch length that holds just one number | `(a,b):0.1[95]` |
| The key `posterior` or `prob`, spelled exactly so. Other keys are skipped, and their values may hold commas within braces or double quotes | `(a,b)[&range={0.1,0.9},posterior=0.95]` |
| NHX's `B`, which is the only form that's read on a leaf too | `(a,b)[&&NHX:B=95]` |

A quoted label, a leaf's label and any other label are names, so an ancestor's name needs quotes if it looks like one of the first two forms. The text is refused if the value of `posterior`, `prob` or `B` isn't a number. `to_newick` writes a support from a comment as it does any other.

If a node has several supports, the highest counts. No scale is converted, so a node's numbers should share one scale. An ancestor's numeric id needs quotes, as in `(a,b)'9606'[&&NHX:B=10]`, or it's read as a support and hides the real one.

A label keeps all the numbers of `98.5/100` in `joined_supports`, and `to_newick` writes them back in order, also for a group that a rearrangement keeps. They take the place of a name. So if you give such a label a name or a lower support, empty that list, or `Tree.new` refuses it.

### Unrooted trees
| Call or field | What it gives |
|-|-|
| `UnrootedTree.from_newick(text)` | An unrooted tree, from Newick whose outermost node has two or three children. All else is as for `Tree.from_newick`. |
| `tree.unrooted()` | The same, by taking the root off a `Tree`. |
| `leaf_names()` | The leaves' names, to make a map of hosts from. |
| `rooted_by(outgroup)` | The tree that's rooted on the branch that divides exactly those leaves from the rest. It fails with an `InvalidOutgroup`, which is `:unknown_leaf(name)` or `:no_branch`. To keep that root when you rearrange, pass `keep_root: true`. |
| `Reconciliation.cheapest_rooting(copies, hosts, host_names, costs)` | The explanation of the cheapest rooting. The costs are optional, and a bad map fails as in `Reconciliation.new`. |
| `Rooting.list(copies, hosts, host_names, costs)` | An entry for each branch. The first is the root that's chosen, and a tree of one leaf has none. |
| An entry's `tally`, `cost` | The duplications and losses of the tree that's rooted there, and their cost. |
| An entry's `tree()`, `smaller_side()` | That tree, and the names on the branch's smaller side, in the order of their bytes. Of two equal sides, that's the one with the first name. Both are built when you ask. |

The list is cheapest first. Ties go to the fewest duplications and losses together, then to the branch that divides the leaves most evenly, and then to the one whose smaller side has the first name. For a million copies, at any depth, the list and the cheapest rooting each take two to four seconds.

A branch's support and length stay with its division of the leaves, whichever way it points after rooting.
- Under an outermost node with two children, the two branches are one. Its length is the sum of those given, and the tree is refused if that's too large to be finite. Its support is the higher, with that one's joined numbers, or the left one's on a tie.
- A root splits its branch in two, and each half has the support and half of the length. What's missing stays missing.
- An ancestor's name stays with its group of leaves, and goes if that's no longer a group. The root takes the outermost node's whole label.
- A node with a name, as every leaf is, takes only the support that counts, and not the joined numbers.
- Children may come in any order.

### Explanations
If your tree of copies has the right root already, explain it directly. This example is also in demo/main.stet.

```stet
import trees/reconcile { Reconciliation, Tree }

fn main() {
  species = Tree.from_newick("((human,mouse)mammals,chicken)amniotes;")
  genes = Tree.from_newick("(((human_a,human_b)98,chicken_a)41,mouse_a);")
  species_of = Map<Text, Text>.of_pairs([
    ("human_a", "human"),
    ("human_b", "human"),
    ("mouse_a", "mouse"),
    ("chicken_a", "chicken"),
  ])

  found = Reconciliation.new(genes, species, species_of)
  Console.print(found.report())

  if found.rearranged(min_support: 70.0) is some(better) {
    Console.print("{better.copies.to_newick()} costs {better.cost()} and not {found.cost()}.")
  }
}
```
```text
2 duplications, 3 losses
ancestor(human_a, mouse_a) arose in amniotes
ancestor(human_a, mouse_a) was duplicated in amniotes
a copy was lost in chicken, on the way to mouse_a
a copy was lost in human, on the way to mouse_a
ancestor(human_a, chicken_a) split along with amniotes
a copy was lost in mouse, on the way to ancestor(human_a, human_b)
ancestor(human_a, human_b) was duplicated in human

(chicken_a,((human_a,human_b)98,mouse_a)0); costs 1 and not 5.
```

| Call or field | What it gives |
|-|-|
| `Reconciliation.new(copies, hosts, host_names)` | The cheapest explanation. It fails if a leaf copy's host is missing, or isn't a leaf of `hosts`. |
| `host_of[node]`, `origin()` | The host of a copy, and that of the first copy. |
| `is_duplication[node]` | Whether a copy was duplicated. Any other ancestor split along with its host. |
| `losses_above(node)` | The hosts that lost a copy on the branch above this one. |
| `events(max_losses)`, `report(max_losses)` | The whole history, as data or as text. They fail if it has more losses than the limit, which is 10,000,000 unless you pass another. |
| `to_nhx()` | The copies' tree as Newick, with tags from which a viewer marks hosts and duplications. |
| `copy_counts()` | The number of copies in each host, ancestors included, that a replay of the events leaves. |
| `tally`, `cost(costs)` | The numbers of duplications and losses, and their cost. Each costs 1 unless you pass, say, `Costs { duplication: 3, loss: 2 }`. A shared split is free. |
| `rearranged(min_support, costs, keep_root)` | The explanation of a cheaper tree, or none if no swap is cheaper. The root may move, unless you pass `keep_root: true`. |

### Rearranging
A rearrangement swaps neighboring subtrees across a branch whose support is below `min_support`, and repeats that until no single swap lowers the cost. It's a local search, so a still cheaper tree may exist. A swap that only ties the cost isn't made.

A support that equals the threshold is strong. A branch with no support is never changed either, so give it a support of 0 to let it move. A group that the original has too keeps its label, with its branch length. A new group has no name and no length, and gets a support of 0, or the original's lowest if that's negative.

The root splits its branch in two. If both of its children are ancestors with weak supports, exchanging a child of one with a child of the other counts as one swap, so `((a1,c1)30,(b1,d1)30);` can become `((a1,b1)0,(c1,d1)0);`. If either is strong or has no support, its group is kept.

**A rearrangement may move the root,** even one that came from an outgroup, if either of the root's children has a weak support. To stop that, call `rearranged(min_support: 70.0, keep_root: true)`. The groups of the root's two children are then kept with their labels, as strong ones are, and the search goes on inside them until no swap there is cheaper.

#### Which swap is made
A rearranged tree's groups, labels and cost don't depend on the order of children or rows, in either tree. The search goes by the copies' names instead, so renaming them can change where it ends.

1. Of two children, the search puts first the one whose leaves have the first name, in the order of their bytes.
2. The branches wait in line from the leaves up: those in a fork's first subtree, then those in its second, and then its own.
3. The front branch leaves the line. If it's weak and a swap across it lowers the cost, the cheapest is made, and there's never a tie. That turns `((x,y),z)`, in any order, into `((x,z),y)`, whose new group takes over the branch. The branches above x, z, y and the whole then join the front of the line in that order, even if they're waiting already.
4. When the line is empty, the root's whole branch is tried. If it's weak and that lowers the cost, `((w,x),(y,z))` becomes the cheaper of `((w,y),(z,x))` and `((w,z),(y,x))`, or the first on a tie. The branches above the four subtrees and then the two pairs join the line, from left to right. Otherwise the search ends.

### For a tree viewer
`to_nhx()` gives the text of `copies.to_newick()` with one NHX comment on each node, after its label and its length. This example is also in demo/viewer.stet.

```stet
import trees/reconcile { Reconciliation, Tree }

fn main() {
  species = Tree.from_newick("(human,mouse)mammals;")
  genes = Tree.from_newick("((human_a:1,human_b:2)95:0.5,mouse_a:3);")
  species_of =
    Map<Text, Text>.of(["human_a", "human_b", "mouse_a"], name => (name, name.cut('_').0))
  Console.print(Reconciliation.new(genes, species, species_of).to_nhx())
}
```
```text
((human_a:1[&&NHX:S=human],human_b:2[&&NHX:S=human])95:0.5[&&NHX:S=human:D=Y],mouse_a:3[&&NHX:S=mouse])[&&NHX:S=mammals:D=N];
```

| Tag, in this order | What it gives |
|-|-|
| `S` | The name of the node's host, even if another host has that name too. It's left out if the host has no name, and an unquoted numeric id on an ancestor is read as a support and not as a name. |
| `D` | `Y` on a duplication and `N` on a shared split. A leaf has none. |
| `B` | The support, just where the plain Newick has a `B`. |

NHX has no quotes, so a host's name is percent-encoded where a viewer could trip on it. Each of `( ) [ ] , ; : = ' "` and each ASCII control character is written as `%` and two capital hex digits, as in `S=O157%3AH7` and `S=Muridae %28rats%2C mice%29`. A `%` is written as `%25` just when two hex digits of either case follow it, so ordinary percent-decoding, which leaves any other `%` alone, gives the name back. The rest of a name is written as it is, spaces included.

Losses aren't drawn, so there's no limit on them, and a million copies take under a second at any depth. `from_newick` reads the text back as the copies' tree, and ignores `S` and `D`.

### Time and memory
Trees can be of any depth. A random tree of a million copies in 10,000 hosts takes about a second to read and explain, and a second or two to rearrange. If the hosts' tree is deep, there can be a quadratic number of losses and swaps. The worst shape is a ladder, in which each leaf branches off above the one before it. Turning over a ladder of 10,000 leaves takes a few seconds, and sorting 100,000 random copies into one can take five minutes or more.

Only `events` and `report` hold all the losses in memory, so only they have a limit. Above it they fail at once with `TooManyLosses`, whose fields are `losses` and `limit`. If you raise the limit, you have to find the memory. Ten million losses take about 170 MB as events, and 600 MB as a report with short names. A report repeats the names on each line, and its bytes aren't limited, so pass a lower limit if the names are long. `tally`, `copy_counts`, `losses_above` and `to_nhx` answer however many losses there are, and a long search isn't refused.
