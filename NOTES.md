# Notes

## Open questions
None.

## Rules that must always hold
1. Each of my leaf copies stays in the host that I gave it.
2. A copy is never mapped below the host of one of its descendants.
3. No other explanation of my two trees is cheaper than the one that I get.
4. Replaying the reported events yields exactly the observed number of copies in each host.
5. A rearrangement is accepted only if it lowers the cost.
6. A rearrangement keeps every strongly supported group and invents none, and neither adds nor drops a copy.
7. A tree has the parents, names and supports that I gave it.
8. The branches that are listed as having lost a copy are exactly those that did, and no host has a negative number of copies.
9. Rearranging doesn't give up while a swap across a weak branch would lower the cost, the root's whole branch included, unless I asked that the root stay.
10. No tree crashes or hangs my program.
11. A support in any of the forms that are read has the same effect on a rearrangement as that number written plainly.
12. A tree that's written reads back as the same tree.
13. No other root gives a cheaper explanation than the one that I get, and each listed cost is that of explaining the tree rooted there.
14. Rooting keeps every copy, and every branch with its support, and invents none.
15. The root that's chosen doesn't depend on how my tree was written.
16. In NHX text, each node's tags give the host and the event that the explanation has for it.
17. The rearranged tree's groups, labels and cost don't depend on how my trees were written.
18. If I ask that the root stay, it divides my copies as it did.

## Other rules
- A branch with no support is kept, as a strong one is. Give it a support of 0 to let it move.
- No losses are counted above the origin, which is the lowest host that has all of the leaf copies.
- A duplication and a loss each cost 1 by default, and a shared split is free.
- The higher of two supports counts, so an ancestor's numeric id needs quotes.
- A new group gets a support of 0, or the original's lowest if that's negative.
- A support that equals the threshold is strong. Supports can be on any scale, and a leaf's or the root's has no effect.
- A swap that only ties the cost isn't made.
- A rearrangement keeps the label, with its branch length, of each group that the original has too. A new group has no name and no length, and two children may change sides. The order of children in the result still follows the writing, and so do the leaves that describe an ancestor.
- The map of hosts may name copies that aren't in the tree, so that one map can serve many trees.
- A loss is reported once, on the highest host branch that lacks the copy, and not again for each host below it.
- A report's limit is one of losses, and its bytes aren't limited. With long names, pass a lower limit.
- A negative limit on the losses refuses every history.
- Names are compared exactly. An underscore in Newick stays an underscore, and ancestors' names needn't be unique.
- In `describe` and the report, an ancestor goes by two of its leaves if it has no name, or if another node has its name too. Inside `ancestor(…)`, a name with a comma or a single quote is quoted as in Newick, and a name that stands alone never is.
- The report shows a line break or another control character in a name as U+FFFD.
- Newick text holds one tree, and its last semicolon is optional. An outermost node with three children is refused, unless the text is read as an unrooted tree.
- In Newick, an ancestor's name that looks like a number, or like numbers joined by `/`, needs quotes.
- Joined supports are written back as numbers, so `55.0/4e1` becomes `55/40`. A higher support from a comment follows them, as in `40/55[&&NHX:B=90]`.
- Newick comments are dropped, apart from the supports in them. A node with both a name and a support is written with `[&&NHX:B=95]`.
- A comment ends at its first `]`, even within double quotes.
- Spaces are ignored around a comment's one number, and around a key or a value in `[&key=value]`. There, a key with no `=` is skipped, and so is whatever follows a brace or a double quote that's never closed.
- A branch's support and length belong to its division of the leaves, whichever way it points after rooting.
- Under an outermost node with two children, an unrooted tree has one branch. Its length is the sum of those given, and its support is the higher, with that one's joined numbers, or the left one's on a tie.
- If that sum is too large to be a finite number, the unrooted tree is refused, as any tree with such a length is.
- A root splits its branch in two, and each half has the support and half of the length. What's missing stays missing.
- In rooting, an ancestor's name stays with its group, and goes if that's no longer a group. The root takes the outermost node's whole label, and a node with a name takes no joined numbers.
- An outgroup has to be exactly one side of a branch, and a repeated name counts once. Of several names that aren't leaves, the error gives the first.
- Rootings are listed cheapest first. Ties go to the fewest duplications and losses together, then to the most even division, and then to the smaller side that has the first name.
- Of two equal sides, the smaller is the one with the first name. Names go in the order of their bytes.
- A tree of one leaf has no rootings to list, and is its own cheapest rooting. A bad map is refused even then.
- An explanation's NHX text is the copies' Newick with one comment on each node, after its length. The tags are `S` if the host has a name, even a shared one, `D` on an ancestor, and `B` where the plain Newick has one. The limit on losses doesn't apply.
