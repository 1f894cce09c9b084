# Notes

## Open questions
None.

## Rules that must always hold
1. A tree has the parents, names and supports that I gave it, and one that's written reads back as the same tree.
2. A support in any of the forms that are read has the same effect on a rearrangement as that number written plainly.
3. Each of my leaf copies stays in the host that I gave it.
4. A copy is never mapped below the host of one of its descendants.
5. No other explanation of my two trees is cheaper than the one that I get. If I ask for the cheapest rooting, no other root gives a cheaper one either, and each listed cost is that of explaining the tree rooted there.
6. Replaying the reported events yields exactly the observed number of copies in each host, and no host has a negative number. The branches that are listed as having lost a copy are exactly those that did.
7. In NHX text, each node's tags give the host and the event that the explanation has for it.
8. Rooting keeps every copy, and every branch with its support, and invents none.
9. A rearrangement is accepted only if it lowers the cost. It doesn't give up while a swap across a weak branch would lower it, the root's whole branch included, unless I asked that the root stay.
10. A rearrangement keeps every strongly supported group and invents none, and neither adds nor drops a copy. If I ask that the root stay, it divides my copies as it did.
11. The root that's chosen, and the rearranged tree's groups, labels and cost, don't depend on how my trees were written.
12. No tree crashes or hangs my program.

## Other rules
**Names**
- Names are compared exactly. An underscore in Newick stays an underscore, and ancestors' names needn't be unique.
- In `describe` and the report, an ancestor goes by two of its leaves if it has no name, or if another node has its name too. Inside `ancestor(…)`, a name with a comma or a single quote is quoted as in Newick, and a name that stands alone never is.
- The report shows a line break or another control character in a name as U+FFFD.

**Newick**
- Newick text holds one tree, and its last semicolon is optional.
- Comments are dropped, apart from the supports in them. A comment ends at its first `]`, even within double quotes.
- Spaces are ignored around a comment's one number, and around a key or a value in `[&key=value]`. There, a key with no `=` is skipped, and so is whatever follows a brace or a double quote that's never closed.
- A node with both a name and a support is written with `[&&NHX:B=95]`.
- Joined supports are written back as numbers, so `55.0/4e1` becomes `55/40`. A higher support from a comment follows them, as in `40/55[&&NHX:B=90]`.

**Explanations**
- The map of hosts may name copies that aren't in the tree, so that one map can serve many trees.
- A loss is reported once, on the highest host branch that lacks the copy, and not again for each host below it.
- A negative limit on the losses refuses every history.

**Rooting and rearranging**
- A name that's repeated in an outgroup counts once. Of several names that aren't leaves, the error gives the first.
- A tree of one leaf is its own cheapest rooting. A bad map is refused even then.
- A leaf's support, or the root's, has no effect on a rearrangement.
- A rearrangement may make two children change sides. Their order in the result follows the writing, and so do the leaves that describe an ancestor.
