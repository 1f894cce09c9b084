# Reviews
Gaps 2, 4, 7, 9 and 10 below have since been closed. The owner has chosen to leave the others as they are.

## 2027-01-09, at cf83fc2
**No bug was found.**

### What was tried
- 20,000 random pairs of trees, against a model written apart from the package, with awkward names, mixed forms of support, many ties and costs from 0 to 3. The tags, the report's lines, every rooting with its labels and its place in the list, and outgroups all agreed. Each rearrangement was cheaper, and kept its strong groups and their labels.
- About 80 odd Newick texts, and 200,000 damaged ones. None caused a panic, and each that was accepted read back the same.
- The ticket's cases 1 to 6, and README.md's three examples from a new project after `stet add`.
- The largest costs and limits, infinite thresholds, bad tables and bad outgroups.
- A million copies, as ladders and at random, in 1 to a million hosts. Tagging took under half a second, and rooting under five. 20,000 small families in one tree of 500,000 hosts took 0.3 s in all.
- No tree viewer was at hand, so none has read the NHX text.

### Gaps for the owner to decide
README.md or NOTES.md allows each of these, but they could hurt a user. The hosts are `(((a,b),c),d);`, each copy's host is its first letter, and the threshold is 70.

1. **A support in a form that isn't read is dropped without warning.** `((a1,c1)40,b1);` rearranges from a cost of 4 to 0. With `[&label=40]`, `[&bootstrap=40]`, `[&&NHX:support=40]`, or `[40]` and no length, in place of `40`, `rearranged` gives none, and the tagged text marks a duplication and has lost the support. So does `[&n=5",posterior=40]`, for its unclosed quote. Should a caller be told when a tree has no support that was read?
2. **A rearrangement depends on the order of children.** `(b1,((d4,c2)10,((c3,a6)10,b5)10)10);` ends at a cost of 6, with 4 losses. The same tree, written `(((b5,(c3,a6)10)10,(c2,d4)10)10,b1);`, ends at 2, with none. The final cost differed for 3% of random trees of 12 weakly supported copies, and for 2% when they were rooted by cost first. Should rule 15 hold for rearranging too?
3. **A threshold on another scale breaks strong groups.** `((a1,c1)0.99,b1);` at 70 loses its group, without warning.
4. **`S` holds commas, parentheses, quotes and line breaks as they are.** A host named `Muridae (rats, mice)` gives `[&&NHX:S=Muridae (rats, mice):D=N]`. This package reads that back, but a viewer that splits the text at commas first wouldn't. This is the open question in NOTES.md.
5. **A host with a numeric id gets no `S`.** With the hosts `((a,b)9347,c)40674;` the ids are read as supports, so no ancestor's tags name its host. They need quotes.
6. **Two known limits, which the owner has accepted before.** Opposite ladders of 4,400 leaves with 150-byte names (1.4 MB) are within the limit on losses, and make a report of 3.3 GB. Rearranging a shuffled ladder of 100,000 copies in a ladder of as many hosts took over five minutes here, where README.md gives two for such a job.

## 2027-01-09, a second review, at db8007f
**No bug was found.** Gap 7 below is the nearest to one.

### What was tried
- Calls that follow one another: rooting and then rearranging, and doing both again, on 1.2 million small trees.
- 40,000 families with a known history. Given the true tree, those with no losses came back with their true counts, and none cost more than its true history. After one wrong swap in a rooted tree, rearranging always got back to the true cost or less.
- 50,000 Newick texts made from known trees, with spaces and comments between all their tokens, and a text cut short at each byte. Every name, support, length and parent was right, and each cut was refused.
- Every table of parents of up to six rows. Each refusal named a real flaw, and a row that has it.
- Each character below U+11000 in a name, through Newick, NHX and the report, and 500,000 random numbers through Newick. All read back the same, and the report replaced every line break.
- The memory that rearranging takes, on 4,700 mixes of layout and costs with 4,000 to 6,000 copies. It stayed under 10 MB, even with ten million losses to undo.
- Texts of up to 30 MB that are nearly all one name, number or comment, or open parentheses. Each was read or refused within half a second.
- One tree of hosts shared by several tasks, and by several threads. The answers were those of one caller.
- Not tried: a tree viewer, or a build for a browser.

### More gaps for the owner to decide
README.md or NOTES.md allows each of these too. Each copy's host is its first letter, and the threshold is 70. The hosts are `(((a,b),c),d);`, except in gap 7.

7. **A wrong weak branch isn't mended if the root lands on it.** With the hosts `((a,b),(c,d));`, take `(a1,c1,(b1,d1)30);` through README.md's whole job. It's rooted as `((b1,d1)30,(a1,c1)30);`, `rearranged` gives none, and the report has 1 duplication and 4 losses. Yet exchanging b1 and c1 across the tree's one weak branch costs 0. The root has split that branch in two, so the exchange now counts as two swaps, and the first isn't cheaper. In families of 4 to 30 copies, one to a host, with one wrong swap across a weak branch, the whole job mended none of 5,000 where that was the root's branch, and all of 5,000 where it was another. Should rule 9 cover a swap across the root's whole branch?
8. **Rooting a rearranged tree can make a branch with no support weak.** `(a1,((d1,b1),c1)40);` rearranges to `((d1,b1),(a1,c1)0);`, which keeps d1 with b1, since their branch has no support. `unrooted()` then gives that branch the new group's 0. Rooting by cost and rearranging again gives `(d1,(c1,(b1,a1)0));`, so the division that no rearrangement was to change is gone. That befell 3% to 7% of random rooted trees of 4 to 9 copies with half of their supports missing, and none that was rooted by cost first. Should a made-up 0 count as a support that was given?
9. **Rearranging can undo the outgroup that I chose.** `(a1,b1,(c1,d1)30);` with the outgroup c1 and d1 rearranges to `(d1,(c1,(a1,b1)30)0);`. That's the same unrooted tree with another root. A weak support on the outgroup's branch is enough, and nothing says that the root has moved. Should a root that came from an outgroup stay?
10. **Two ancestors can have one description, if names hold commas.** In `(('a1, b1',c1),(a1,'b1, c1'));` the report calls both of the root's children `ancestor(a1, b1, c1)`.
