# Reviews

## 2027-01-09, at cf83fc2
**No bug was found.**

### What was tried
- 20,000 random pairs of trees, against a model written apart from the package, with awkward names, mixed forms of support, many ties and costs from 0 to 3. The tags, the report's lines, every rooting with its labels and its place in the list, and outgroups all agreed. Each rearrangement was cheaper, and kept its strong groups and their labels.
- About 80 odd Newick texts, and 200,000 damaged ones. None caused a panic, and each that was accepted read back the same.
- The ticket's cases 1 to 6, and README.md's three examples from a new project after `stet add`.
- The largest costs and limits, infinite thresholds, bad tables and bad outgroups.
- A million copies, as ladders and at random, in 1 to a million hosts. Tagging took under half a second, and rooting under five. 20,000 small families in one tree of 500,000 hosts took 0.3 s in all.
- No tree viewer was at hand, so none has read the NHX text.

### Gaps for the owner to decide
README.md or NOTES.md allows each of these, but they could hurt a user. The hosts are `(((a,b),c),d);`, each copy's host is its first letter, and the threshold is 70.

1. **A support in a form that isn't read is dropped without warning.** `((a1,c1)40,b1);` rearranges from a cost of 4 to 0. With `[&label=40]`, `[&bootstrap=40]`, `[&&NHX:support=40]`, or `[40]` and no length, in place of `40`, `rearranged` gives none, and the tagged text marks a duplication and has lost the support. So does `[&n=5",posterior=40]`, for its unclosed quote. Should a caller be told when a tree has no support that was read?
2. **A rearrangement depends on the order of children.** `(b1,((d4,c2)10,((c3,a6)10,b5)10)10);` ends at a cost of 6, with 4 losses. The same tree, written `(((b5,(c3,a6)10)10,(c2,d4)10)10,b1);`, ends at 2, with none. The final cost differed for 3% of random trees of 12 weakly supported copies, and for 2% when they were rooted by cost first. Should rule 15 hold for rearranging too?
3. **A threshold on another scale breaks strong groups.** `((a1,c1)0.99,b1);` at 70 loses its group, without warning.
4. **`S` holds commas, parentheses, quotes and line breaks as they are.** A host named `Muridae (rats, mice)` gives `[&&NHX:S=Muridae (rats, mice):D=N]`. This package reads that back, but a viewer that splits the text at commas first wouldn't. This is the open question in NOTES.md.
5. **A host with a numeric id gets no `S`.** With the hosts `((a,b)9347,c)40674;` the ids are read as supports, so no ancestor's tags name its host. They need quotes.
6. **Two known limits, which the owner has accepted before.** Opposite ladders of 4,400 leaves with 150-byte names (1.4 MB) are within the limit on losses, and make a report of 3.3 GB. Rearranging a shuffled ladder of 100,000 copies in a ladder of as many hosts took over five minutes here, where README.md gives two for such a job.
