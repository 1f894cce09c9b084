// A root splits its branch in two, and a swap across that whole branch still counts as one.

import reconcile { Reconciliation, Tally, Tree, UnrootedTree }
import ../cases { explain, is_tree }
import ../trees { by_letter }

const hosts = "((a,b),(c,d));"

test "a wrong weak branch is mended when the root lands on it" {
  copies = UnrootedTree.from_newick("(a1,c1,(b1,d1)30);")
  host_names = by_letter(copies.leaf_names())
  rooted = Reconciliation.cheapest_rooting(copies, Tree.from_newick(hosts), host_names)
  expect is_tree(rooted.copies, "((a1,c1)30,(b1,d1)30);") and rooted.cost() == 5

  better = rooted.rearranged(70.0) else panic("a swap is cheaper")
  expect is_tree(better.copies, "((a1,b1)0,(c1,d1)0);") and better.cost() == 0
}

test "the two groups are new, and the root keeps its label" {
  better =
    explain("((a1,d1)30,(b1,c1)40)fam;", hosts).rearranged(70.0) else panic("a swap is cheaper")
  expect is_tree(better.copies, "((a1,b1)0,(c1,d1)0)fam;")
}

test "whole subtrees are exchanged, with their labels" {
  found = explain("(((a1:1,a2:1)99:2,c1:3)30:3,(b1:4,(d1:1,d2:1)98:5)30:3)fam;", hosts)
  expect found.tally == Tally { duplications: 3, losses: 4 }

  better = found.rearranged(70.0) else panic("a swap is cheaper")
  expect is_tree(better.copies, "(((a1:1,a2:1)99:2,b1:4)0,(c1:3,(d1:1,d2:1)98:5)0)fam;")
  expect better.tally == Tally { duplications: 2, losses: 0 }
}

test "nothing is exchanged if a half is strong or has no support, or if the cost only ties" {
  copies = each(
    "((a1,c1)30,(b1,d1)70);",
    "((a1,c1)70,(b1,d1)30);",
    "((a1,c1)30,(b1,d1));",
    "((a1,c1),(b1,d1)30);",
    "((a1,a2)30,(a3,a4)30);",
  )

  expect explain(copies, hosts).rearranged(70.0) is none
}

test "rooting afresh gives both halves the one support, so that they can be exchanged" {
  found = explain("((a1,c1)30,(b1,d1));", hosts)
  expect found.rearranged(70.0) is none

  copies = found.copies.unrooted()
  host_names = by_letter(copies.leaf_names())
  rooted = Reconciliation.cheapest_rooting(copies, found.hosts, host_names)
  expect rooted.copies.to_newick() == "((a1,c1)30,(b1,d1)30);"
  expect rooted.rearranged(70.0)?.copies.to_newick() == "((a1,b1)0,(c1,d1)0);"
}

test "both new groups get the lowest support, if that's negative" {
  found = explain("((a1,c1)-3,(b1,d1)-7);", hosts)
  expect found.rearranged(-2.0)?.copies.to_newick() == "((a1,b1)-7,(c1,d1)-7);"
  expect found.rearranged(-5.0) is none
}
