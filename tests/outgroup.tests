import reconcile { InvalidTree, Tree, UnrootedTree }
import ./cases { is_tree }

fn rooted(newick: Str, outgroup: [Text]) -> Tree {
  tree = Tree.from_newick(newick).unrooted().rooted_by(outgroup)
  expect UnrootedTree.from_newick(newick).rooted_by(outgroup) == tree
  tree
}

test "a tree with three children at the top is rooted on any branch" {
  tree = UnrootedTree.from_newick("((a1:1,b1:2)40/55:3,c1:4,(d1:5,d2:6)99:7)fam;")
  expect is_tree(tree.rooted_by(["a1"]), "(a1:0.5,(b1:2,(c1:4,(d1:5,d2:6)99:7)40/55:3):0.5)fam;")

  halved = "((a1:1,b1:2)40/55:1.5,(c1:4,(d1:5,d2:6)99:7)40/55:1.5)fam;"
  expect is_tree(tree.rooted_by(["a1", "b1"]), halved)
  expect is_tree(tree.rooted_by(["c1", "d1", "d2"]), halved)

  expect tree.rooted_by(["a1", "c1"]) fails :no_branch
  expect tree.rooted_by(["a1", "b1", "c1", "d1", "d2"]) fails :no_branch
  expect tree.rooted_by([]) fails :no_branch
  expect tree.rooted_by(["x9"]) fails :unknown_leaf("x9")
}

test "the root's two branches become one" {
  expect is_tree(rooted("((a1,b1)80:1,(c1,d1)60:3);", ["d1"]), "(((a1,b1)80:4,c1),d1);")
  expect is_tree(rooted("((a1,b1),(c1,d1)40:3);", ["d1"]), "(((a1,b1)40:3,c1),d1);")
  expect is_tree(rooted("((a1,b1)90,c1);", ["a1"]), "(a1,(b1,c1[&&NHX:B=90]));")
}

test "the higher support brings its joined numbers, and the left one wins a tie" {
  expect is_tree(rooted("((a,b)1/5,(c,d)2/6);", ["d"]), "(((a,b)2/6,c),d);")
  expect is_tree(rooted("((a,b)1/6,(c,d)2/6);", ["a"]), "(a,(b,(c,d)1/6));")
  expect is_tree(rooted("((a,b)6,(c,d)2/6);", ["a"]), "(a,(b,(c,d)6));")
  expect is_tree(rooted("((a,b),(c,d)-2);", ["d"]), "(((a,b)-2,c),d);")
}

test "each half of the root's branch has the support and half of the length" {
  expect is_tree(rooted("(a1:1,b1:3);", [each("a1", "b1")]), "(a1:2,b1:2);")
  expect is_tree(rooted("((a,b)4/5:1,c)7/8:9;", ["c"]), "((a,b)4/5:0.5,c:0.5[&&NHX:B=5])7/8:9;")
  expect is_tree(rooted("((a[&&NHX:B=9],b),c);", ["a"]), "(a[&&NHX:B=9],(b,c)9);")
}

test "a name stays with its group, and takes no joined numbers" {
  newick = "((a1,b1)X,(c1,d1)40/55);"
  expect is_tree(rooted(newick, ["d1"]), "(((a1,b1)X[&&NHX:B=55],c1),d1);")
  expect is_tree(rooted(newick, ["a1"]), "(a1,(b1,(c1,d1)40/55));")
  expect is_tree(rooted("((a,b)X,(c,d)Y)Z;", ["c", "d"]), "((a,b)X,(c,d)Y)Z;")
}

test "a repeated name counts once" {
  expect is_tree(rooted("(((a,b),c),d);", ["a", "b", "a"]), "((a,b),(c,d));")
  expect is_tree(rooted("(((a,b),c),d);", ["a", "a"]), "(a,(b,(c,d)));")
}

fn refusal(newick: Str, outgroup: [Text]) -> Text {
  tree = Tree.from_newick(newick).unrooted()
  _ = tree.rooted_by(outgroup) catch e { return "{e}" }
  "accepted"
}

test "an outgroup has to be leaves, and one side of a branch" {
  expect refusal("((a,b)X,c);", ["a", "X", "y"]) == "the outgroup has X, which isn't a leaf"
  no_branch = "no branch divides exactly the outgroup from the other leaves"
  expect refusal("((a,b),(c,d));", ["a", "c"]) == no_branch
  expect refusal("a;", ["a"]) == no_branch and refusal("a;", []) == no_branch
}

test "a branch that's too long to be a number is refused" {
  expect Tree.from_newick("((a,b):1e308,c:1e308);").unrooted() fails InvalidTree {
    row: none,
    flaw: :not_finite,
  }

  expect is_tree(rooted("(a:1e308,b:-1e308);", ["a"]), "(a:0,b:0);")
}
