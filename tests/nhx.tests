// An explanation as Newick with NHX tags.

import ./cases { explain }

const hosts = "(((a,b)AB,c)ABC,d)R;"

fn nhx(copies: Str) -> Text { explain(copies, hosts).to_nhx() }

test "each node has its host, and each ancestor has its event" {
  expect nhx("((a1,b1),c1);")
    == "((a1[&&NHX:S=a],b1[&&NHX:S=b])[&&NHX:S=AB:D=N],c1[&&NHX:S=c])[&&NHX:S=ABC:D=N];"
  expect nhx("a1;") == "a1[&&NHX:S=a];"
}

test "the comment comes after the label and the length" {
  expect nhx("((a1:1,a2:2)95:0.5,b1:3)fam;")
    == "((a1:1[&&NHX:S=a],a2:2[&&NHX:S=a])95:0.5[&&NHX:S=a:D=Y],b1:3[&&NHX:S=b])fam[&&NHX:S=AB:D=N];"
}

test "a rearranged tree has the tags of its own explanation" {
  found = explain("((a1,c1)40/55,b1);", hosts)
  expect found.to_nhx()
    == "((a1[&&NHX:S=a],c1[&&NHX:S=c])40/55[&&NHX:S=ABC:D=N],b1[&&NHX:S=b])[&&NHX:S=ABC:D=Y];"

  // A rearrangement may put the children in any order.
  better = found.rearranged(70.0) else panic("a swap is cheaper")
  expect better.copies.to_newick() == "(c1,(a1,b1)0);"
  expect better.to_nhx()
    == "(c1[&&NHX:S=c],(a1[&&NHX:S=a],b1[&&NHX:S=b])0[&&NHX:S=AB:D=N])[&&NHX:S=ABC:D=N];"
}

test "a support that needs a comment comes last in the same one" {
  expect nhx("((a1[&&NHX:B=90],b1)X:2[&&NHX:B=55],(a2,d1)40/55[&&NHX:B=80]);")
    == "((a1[&&NHX:S=a:B=90],b1[&&NHX:S=b])X:2[&&NHX:S=AB:D=N:B=55],(a2[&&NHX:S=a],d1[&&NHX:S=d])40/55[&&NHX:S=R:D=N:B=80])[&&NHX:S=R:D=Y];"
}

test "a host with no name is left out, and a name that two hosts share is given" {
  expect explain("((a1,b1),c1);", "((a,b)100,c);").to_nhx()
    == "((a1[&&NHX:S=a],b1[&&NHX:S=b])[&&NHX:D=N],c1[&&NHX:S=c])[&&NHX:D=N];"
  expect explain("((a1,b1),c1);", "((a,b)X,c)X;").to_nhx()
    == "((a1[&&NHX:S=a],b1[&&NHX:S=b])[&&NHX:S=X:D=N],c1[&&NHX:S=c])[&&NHX:S=X:D=N];"
}

test "old tags in the input have no effect" {
  found = explain("(a1[&&NHX:S=d],b1)[&&NHX:S=R:D=Y];", hosts)
  expect found.to_nhx() == "(a1[&&NHX:S=a],b1[&&NHX:S=b])[&&NHX:S=AB:D=N];"
  expect found.copies.to_newick() == "(a1,b1);"
}
