// The ways in which tree builders write a support.

import reconcile { Tree }
import ./cases { explain }

fn rewritten(text: Str) -> Text {
  tree = Tree.from_newick(text) catch e { return "{e.line}:{e.column}: {e.message}" }
  tree.to_newick()
}

// The support of the first group that closes, which has the first two leaves.
fn first_support(text: Str) -> F64? { Tree.from_newick(text).label(2).support }

fn rearranged_cost(copies: Str, min_support: F64) -> i128? {
  explain(copies, "(((a,b),c),d);").rearranged(min_support)?.cost()
}

test "a number in a comment after the branch length is a support" {
  text = "((a1:0.2[7],c1):0.1[40],b1);"
  expect rearranged_cost(text, 70.0) == 0
  expect rewritten(text) == "((a1:0.2,c1)40:0.1,b1);"
  expect first_support("((a1,c1)80:0.1[40],b1);") == 80.0
  expect first_support("((a1,c1):0.1[40 trees],b1);") is none
}

test "a posterior or a prob in a comment is a support" {
  weak = `((a1[&prob=1.0],c1)[&range={0.1,0.9},note="x,prob=0.99",posterior=0.4]:0.1,b1);`
  expect rearranged_cost(weak, 0.95) == 0
  expect rewritten(weak) == "((a1,c1)0.4:0.1,b1);"

  strong = `((a1,c1)[&prob=9.7e-01,prob_stddev=2,prob(percent)="97"],b1);`
  expect first_support(strong) == 0.97 and rearranged_cost(strong, 0.95) is none
  expect rewritten("((a1,c1)[&posterior=high],b1);") == "1:9: expected a number after posterior="
}
