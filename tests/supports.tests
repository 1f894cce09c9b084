// The ways in which tree builders write a support.

import random
import reconcile { Label, Row, Tree }
import ./cases { explain, rewritten }
import ./trees { pick }

// The support of the first group that closes, which has the first two leaves.
fn first_support(text: Str) -> F64? { Tree.from_newick(text).label(2).support }

fn rearranged_cost(copies: Str, min_support: F64) -> i128? {
  explain(copies, "(((a,b),c),d);").rearranged(min_support)?.cost()
}

test "a number in a comment after the branch length is a support" {
  text = "((a1:0.2[7],c1):0.1[40],b1);"
  expect rearranged_cost(text, 70.0) == 0
  expect rewritten(text) == "((a1:0.2,c1)40:0.1,b1);"
  expect first_support("((a1,c1)80:0.1[40],b1);") == 80.0
  expect first_support("((a1,c1):0.1[40 trees],b1);") is none
}

test "a posterior or a prob in a comment is a support" {
  weak = `((a1[&prob=1.0],c1)[&range={0.1,0.9},note="x,prob=0.99",posterior=0.4]:0.1,b1);`
  expect rearranged_cost(weak, 0.95) == 0
  expect rewritten(weak) == "((a1,c1)0.4:0.1,b1);"

  strong = `((a1,c1)[&prob=9.7e-01,prob_stddev=2,prob(percent)="97"],b1);`
  expect first_support(strong) == 0.97 and rearranged_cost(strong, 0.95) is none
  expect rewritten("((a1,c1)[&posterior=high],b1);") == "1:9: expected a number after posterior="
}

test "the highest of the numbers that slashes join is the support" {
  text = "(((a1,c1)40/55,b1)98.5/100,d1);"
  found = explain(text, "(((a,b),c),d);")
  expect first_support(text) == 55.0 and found.copies.describe(2) == "ancestor(a1, c1)"
  expect rewritten(text) == text
  expect found.cost() == 4 and found.rearranged(55.0) is none

  better = found.rearranged(70.0) else panic("a swap is cheaper")
  expect better.cost() == 0 and better.copies.to_newick() == "((c1,(a1,b1)0)98.5/100,d1);"
}

test "slashes can join more than two numbers" {
  text = "((a1,c1)88/0.7/31,b1);"
  expect first_support(text) == 88.0 and rewritten(text) == text
  expect rearranged_cost(text, 70.0) is none and rearranged_cost(text, 90.0) == 0
}

test "any other label with a slash is a name" {
  label = each("'40/55'", "Node7/55", "40/x", "40/", "/55", "40//55", "/", "40/1e999", "40/nan")
  text = "((a1,c1){label},b1);"
  expect Tree.from_newick(text).describe(2) == label.trim_chars("'")
  expect first_support(text) is none and rearranged_cost(text, 70.0) is none
  expect rewritten(text) == text
}

test "a leaf's label is a name, even if it looks like supports" {
  expect Tree.from_newick("(40/55,b1);").find_leaf("40/55") == 0
  expect rewritten("(40/55,b1);") == "(40/55,b1);"
}

test rewritten {
  "((a,b)55.0/-4e1/55,c);"                 => "((a,b)55/-40/55,c);"
  "((a,b)40/55:1[50],c);"                  => "((a,b)40/55:1,c);"
  "((a,b)40/55:1[90],c);"                  => "((a,b)40/55:1[&&NHX:B=90],c);"
  "((a,b)'40/55':1[90],c);"                => "((a,b)'40/55':1[&&NHX:B=90],c);"
  "((a,b):1 [x] [ 40 ],c);"                => "((a,b)40:1,c);"
  "((a,b)apes:1[40],c);"                   => "((a,b)apes:1[&&NHX:B=40],c);"
  "((a,b)[40],c);"                         => "((a,b),c);"
  "((a,b):1[][&][&prob],c);"               => "((a,b):1,c);"
  "((a,b)[&rate=1, prob = 0.4 ],c);"       => "((a,b)0.4,c);"
  "((a,b)[&prob=0.4,posterior=0.3],c);"    => "((a,b)0.4,c);"
  "((a,b)[&&NHX:S=x,prob=0.4],c);"         => "((a,b),c);"
  `((a,b)[&x=},prob=0.4,y={,prob=0.9],c);` => "((a,b)0.4,c);"
  `((a,b)[&prob=0.4,y=",prob=0.9],c);`     => "((a,b)0.4,c);"

  "((a,b)[&prob=],c);"                     => "1:7: expected a number after prob="
  `((a,b)[&prob="0.4"],c);`                => "1:7: expected a number after prob="
  `((a,b)[&prob={0.4,0.6}],c);`            => "1:7: expected a number after prob="
  "((a,b)90:1[&posterior=NaN],c);"         => "1:11: expected a number after posterior="
}

// What follows a node: its label, and its comments. Those come before the label, after it, after
// the colon and after the branch length.
data Ending { label: Text = "", comments: List<Text> = ["", "", "", ""] }

fn Ending.text(self) -> Text {
  "{@comments[0]}{@label}{@comments[1]}:{@comments[2]}0.5{@comments[3]}"
}

type Form = plain | joined | nhx | after_length | posterior | prob

// Each of these has a number that would make a group strong, if it were taken for a support.
const other_pairs: List<Text> = [
  `prob_stddev=999`,
  `Posterior=999`,
  `logprob=999`,
  `prob(percent)="999"`,
  `B=999`,
  `range={0,prob=999,1}`,
  `nested={{0,1},prob=999,{2}}`,
  `note="x,posterior=999,y"`,
  `open="{"`,
  `mixed={"}",prob=999,1}`,
  `é=ü`,
]

const other_comments: List<Text> = ["", "", "[999 trees]", "[prob=999]", "[&999]", "[999,999]"]

fn annotation(edit rng: random.Rng, pair: Str) -> Text {
  var pairs: List<Text> = [pair]
  for _ in 0..rng.below(4) { pairs.push(pick(edit rng, other_pairs)) }
  rng.shuffle(edit pairs)
  "[&{pairs.join(",")}]"
}

fn Ending.add(edit self, edit rng: random.Rng, form: Form, support: Int) {
  number = pick(edit rng, ["{support}", "{support}.0", "{support * 10}e-01"])
  place = rng.below(4)
  match form {
    :plain | :joined if not @label.is_empty() => @add(edit rng, :nhx, support)
    :plain => @label = number
    :joined => {
      var numbers = List.filled_by(1 + rng.below(3), _ => "{support - rng.below(50)}") + [number]
      rng.shuffle(edit numbers)
      @label = numbers.join("/")
    }
    :nhx => @comments[place].add("[&&NHX:B={number}]")
    :after_length => @comments[3].add("[{number}]")
    :posterior | :prob => @comments[place].add(annotation(edit rng, "{form.name}={number}"))
  }
}

// Gives the support in one form, and perhaps lower ones in others.
fn ancestor_ending(edit rng: random.Rng, support: Int?) -> Text {
  var ending = Ending {}
  for edit comments in ending.comments { comments.add(pick(edit rng, other_comments)) }
  ending.comments[rng.below(3)].add(pick(edit rng, ["", "[999]"]))
  highest = support else return ending.text()

  var supports = List.filled_by(rng.below(3), _ => highest - rng.below(50)) + [highest]
  var forms = copy Form.all[..]
  rng.shuffle(edit supports)
  rng.shuffle(edit forms)
  for at, number in supports { ending.add(edit rng, forms[at], number) }
  ending.text()
}

// One random tree, written with plain supports and then in a mix of forms.
fn plain_and_mixed(edit rng: random.Rng, leaves: Int) -> (Text, Text) {
  var subtrees = List.filled_by(leaves, at => {
    name = "{pick(edit rng, ["a", "b", "c", "d"])}{at}"
    dropped = pick(edit rng, ["", "[7]", "[&prob=1.0]", "[&posterior=high]"])
    ("{name}:1", "{name}{dropped}:1{dropped}")
  })

  while subtrees.size > 1 {
    left = subtrees.swap_remove(rng.below(subtrees.size))
    right = subtrees.swap_remove(rng.below(subtrees.size))
    support: Int? = if rng.below(6) == 0 { none } else { rng.below(121) - 20 }
    subtrees.push(
      (
        "({left.0},{right.0}){support.map(number => "{number}") else ""}:0.5",
        "({left.1},{right.1}){ancestor_ending(edit rng, support)}",
      )
    )
  }

  subtrees[0]
}

// The same tree, with only the support that counts on each node.
fn plainly(tree: Tree) -> Tree {
  Tree.new(List.filled_by(tree.size(), node => {
    Label { name, support, length, .. } = tree.label(node)
    Row { label: Label { name, support, length }, parent: tree.parent(node) }
  }))
}

test "a support in any form has the same effect as that number written plainly" (seed: u64) {
  var rng = random.new(seed)
  leaves = 2 + rng.below(15)
  (plain_text, mixed_text) = plain_and_mixed(edit rng, leaves)
  (plain, mixed) = (explain(plain_text, "(((a,b),c),d)"), explain(mixed_text, "(((a,b),c),d)"))
  expect plainly(mixed.copies).to_newick() == plain.copies.to_newick()
  expect Tree.from_newick(mixed.copies.to_newick()) == mixed.copies

  min_support = F64(rng.below(121) - 20)
  (better, expected) = (mixed.rearranged(min_support), plain.rearranged(min_support))
  expect better.map(found => explain(plainly(found.copies).to_newick(), "(((a,b),c),d)"))
    == expected
  if better is some(found) {
    expect Tree.from_newick(found.copies.to_newick()) == found.copies
  }
}

test "no scale is converted, and a number under another key isn't a support" {
  found = explain("((a1,c1)0.99,b1);", "(((a,b),c),d);")
  expect found.rearranged(70.0)?.copies.to_newick() == "(c1,(a1,b1)0);"
  expect found.rearranged(0.95) is none

  unread = "((a1,c1)[&label=40],b1);"
  expect first_support(unread) is none and rearranged_cost(unread, 70.0) is none
}
