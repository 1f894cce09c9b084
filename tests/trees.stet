// Makes trees and maps of hosts, for the tests here and for the programs in test/.

import random
import reconcile { Reconciliation, Tree }

pub fn pick(edit rng: random.Rng, choices: [Text]) -> Text { choices[rng.below(choices.size)] }

// The names are the prefix and then 1, 2 and so on.
pub fn numbered(prefix: Str, count: Int) -> List<Text> {
  List.filled_by(count, at => "{prefix}{at + 1}")
}

// The first letter of each copy's name is its host's name, so a1 and a2 are in a.
pub fn by_letter(copies: [Text]) -> Map<Text, Text> {
  Map.of(copies, name => (name, "{name.char_list()[0]}"))
}

// The copy g1 is in the host h1, and so on.
pub fn by_number(copies: [Text]) -> Map<Text, Text> {
  Map.of(copies, name => (name, "h" + name.trim_prefix("g")))
}

pub const mixed_supports: List<Text> = ["", "10", "40", "69.9", "70", "100"]

pub fn random_newick(
  edit rng: random.Rng,
  take subtrees: List<Text>,
  supports: [Text] = mixed_supports,
) -> Text {
  while subtrees.size > 1 {
    left = subtrees.swap_remove(rng.below(subtrees.size))
    right = subtrees.swap_remove(rng.below(subtrees.size))
    subtrees.push("({left},{right}){pick(edit rng, supports)}")
  }

  subtrees[0]
}

// Each leaf branches off above the one before it, and every branch is weak.
pub fn ladder(names: [Text]) -> Text {
  var text = "(".repeat(names.size - 1) + names[0]
  for name in names[1..] { text.add(",{name})0") }
  text
}

// Each host has one copy, but the two ladders run in opposite directions.
pub fn opposite_ladders(leaves: Int) -> Reconciliation {
  copies = numbered("g", leaves).reversed()
  Reconciliation.new(
    Tree.from_newick(ladder(copies)),
    Tree.from_newick(ladder(numbered("h", leaves))),
    by_number(copies),
  )
}
