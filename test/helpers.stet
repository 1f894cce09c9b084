// What the programs in this folder share.

import random
import reconcile { Tree }
import /tests/trees { random_newick }

pub data Wrong { what: Text }

pub fn check(holds: Bool, what: Str) {
  if not holds { fail Wrong { what } }
}

// Its supports run from 0 to 100.
pub fn bootstrapped_tree(edit rng: random.Rng, leaves: [Text]) -> Tree {
  Tree.from_newick(random_newick(edit rng, leaves, List.filled_by(101, support => "{support}")))
}

// A random tree of hosts, and a random one of them for each copy. Their names have a colon, which
// NHX has to escape.
pub fn random_hosts(edit rng: random.Rng, copies: [Text], count: Int) -> (Tree, Map<Text, Text>) {
  hosts = bootstrapped_tree(edit rng, List.filled_by(count, at => "'host:{at}'"))
  (hosts, Map.of(copies, name => (name, "host:{rng.below(count)}")))
}
