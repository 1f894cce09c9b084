// Explains a small family of genes, and then mends its one doubtful branch.

import reconcile { Reconciliation, Tree }

fn main() {
  species = Tree.from_newick("((human,mouse)mammals,chicken)amniotes;")
  genes = Tree.from_newick("(((human_a,human_b)98,chicken_a)41,mouse_a);")
  species_of = Map<Text, Text>.of_pairs([
    ("human_a", "human"),
    ("human_b", "human"),
    ("mouse_a", "mouse"),
    ("chicken_a", "chicken"),
  ])

  found = Reconciliation.new(genes, species, species_of)
  Console.print(found.report())

  if found.rearranged(min_support: 70.0) is some(better) {
    Console.print("{better.copies.to_newick()} costs {better.cost()} and not {found.cost()}.")
  }
}
