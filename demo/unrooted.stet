// Goes from a tree builder's text to the report on the rooted and rearranged tree.

import reconcile { Reconciliation, Rooting, UnrootedTree }

fn main() {
  species = UnrootedTree.from_newick("((human,mouse)mammals,chicken,frog);").rooted_by(["frog"])
  genes = UnrootedTree.from_newick("(human_a:0.1,chicken_a:0.3,(mouse_a:0.2,frog_a:0.8)30:0.05);")
  species_of = Map<Text, Text>.of(genes.leaf_names(), name => (name, name.cut('_').0))

  // The first few branches show how clear the winner is.
  for entry in Rooting.list(genes, species, species_of).first_items(3) {
    Console.print("A root beside {entry.smaller_side().join(" and ")} costs {entry.cost}.")
  }

  rooted = Reconciliation.cheapest_rooting(genes, species, species_of)
  Console.print(rooted.copies.to_newick())

  best = rooted.rearranged(min_support: 70.0) else copy rooted
  Console.print(best.copies.to_newick())
  Console.print(best.report())
}
