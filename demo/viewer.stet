// Writes an explanation for a tree viewer, which marks the hosts and the duplication.

import reconcile { Reconciliation, Tree }

fn main() {
  species = Tree.from_newick("(human,mouse)mammals;")
  genes = Tree.from_newick("((human_a:1,human_b:2)95:0.5,mouse_a:3);")
  species_of =
    Map<Text, Text>.of(["human_a", "human_b", "mouse_a"], name => (name, name.cut('_').0))
  Console.print(Reconciliation.new(genes, species, species_of).to_nhx())
}
