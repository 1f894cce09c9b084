// The limit on the number of losses that `events` and `report` will list.

import reconcile { Reconciliation, Tree }
import sim
import ./cases { ladder }

// The copy g1 is in the host h1, and so on, but the two ladders run in opposite directions.
fn opposite_ladders(leaves: Int) -> Reconciliation {
  copies = List.filled_by(leaves, at => "g{leaves - at}")
  hosts = List.filled_by(leaves, at => "h{at + 1}")
  Reconciliation.new(
    Tree.from_newick(ladder(copies)),
    Tree.from_newick(ladder(hosts)),
    Map<Text, Text>.of(copies, name => (name, "h{name[1..]}")),
  )
}

test "asking for over ten million losses doesn't fill the memory" {
  found = opposite_ladders(4500)
  expect found.tally.losses > 10_000_000
  expect sim.bytes_allocated(() => {
    _ = found.events() catch _ {}
  }) < 1000
}
