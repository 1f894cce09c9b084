// Two deep trees can have a quadratic number of losses. Only the calls that list them should have
// to hold them.

import reconcile { Reconciliation, Tree }
import sim

// Each leaf branches off above the one before it, and every branch is weak.
fn ladder(names: [Text]) -> Text {
  var text = "(".repeat(names.size - 1) + names[0]
  for name in names[1..] { text.add(",{name})0") }
  text
}

test "counting the copies doesn't hold two million losses" {
  names = List.filled_by(2000, at => "{at}")
  found = Reconciliation.new(
    Tree.from_newick(ladder(names.reversed())),
    Tree.from_newick(ladder(names)),
    Map<Text, Text>.of(names, name => (name, name)),
  )

  expect found.tally.losses > 2_000_000
  expect sim.bytes_allocated(() => { _ = found.copy_counts() }) < 1_000_000
}
