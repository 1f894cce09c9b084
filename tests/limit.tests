// The limit on the number of losses that `events` and `report` will list.

import reconcile { Tally, TooManyLosses }
import sim
import ./cases { explain }
import ./trees { opposite_ladders }

test "asking for over ten million losses doesn't fill the memory" {
  found = opposite_ladders(4500)
  expect found.tally.losses > 10_000_000
  expect sim.bytes_allocated(() => {
    _ = found.events() catch _ {}
  }) < 1000
}

test "a history is listed at its limit, and refused above it" {
  found = explain("((a1,c1)40,b1);", "(((a,b),c),d);")
  expect found.tally == Tally { duplications: 1, losses: 3 }
  expect found.events(3).size == 6 and found.events(Int.max_value()) == found.events(3)
  expect found.report(3) == found.report()

  limit = each(2, 0, -1)
  expect found.events(limit) fails TooManyLosses { losses: 3, limit }
  expect found.report(max_losses: limit) fails TooManyLosses { losses: 3, limit }
}

test "only the losses count toward the limit" {
  expect explain("((a1,b1),c1);", "(((a,b),c),d);").events(0).size == 3
}

test "the limit is ten million by default, and the other calls have none" {
  found = opposite_ladders(20_000)
  expect found.tally == Tally { duplications: 19_998, losses: 200_009_997 }
  expect found.events() fails TooManyLosses { losses: 200_009_997, limit: 10_000_000 }
  expect found.report() fails TooManyLosses { losses: 200_009_997, limit: 10_000_000 }
  for host, count in found.copy_counts() { expect count == 1 or not found.hosts.is_leaf(host) }

  deepest = found.copies.find_leaf("g1") else panic("g1 is a leaf")
  expect found.losses_above(deepest).size == 19_999
}

test "half a million losses are listed" {
  found = opposite_ladders(1000)
  expect found.events().count(event => event.kind is :loss) == 500_497
}

test "a refusal gives the number of losses and the limit" {
  expect "{TooManyLosses { losses: 200_009_997, limit: 10_000_000 }}"
    == "can't list 200,009,997 losses, since max_losses is 10,000,000"
}
