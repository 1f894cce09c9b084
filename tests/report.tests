import ./cases { explain }

test "a report tells a host from an ancestor that had the same name" {
  // A project keeps its name when another forks from it.
  lines = explain("((a1,a2)late,(a3,b1))early", "(a,b)a").report().lines()
  expect lines.has("late was duplicated in a")
  expect not lines.has("early was duplicated in a")
}
