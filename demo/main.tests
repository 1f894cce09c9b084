import system { FakeLog, FakeStdout }

test "the demo reports each event, and finds the cheaper tree" {
  var stdout = FakeStdout.new()
  code = with Console = edit stdout, Log = FakeLog.new() { main() }
  expect code == 0
  expect stdout.out.utf8_lossy().lines() == [
    "2 duplications, 3 losses",
    "ancestor(human_a, mouse_a) arose in amniotes",
    "ancestor(human_a, mouse_a) was duplicated in amniotes",
    "a copy was lost in chicken, on the way to mouse_a",
    "a copy was lost in human, on the way to mouse_a",
    "ancestor(human_a, chicken_a) split along with amniotes",
    "a copy was lost in mouse, on the way to ancestor(human_a, human_b)",
    "ancestor(human_a, human_b) was duplicated in human",
    "",
    "(chicken_a,((human_a,human_b)98,mouse_a)0); costs 1 and not 5.",
  ]
}
