import system { FakeLog, FakeStdout }

test "the demo roots both trees, and reports on the rearranged one" {
  var stdout = FakeStdout.new()
  code = with Console = edit stdout, Log = FakeLog.new() { main() }
  expect code == 0
  expect stdout.out.utf8_lossy().lines() == [
    "A root beside frog_a costs 4.",
    "A root beside chicken_a and human_a costs 5.",
    "A root beside mouse_a costs 5.",
    "(frog_a:0.4,(mouse_a:0.2,(human_a:0.1,chicken_a:0.3)30:0.05):0.4);",
    "(frog_a:0.4,(chicken_a:0.3,(mouse_a:0.2,human_a:0.1)0):0.4);",
    "0 duplications, 0 losses",
    "ancestor(frog_a, chicken_a) arose in ancestor(frog, human)",
    "ancestor(frog_a, chicken_a) split along with ancestor(frog, human)",
    "ancestor(chicken_a, mouse_a) split along with ancestor(human, chicken)",
    "ancestor(mouse_a, human_a) split along with mammals",
    "",
  ]
}
