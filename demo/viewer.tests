import system { FakeLog, FakeStdout }

test "the demo tags each host, and the duplication" {
  var stdout = FakeStdout.new()
  code = with Console = edit stdout, Log = FakeLog.new() { main() }
  expect code == 0
  expect stdout.out.utf8_lossy().lines() == [
    "((human_a:1[&&NHX:S=human],human_b:2[&&NHX:S=human])95:0.5[&&NHX:S=human:D=Y],mouse_a:3[&&NHX:S=mouse])[&&NHX:S=mammals:D=N];",
  ]
}
