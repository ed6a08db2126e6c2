import system { FakeLog, FakeStdout }

test "the repair prints what README.md shows" {
  var stdout = FakeStdout.new()
  code = with Console = edit stdout, Log = FakeLog.new() { main() }
  expect code == 0
  expect stdout.out.utf8_lossy().trim_end() == """
    [0, 4] is broken by [edge(4)]
    [3, 2] stays, as route 0
    set up [5], which costs 20
    """
}
