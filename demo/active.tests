import system { FakeLog, FakeStdout }

test "the plan around an active route prints what README.md shows" {
  var stdout = FakeStdout.new()
  code = with Console = edit stdout, Log = FakeLog.new() { main() }
  expect code == 0
  expect stdout.out.utf8_lossy().trim_end() == """
    the traffic stays on [0, 1, 2]
    set up [0, 4]
    the routes share [edge(0), node(1)]
    """
}
