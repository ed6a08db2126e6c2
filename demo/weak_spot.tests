import system { FakeLog, FakeStdout }

test "the check for a part that carries every route prints what README.md shows" {
  var stdout = FakeStdout.new()
  code = with Console = edit stdout, Log = FakeLog.new() { main() }
  expect code == 0
  expect stdout.out.utf8_lossy().trim_end() == """
    [0, 1, 2] costs 3
    [0, 5] costs 5
    [0, 4] costs 5
    the routes share [edge(0)], for an overlap of 2
    edge(0) carries every route
    """
}
