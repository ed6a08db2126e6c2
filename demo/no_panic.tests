import system { FakeLog, FakeStdout }

test "the program that never panics prints what README.md shows" {
  var stdout = FakeStdout.new()
  code = with Console = edit stdout, Log = FakeLog.new() { main() }
  expect code == 0
  expect stdout.out.utf8_lossy().trim_end() == """
    [true, true, false, true]
    refused: node 7 isn't in the graph
    """
}
