import system { FakeLog, FakeStdout }

test "the demo shows a pair, a refusal and the routes that share the least" {
  var stdout = FakeStdout.new()
  code = with Console = edit stdout, Log = FakeLog.new() { main() }
  expect code == 0
  expect stdout.out.utf8_lossy().trim_end() == """
    Alder to Dover, 1 route with separate nodes:
      Alder - Birch - Cedar - Dover (30 km)
    Alder to Dover, 2 routes with separate nodes:
      Alder - Birch - Dover (50 km)
      Alder - Cedar - Dover (60 km)
    Alder to Elmwood, 2 routes with separate edges:
      Alder - Birch - Dover - Elmwood (70 km)
      Alder - Cedar - Dover - Elmwood (85 km)
    Alder to Elmwood, 2 routes with separate nodes:
      Impossible, since every route needs Dover. These share the least:
      Alder - Birch - Dover - Elmwood (70 km)
      Alder - Cedar - Dover - Elmwood (85 km)
      Shared: Dover
    """
}
