import system { FakeLog, FakeStdout }

test "the demo shows a duplicate in the slots, and none in the scan" {
  var stdout = FakeStdout.new()
  code = with Console = edit stdout, Log = FakeLog.new() { main() }
  expect code == 0

  lines = stdout.out.utf8_lossy().lines().map(line => copy line)
  expect lines.size == 11
  expect lines[0] == "Inserting 15=150 takes 8 stores, 2 flushes, 2 fences. A cut can leave:"
  expect lines[9] == "    7  10=100 20=150 20=200 30=300 40=400   10=100 20=200 30=300 40=400"
}
