import system { FakeLog, FakeStdout }

test "the demo names the tickets that were lost" {
  var stdout = FakeStdout.new()
  code = with Console = edit stdout, Log = FakeLog.new() { main() }
  lost = List.filled_by(2000, i => 70_001 + i).filter(ticket => is_lost(ticket))
  expect code == 0 and lost.size == 23
  expect stdout.out.utf8_lossy().ends_with("Missing: {lost}\n")
}
