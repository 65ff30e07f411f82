import system { FakeLog, FakeStdout }

test "the demo keeps the calls and the pump's start, and not the wind" {
  var stdout = FakeStdout.new()
  code = with Console = edit stdout, Log = FakeLog.new() { main() }
  expect code == 0
  expect stdout.out.utf8_lossy().lines().map(line => line[..7].trim())
    == ["4.90 s", "13.90 s", "24.90 s", "49.90 s"]
}
