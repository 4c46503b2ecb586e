import system { FakeLog, FakeStdout }

test "the demo skips the long message and reads the others" {
  var stdout = FakeStdout.new()
  code = with Console = edit stdout, Log = FakeLog.new() { main() }
  expect code == 0
  expect stdout.out.utf8_lossy().lines() == [
    "received: hello",
    "skipped: at least 24 bytes",
    "received: still in step",
    "the stream ended cleanly",
  ]
}
