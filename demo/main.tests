import system { FakeLog, FakeStdout }

test "the table waits for the loaded column and the jammed one, and arrives" {
  var stdout = FakeStdout.new()
  code = with Console = edit stdout, Log = FakeLog.new() { main() }
  expect code == 0

  lines = stdout.out.utf8_lossy().lines().map(line => copy line)
  expect lines[5].starts_with(" 4.0") and lines[5].ends_with("  middle")
  expect lines[9].starts_with(" 8.0") and lines[9].ends_with(" 0  left")
  expect lines.any(line => line.count(" 4000 ") == 3)
}
