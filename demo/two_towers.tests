import system { FakeLog, FakeStdout }

test "the old packet comes out before the new one" {
  var stdout = FakeStdout.new()
  code = with Console = edit stdout, Log = FakeLog.new() { main() }
  expect code == 0 and stdout.out.utf8_lossy() == "old\nnew\n"
}
