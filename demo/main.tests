import system { FakeLog, FakeStdout }

test "each half adds up its own rows" {
  var stdout = FakeStdout.new()
  code = with Console = edit stdout, Log = FakeLog.new() { main() }
  expect code == 0
  expect stdout.out.utf8_lossy() == "4 members: top half 14000, bottom half 126000\n"
}
