import system { FakeLog, FakeStdout }

const expected: [u8] = embed "expected.txt"

test "both of the parser's faults are found, and only the new one is a regression" {
  var stdout = FakeStdout.new()
  code = with Console = edit stdout, Log = FakeLog.new() { main() }
  expect code == 0
  expect stdout.out.utf8_lossy() == expected.utf8_lossy()
}
