import system { FakeLog, FakeStdout }

test "the demo keeps every blank through each change of representation" {
  var stdout = FakeStdout.new()
  code = with Console = edit stdout, Log = FakeLog.new() { main() }
  lines = stdout.out.utf8_lossy().lines().map(line => line.words().list().join(" "))
  expect code == 0
  expect lines[8] == "fridges 1 0 not counted 2 3 (a bitmap for not counted)"
  expect lines[10].starts_with("gloves 32767 0 not counted not stocked 9999 40 (")
  expect lines[11] == "fridges 1 0 not counted 2 3 not stocked (2-bit reason codes)"
  expect lines[12].starts_with("The old layout is refused: record 4 can't have the number 9999")
}
