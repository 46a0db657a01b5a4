import system { FakeLog, FakeStdout }

test "the demo shows a strict plan, and a cheaper one that withholds an item" {
  var stdout = FakeStdout.new()
  with Console = edit stdout, Log = FakeLog.new() { main() }
  output = stdout.out.utf8_lossy()
  expect output.contains("The strict plan costs 13.") and output.contains("lenient plan costs 11.")
  expect output.contains("Dev: role 0, role 1, without staging\n")
  expect output.contains("Hal joins, it costs 14.") and output.contains("Hal joins, it costs 12.")
}
