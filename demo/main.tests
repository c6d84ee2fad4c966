import system { FakeLog, FakeStdout }

test "the demo's three reports have the same total" {
  var stdout = FakeStdout.new()
  code = with Console = edit stdout, Log = FakeLog.new() { main() }
  expect code == 0
  printed = stdout.out.utf8_lossy()
  totals = printed.lines().filter(line => line.starts_with("Total"))
  expect totals.map(line => line.words().last()) == ["100", "100", "100"]
  expect printed.contains("Media + Kids  Books + Toys ")
  expect printed.contains("Everything in Books, shared or not: 42\n")
}
