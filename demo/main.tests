import system { FakeLog, FakeStdout }

test "the demo's three levels have the same total in both reports" {
  var stdout = FakeStdout.new()
  code = with Console = edit stdout, Log = FakeLog.new() { main() }
  expect code == 0
  printed = stdout.out.utf8_lossy()
  totals = printed.lines().filter(line => line.starts_with("Total"))
  expect totals.map(line => line.words().last()) == ["100", "100", "100", "100", "100", "100"]
  expect printed.contains("Media + Kids  Books + Toys ")
  expect printed.contains("Everything in Books, shared or not: 42\n")
  expect printed.contains("(no Category, in Media)  ")
  expect printed.contains("Books got 30 from Atlas\nBooks got 4 from Pop-up book\n")
  expect printed.contains("Books gave 34 to Media\n")
}
