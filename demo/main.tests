import system { FakeLog, FakeStdout }

test "the demo's three levels have the same total in both reports, and in dollars" {
  var stdout = FakeStdout.new()
  code = with Console = edit stdout, Log = FakeLog.new() { main() }
  expect code == 0
  printed = stdout.out.utf8_lossy()
  totals = printed.lines().filter(line => line.starts_with("Total"))
  expect totals.map(line => line.words().last() else "").join(" ")
    == "10035 10035 10035 10035 10035 10035 100 100 100"
  expect printed.contains("Media + Kids  Books + Toys ")
  expect printed.contains("Everything in Books, shared or not: 4250\n")
  expect printed.contains("(no Category, in Media)  ")
  expect printed.contains("Books got 3020 from Atlas\nBooks got 410 from Pop-up book\n")
  expect printed.contains("Books gave 3430 to Media\n")
  expect printed.words().list().join(" ").contains("Split dollars Media 59 Kids 41 Total 100")
}
