import system { FakeLog, FakeStdout }

test "the bill comes to $177.37, with the discount capped" {
  var stdout = FakeStdout.new()
  code = with Console = edit stdout, Log = FakeLog.new() { main() }
  printed = stdout.out.utf8_lossy()
  expect code == 0
  expect printed.contains("≈ 1.666667 h × $85.00/h\n")
  expect printed.contains("= valve + \"3/4 in. pipe\"\n")
  expect printed.contains("= $202.37 × 15%\n")
  expect printed.contains("The cap applies, because discount before the cap is more than")
  expect printed.ends_with("= $177.37\n\nPlease pay $177.37.\n")
}
