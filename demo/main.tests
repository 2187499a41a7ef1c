import system { FakeLog, FakeStdout }

test "the demo shows the force limit, the broken link, repeats, top-ups and spacing" {
  var stdout = FakeStdout.new()
  code = with Console = edit stdout, Log = FakeLog.new() { main() }
  printed = stdout.out.utf8_lossy()
  expect code == 0
  expect printed.contains("limited by force") and printed.contains("limited by silence")
  expect printed.contains("repeat_after 8:") and printed.contains("allowance 200 mJ:")
  expect printed.contains("buzzes at 40 Hz")
    and printed.contains("spacing 10: 100 updates a second")
}
