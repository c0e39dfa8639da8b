import system { FakeLog, FakeStdout }

test "the demo shows a rounded entry, an exact one, a limit and a refusal" {
  var stdout = FakeStdout.new()
  code = with Console = edit stdout, Log = FakeLog.new() { main() }
  expect code == 0

  output = stdout.out.utf8_lossy()
  expect output.contains("1.23456(78)\n  lies in [1.23378, 1.23534]\n  rounds to 1.2346(9)\n")
  expect output.contains("12.3 ± 0.4\n  lies in [11.9, 12.7]\n  is exactly 12.3(4)\n")
  expect output.contains("<0.0512\n  lies in (-∞, 0.0512)\n  rounds to <0.06\n")
  expect output.contains("12.3 ± 0.4e3\n  refused at byte 11: ")
}
