import system { FakeLog, FakeStdout }

test "the demo places every word but the two that can't fit" {
  var stdout = FakeStdout.new()
  code = with Console = edit stdout, Log = FakeLog.new() { main() }
  printed = stdout.out.utf8_lossy()
  expect code == 0
  expect printed.lines().filter(line => line.starts_with("Left out")) == [
    "Left out \"I\": it has fewer than two symbols.",
    "Left out \"misunderstanding\": it's longer than the limits allow.",
  ]
  expect printed.contains("O S U L L I V A N") and not printed.contains("No place")
}
