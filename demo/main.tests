import system { FakeLog, FakeStdout }

test "the monitor reports each window, pages through one, forgets a minute and corrects a time" {
  var stdout = FakeStdout.new()
  code = with Console = edit stdout, Log = FakeLog.new() { main() }
  expect code == 0
  expect stdout.out.utf8_lossy().lines() == [
    "0s to 60s: the worst was /export, at 950 ms",
    "  over 200 ms: /export at 11s, 950 ms",
    "  over 200 ms: /search at 11s, 240 ms",
    "30s to 120s: the worst was /checkout, at 410 ms",
    "  over 200 ms: /checkout at 64s, 410 ms",
    "0s to 90s, worst first:",
    "  /export at 11s, 950 ms",
    "  /checkout at 64s, 410 ms",
    "  /search at 11s, 240 ms",
    "The next page:",
    "  /cart at 38s, 200 ms",
    "  /home at 2s, 35 ms",
    "After forgetting the first minute, 2 requests are left.",
    "0s to 60s: no requests",
    "The request at 64s really came at 54s.",
    "0s to 60s: the worst was /checkout, at 410 ms",
    "  over 200 ms: /checkout at 54s, 410 ms",
  ]
}
