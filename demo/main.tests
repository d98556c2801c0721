import system { FakeLog, FakeStdout }

test "the demo counts the primes" {
  set_time_limit(120s)
  var stdout = FakeStdout.new()
  code = with Console = edit stdout, Log = FakeLog.new() { main() }
  expect code == 0

  lines = stdout.out.utf8_lossy().lines().map(line => "{line}")
  expect lines[0] == "The trial found 168 primes below 1,000. It mostly ran:"
  expect lines.has("Fusing saves 24588 of its 30907 dispatches:")
  expect lines.last() == "The fused program found 78498 primes below 1,000,000."
}
