import system { FakeLog, FakeStdout }

test "the search team's rules merge, and the billing team's clash twice" {
  var stdout = FakeStdout.new()
  with Console = edit stdout, Log = FakeLog.new() { main() }
  printed = stdout.out.utf8_lossy()
  expect printed.contains("(at least 192, at most 1920, a multiple of 192)")
  expect printed.contains("debug_port: forbidden")
  expect printed.lines().filter(line => line.ends_with("is impossible:"))
    == ["memory_mb is impossible:", "replicas is impossible:"]
}
