import system { FakeLog, FakeStdout }

test "the demo draws its mountain, and finds the tunnel" {
  set_time_limit(120s)
  var stdout = FakeStdout.new()
  code = with Console = edit stdout, Log = FakeLog.new() { main() }
  expect code == 0

  // The tunnel's line is at 497 there, and its radius is 190.
  expect stdout.out.utf8_lossy().contains("floor is at 307 and its ceiling at 688")
}
