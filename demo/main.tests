import system { FakeLog, FakeStdout }

test "the modem follows the weather down the ladder and back up" {
  var stdout = FakeStdout.new()
  code = with Console = edit stdout, Log = FakeLog.new() { main() }
  expect code == 0
  expect stdout.out.utf8_lossy().lines() == [
    "calm: 300 of 300 delivered, now at 38400 bit/s",
    "rain: 300 of 300 delivered, now at 19200 bit/s",
    "storm: 300 of 300 delivered, now at 9600 bit/s",
    "calm: 300 of 300 delivered, now at 38400 bit/s",
  ]
}
