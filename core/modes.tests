fn attempt_time(bits_per_second: BitsPerSecond, overhead: Overhead, size: Size) -> Duration? {
  Mode { bits_per_second, overhead }.attempt_time(size)
}

test attempt_time {
  8000, 0s, 1000          => 1s
  8000, 30ms, 1000        => 1030ms
  8000, 30ms, 0           => 30ms
  3, 0s, 1                => 2_666_667us
  400_000_000_000, 0s, 64 => 1us
  8000, 0s, 0             => 1us
  Int.max_value(), 0s, 1  => 1us
  1, 0s, 1 << 56          => none
}

test "modes that take less than a microsecond can still be told apart" {
  expect attempt_picoseconds(Mode { bits_per_second: 100_000_000_000 }, 64) == 5120
  expect attempt_picoseconds(Mode { bits_per_second: 400_000_000_000 }, 64) == 1280
}
