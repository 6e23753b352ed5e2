// Making a ladder, refusing a call and forgetting a peer. Some of these look at its private fields.
// The other rules each have a file in tests/, which sees only what a user would.

import ./tests/helpers { fast, medium, samples_in, slow, taught, three_with_overhead }

test "a ladder needs a mode" {
  expect Ladder<Text>.new([]) fails :no_modes
  expect "{Problem.no_modes}" == "a ladder needs at least one mode"
}

test "a mode that isn't listed is refused" {
  var rates = Ladder<Text>.new(three_with_overhead)
  mode = each(-1, 3)
  expect rates.report("buoy", 9, mode, :lost) fails :unknown_mode(_)
  expect rates.stats("buoy", 9, mode) fails :unknown_mode(_)
  expect rates.peers.is_empty()
  expect "{Problem.unknown_mode(mode)}" == "the ladder has no mode {mode}"
}

test "the default options are those in the README" {
  expect Ladder<Text>.new(three_with_overhead).options == Options {
    sample_percent: 10,
    attempts_per_mode: 2,
    memory: 50,
    size_limits: [16, 64, 256, 1024, 4096, 16_384, 65_536],
    borrowing: false,
  }
}

test "speeds, overheads and options are accepted over their whole ranges, and no further" {
  expect [-1, 0, 100, 101].filter(n => Percent.of(n) is not none) == [0, 100]
  expect [0, 1, 10_000, 10_001].filter(n => Memory.of(n) is not none) == [1, 10_000]
  most = Int.max_value()
  expect [0, 1, most].filter(n => Attempts.of(n) is not none) == [1, most]
  expect [0, 1, most].filter(n => BitsPerSecond.of(n) is not none) == [1, most]
  expect [-1us, 0s, 24h].filter(time => Overhead.of(time) is not none) == [0s, 24h]
}

test "refused messages earn no samples, and planning counts no attempts" {
  var rates = Ladder<Text>.new(three_with_overhead)
  for _ in 0..50 { expect rates.plan("buoy", 9, 1ms) fails :no_mode_fits }
  expect rates.peers.is_empty()
  expect samples_in(edit rates, 9).is_empty()
  expect not samples_in(edit rates, 50).is_empty()
  expect rates.stats("buoy", 9, each(slow, medium, fast)) == Stats {}
}

test "a forgotten peer starts over, and the others don't" {
  var rates = taught(100, 90, 70)
  rates.report("buoy", 1000, fast, :delivered)
  rates.report("mast", 9, medium, :delivered)
  rates.forget("buoy")
  rates.forget("nobody")
  expect rates.peers.keys() == ["mast"]
  expect rates.ranking("buoy", each(9, 1000)) == [slow, medium, fast]
  expect rates.ranking("mast", 9) == [medium, slow, fast]
}
