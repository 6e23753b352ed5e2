// A chain's last resort, and the time that's set aside for it on a link in trouble.

import ladder { Ladder, Mode, Options }
import ./helpers {
  fast, losses, medium, modem, only_slow_works, outline, planned, report_times, run, samples_in,
  slow, taught, teach, three_modes, three_with_overhead,
}

test "the slowest mode is a last resort, even at a rate of 0, but takes no time from others" {
  rates = taught(0, 70, 90)
  expect planned(rates, 1s) == [(fast, 2), (medium, 2), (slow, 2)]
  expect planned(rates, 11ms) == [(fast, 2), (medium, 2)]
}

// The slow mode's only attempt failed long ago.
fn with_old_failure(options: Options) -> Ladder<Text> {
  var rates = Ladder<Text>.new(three_modes, options)
  rates.report("buoy", 9, slow, :lost)
  rates.report("buoy", 9, medium, :delivered)
  for _ in 0..1000 { rates.report("buoy", 9, fast, :delivered) }
  rates
}

test "time is set aside for the last resort only while a link is in trouble" {
  var rates = with_old_failure(Options { sample_percent: 0 })
  for _ in 0..3 { rates.report("buoy", 9, fast, :lost) }
  expect planned(rates, 12ms) == [(fast, 2), (medium, 2)]

  rates.report("buoy", 9, fast, :lost)
  expect planned(rates, 10ms) == [(fast, 2), (medium, 2)]
  expect planned(rates, 11ms) == [(fast, 1), (slow, 1)]
  expect planned(rates, 12ms) == [(fast, 1), (slow, 1)]
  expect planned(rates, 13ms) == [(fast, 2), (slow, 1)]
  expect planned(rates, 14ms) == [(fast, 1), (medium, 1), (slow, 1)]
  expect planned(rates, 100ms) == [(fast, 2), (medium, 2), (slow, 2)]

  rates.report("buoy", 9, fast, :delivered)
  expect planned(rates, 12ms) == [(fast, 2), (medium, 2)]
}

test "an old failure doesn't hide the only mode that works" {
  var rates = with_old_failure(Options {})
  expect losses(run(edit rates, 500, 12ms, only_slow_works)) <= 10

  var unsampled = with_old_failure(Options { sample_percent: 0 })
  expect run(edit unsampled, 500, 12ms, only_slow_works).find_last_where(sent => sent.is_lost) == 0
}

test "trouble sets time aside for the last resort, though the best mode isn't failing" {
  var rates = Ladder<Text>.new(modem, Options { sample_percent: 0 })
  rates.report("buoy", 200, 2, :delivered)
  rates.report("buoy", 200, 1, :delivered)
  report_times(edit rates, 3, 0, :lost, size: 200)
  expect planned(rates, 800ms, size: 200) == [(2, 2), (1, 2)]
  rates.report("buoy", 200, 0, :lost)
  expect planned(rates, 800ms, size: 200) == [(2, 1), (0, 1)]
}

// Teaches each mode its percent, and then loses four attempts in one more mode that never fits.
fn troubled(listed: [Mode], percents: [Int]) -> Ladder<Text> {
  var rates = Ladder<Text>.new(listed + [Mode { bits_per_second: 1 }])
  for mode, percent in percents { teach(edit rates, mode, percent) }
  for _ in 0..4 { rates.report("buoy", 9, listed.size, :lost) }
  rates
}

test "in trouble, time is set aside once for a last resort that's also the most reliable" {
  rates = troubled(three_with_overhead, [100, 90, 70])
  expect planned(rates, 14ms) == [(fast, 2), (slow, 1)]
  expect planned(rates, 20ms) == [(fast, 2), (medium, 2), (slow, 1)]
}

test "in trouble, a last resort that's also the runner-up keeps that step" {
  // These take 1 ms, 4 ms and 20 ms.
  rates = troubled(
    [
      Mode { bits_per_second: 72_000 },
      Mode { bits_per_second: 18_000 },
      Mode { bits_per_second: 36_000, overhead: 18ms },
    ],
    [50, 40, 100],
  )

  expect planned(rates, 1s) == [(0, 2), (1, 2), (2, 2)]
  expect planned(rates, 25ms) == [(0, 1), (1, 1), (2, 1)]
  expect planned(rates, 24ms) == [(0, 2), (1, 2)]
}

test "in trouble, time is set aside for the higher ranked of two equally slow modes" {
  twins = three_with_overhead + [three_with_overhead[slow]]
  expect planned(troubled(twins, [10, 100, 90, 20]), 11ms) == [(fast, 1), (3, 1)]
  expect planned(troubled(twins, [0, 100, 90, 0]), 11ms) == [(fast, 1), (slow, 1)]
}

test "in trouble, the last resort has to fit after both a sample and the best" {
  var rates = troubled(three_with_overhead, [0, 90, 10])
  expect outline(samples_in(edit rates, 20, 14ms)[0].chain) == [(fast, 1), (medium, 1), (slow, 1)]
  expect outline(samples_in(edit rates, 20, 13ms)[0].chain) == [(fast, 1), (medium, 2)]
}
