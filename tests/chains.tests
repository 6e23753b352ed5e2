// The steps of a chain, and how its allowance is split among them. The last step has its own file.

import ladder { Ladder, Mode, Options, Problem, Step }
import ./helpers { fast, medium, planned, send, slow, taught, three_with_overhead }

test "a chain falls back from the best mode to the most reliable mode" {
  var rates = taught(100, 90, 70)
  chain = rates.plan("buoy", 9, 1s)
  expect chain.steps == [
    Step { mode: fast, attempts: 2, attempt_time: 2ms },
    Step { mode: medium, attempts: 2, attempt_time: 3ms },
    Step { mode: slow, attempts: 2, attempt_time: 9ms },
  ]

  expect chain.worst_case == 28ms
}

test "a shorter allowance drops retries before it drops the most reliable mode" {
  rates = taught(100, 90, 70)
  expect planned(rates, 28ms) == [(fast, 2), (medium, 2), (slow, 2)]
  expect planned(rates, 28ms - 1us) == [(fast, 2), (medium, 2), (slow, 1)]
  expect planned(rates, 16ms) == [(fast, 2), (medium, 1), (slow, 1)]
  expect planned(rates, 11ms) == [(fast, 1), (slow, 1)]
  expect planned(rates, 10ms) == [(fast, 2), (medium, 2)]
  expect planned(rates, 5ms) == [(fast, 1), (medium, 1)]
  expect planned(rates, 2ms) == [(fast, 1)]
}

test "a message that no mode can send in time is refused" {
  expect planned(taught(100, 90, 70), each(2ms - 1us, 0s, -1s)) fails :no_mode_fits
  expect "{Problem.no_mode_fits}" == "no mode can send the message within its allowance"
}

test "a new peer starts in the slowest mode that fits" {
  rates = Ladder<Text>.new(three_with_overhead)
  expect planned(rates, 1s) == [(slow, 2), (medium, 2)]
  expect planned(rates, 8ms) == [(medium, 2), (fast, 1)]
}

test "a worse mode doesn't go before the most reliable mode" {
  expect planned(taught(80, 100, 90), 1s) == [(fast, 2), (medium, 2), (slow, 2)]
}

test "huge sizes, allowances and attempt counts are planned exactly" {
  modes = [Mode { bits_per_second: 1 }, Mode { bits_per_second: Int.max_value() }]
  var rates = Ladder<Int>.new(modes, Options { attempts_per_mode: Int.max_value() })
  longest = Duration.from_seconds(Int.max_value())
  expect rates.plan(7, 0, longest).steps == [Step { mode: 0, attempts: 1 << 60, attempt_time: 1us }]
  expect rates.plan(7, 1 << 56, 1s).steps
    == [Step { mode: 1, attempts: 15, attempt_time: 62_501us }]
}
