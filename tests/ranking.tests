// The order of the ranking.

import ladder { Ladder, Mode, Options, Stats }
import ./helpers {
  fast, medium, report_times, slow, taught, teach, three_modes, three_with_overhead,
}

test "modes are ranked by useful throughput, and not by speed or reliability" {
  expect taught(100, 90, 70).ranking("buoy", 9) == [fast, medium, slow]
  expect taught(100, 90, 50).ranking("buoy", 9) == [medium, fast, slow]
  expect taught(100, 30, 10).ranking("buoy", 9) == [slow, medium, fast]
}

test "overhead counts for more in a small message" {
  modes = [
    Mode { bits_per_second: 1_000_000, overhead: 100us },
    Mode { bits_per_second: 8_000_000, overhead: 1ms },
  ]

  var rates = Ladder<Text>.new(modes, Options { size_limits: [] })
  teach(edit rates, 0, 100)
  teach(edit rates, 1, 100)
  expect rates.ranking("buoy", each(0, 128)) == [0, 1]
  expect rates.ranking("buoy", 129) == [1, 0]
}

test "untried modes rank below those that deliver and above a rate of 0, slowest first" {
  var rates = Ladder<Text>.new(three_with_overhead)
  expect rates.ranking("buoy", 9) == [slow, medium, fast]
  teach(edit rates, slow, 0)
  teach(edit rates, fast, 1)
  expect rates.ranking("buoy", 9) == [fast, medium, slow]
  expect Ladder<Text>.new(three_with_overhead.reversed()).ranking("buoy", 9) == [2, 1, 0]
}

test "success rates decide the ranking, however short the attempts are" {
  var rates = Ladder<Text>.new([Mode { bits_per_second: 1000 }, Mode { bits_per_second: 1000 }])
  teach(edit rates, 0, 60, size: 0)
  teach(edit rates, 1, 100, size: 0)
  expect rates.ranking("buoy", 0) == [1, 0]
}

test "a mode drops below the untried ones only when its rate rounds to 0" {
  var rates = Ladder<Text>.new(three_modes, Options { memory: 2 })
  rates.report("buoy", 9, fast, :delivered)
  report_times(edit rates, 19, fast, :lost)
  expect rates.stats("buoy", 9, fast).success_ppm == 1
  expect rates.ranking("buoy", 9) == [fast, slow, medium]

  rates.report("buoy", 9, fast, :lost)
  expect rates.stats("buoy", 9, fast) == Stats { attempts: 21, deliveries: 1, success_ppm: 0 }
  expect rates.ranking("buoy", 9) == [slow, medium, fast]
}

test "with a memory of 1, each mode ranks by its own last attempt" {
  var rates = Ladder<Text>.new(three_modes, Options { memory: 1 })
  rates.report("buoy", 9, medium, :delivered)
  report_times(edit rates, 5, fast, :delivered)
  rates.report("buoy", 9, fast, :lost)
  expect rates.stats("buoy", 9, medium).success_ppm == 1_000_000
  expect rates.stats("buoy", 9, fast) == Stats { attempts: 6, deliveries: 5, success_ppm: 0 }
  expect rates.ranking("buoy", 9) == [medium, slow, fast]
}
