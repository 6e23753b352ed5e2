// Checks success rates over long runs of reports, in which rounding could add up.

import ladder { Ladder, Mode, Options }

const size = 1000
const slow = 0
const fast = 1
const modes: List<Mode> = [Mode { bits_per_second: 1000 }, Mode { bits_per_second: 1_000_000 }]

test "a mode that seldom delivers ranks first if it's fast enough" {
  var rates = Ladder<Int>.new(modes, Options { memory: 10_000 })
  rates.report(0, size, slow, :delivered)
  for n in 0..100_000 {
    rates.report(0, size, fast, if n % 200 == 0 { :delivered } else { :lost })
  }

  // One delivery in 200, at 1000 times the speed, is five times the throughput.
  expect rates.ranking(0, size) == [fast, slow]
  expect rates.stats(0, size, fast).success_ppm == 4950
}

test "a mode that seldom fails isn't shown as perfect" {
  var rates = Ladder<Int>.new(modes, Options { memory: 10_000 })
  for n in 0..100_000 {
    rates.report(0, size, fast, if n % 200 == 0 { :lost } else { :delivered })
  }

  expect rates.stats(0, size, fast).success_ppm == 995_050
}

test "a result in a mode that's seldom tried fades no faster than the memory says" {
  var rates = Ladder<Int>.new(modes, Options { memory: 10_000 })
  rates.report(0, size, fast, :delivered)
  for _ in 0..60_000 { rates.report(0, size, slow, :delivered) }
  rates.report(0, size, fast, :lost)

  // The delivery now weighs 0.9999 to the power of 60,001, or 0.002478, and the loss weighs 1.
  expect rates.stats(0, size, fast).success_ppm == 2472
}
