// Counts and success rates, including long runs of reports in which rounding could add up.

import ladder { Ladder, Memory, Mode, Options, Stats }
import random
import ./helpers { fast, medium, slow, three_with_overhead }

test "a report counts only for its own peer, size class and mode" {
  var rates = Ladder<Text>.new(three_with_overhead)
  rates.report("buoy", 1000, fast, :delivered)
  counted = Stats { attempts: 1, deliveries: 1, success_ppm: 1_000_000 }
  expect rates.stats("buoy", each(257, 1000, 1024), fast) == counted
  expect rates.stats("buoy", each(256, 1025), fast) == Stats {}
  expect rates.stats("buoy", 1000, each(slow, medium)) == Stats {}
  expect rates.stats("mast", 1000, fast) == Stats {}
}

test "the memory option sets how fast a rate moves" {
  var rates = Ladder<Text>.new(three_with_overhead, Options { memory: 4 })
  for _ in 0..100 { rates.report("buoy", 9, fast, :delivered) }
  rates.report("buoy", 9, fast, :lost)
  expect rates.stats("buoy", 9, fast).success_ppm / 10 is 74_999 | 75_000
}

// The long runs are in two modes, one 1000 times as fast as the other.
const size = 1000
const crawl = 0
const sprint = 1
const modes: List<Mode> = [Mode { bits_per_second: 1000 }, Mode { bits_per_second: 1_000_000 }]

test "a mode that seldom delivers ranks first if it's fast enough" {
  var rates = Ladder<Int>.new(modes, Options { memory: 10_000 })
  rates.report(0, size, crawl, :delivered)
  for n in 0..100_000 {
    rates.report(0, size, sprint, if n % 200 == 0 { :delivered } else { :lost })
  }

  // One delivery in 200, at 1000 times the speed, is five times the throughput.
  expect rates.ranking(0, size) == [sprint, crawl]
  expect rates.stats(0, size, sprint).success_ppm == 4950
}

test "a mode that seldom fails isn't shown as perfect" {
  var rates = Ladder<Int>.new(modes, Options { memory: 10_000 })
  for n in 0..100_000 {
    rates.report(0, size, sprint, if n % 200 == 0 { :lost } else { :delivered })
  }

  expect rates.stats(0, size, sprint).success_ppm == 995_050
}

test "a result in a mode that's seldom tried fades no faster than the memory says" {
  var rates = Ladder<Int>.new(modes, Options { memory: 10_000 })
  rates.report(0, size, sprint, :delivered)
  for _ in 0..60_000 { rates.report(0, size, crawl, :delivered) }
  rates.report(0, size, sprint, :lost)

  // The delivery now weighs 0.9999 to the power of 60,001, or 0.002478, and the loss weighs 1.
  expect rates.stats(0, size, sprint).success_ppm == 2472
}

// One mode's results, each weighted by its age.
data Sums { attempted: F64 = 0.0, delivered: F64 = 0.0 }

// Reports spells of up to five times the memory, each in one mode and with its own odds.
fn compare_with_weighted_mean(memory: Memory, seed: Int) {
  var rates = Ladder<Int>.new(modes, Options { memory }), rng = random.new(seed)
  var model = List.filled(modes.size, Sums {})
  kept = 1.0 - 1.0 / F64(memory)
  for mode in [sprint, crawl, sprint, sprint, crawl] {
    odds = [0.0, 0.003, 0.1, 0.5, 0.9, 0.997, 1.0][rng.below(7)]
    for _ in 0..=rng.below(if rng.chance(0.3) { 3 } else { 5 * memory }) {
      is_delivered = rng.chance(odds)
      rates.report(0, size, mode, if is_delivered { :delivered } else { :lost })
      for edit sums in model {
        sums.attempted *= kept
        sums.delivered *= kept
      }

      model[mode].attempted += 1.0
      if is_delivered { model[mode].delivered += 1.0 }
      exact_ppm = 1e6 * model[mode].delivered / model[mode].attempted
      expect (F64(rates.stats(0, size, mode).success_ppm) - exact_ppm).abs() < 1.0
    }
  }
}

test "a rate stays within a part per million of its results' weighted mean" (
  memory: Memory,
  seed: Int,
) {
  compare_with_weighted_mean(memory, seed)
}

test "rates are that close at the shortest, the default and the longest memory" {
  compare_with_weighted_mean(each(1, 50, 10_000), each(0..8))
}
