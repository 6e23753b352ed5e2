import ./history { History, Stats }
import ./modes { Mode }
import ./ranking { rung_for }

test "rounding doesn't turn a tie into a reason to sample" {
  // A byte takes a third of a second in the first mode, and twice as long in the second.
  modes = [Mode { bits_per_second: 24 }, Mode { bits_per_second: 12 }]
  fast = rung_for(modes, History.new(2), 1, 0)
  slow = rung_for(modes, History.new(2), 1, 1)
  expect not could_replace(slow, Rung { ..fast, stats: Stats { success_ppm: 500_000 } })
  expect could_replace(slow, Rung { ..fast, stats: Stats { success_ppm: 499_999 } })
}

test "the coin puts off about half of the samples, however old the link is" {
  start = each(0, 1 << 16, 1 << 24, 1 << 31, 1 << 32, 1 << 53, Int.max_value() - 1000)
  tosses = List.filled_by(1000, n => loses_toss(0, start + n))
  expect 450 <= tosses.count(toss => toss) <= 550
  expect tosses.chunks(20).all(run => run.has(false))
}

test "a failing mode that was sampled at message 12 may have a risky sample at message 212" {
  // Nine bytes take 9 ms and 3 ms.
  modes = [Mode { bits_per_second: 8000 }, Mode { bits_per_second: 24_000 }]
  best = rung_for(modes, History.new(2), 9, 0)
  failing = Rung { ..rung_for(modes, History.new(2), 9, 1), is_failing: true }
  var sampler = Sampler.new(10, 0)
  expect not sampler.must_wait(failing, best, 10ms, false)

  sampler.messages = 210
  sampler.last_sampled[1] = 12
  expect sampler.must_wait(failing, best, 12ms - 1us, false)
  expect not sampler.must_wait(failing, best, 12ms, false)

  sampler.messages = 211
  expect not sampler.must_wait(failing, best, 10ms, false)
}
