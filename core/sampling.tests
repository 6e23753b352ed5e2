import ./history { History, Stats }
import ./modes { Mode }
import ./ranking { rung_for }

test "rounding doesn't turn a tie into a reason to sample" {
  // A byte takes a third of a second in the first mode, and twice as long in the second.
  modes = [Mode { bits_per_second: 24 }, Mode { bits_per_second: 12 }]
  fast = rung_for(modes, History.new(2), 1, 0)
  slow = rung_for(modes, History.new(2), 1, 1)
  expect not could_replace(slow, Rung { ..fast, stats: Stats { success_ppm: 500_000 } })
  expect could_replace(slow, Rung { ..fast, stats: Stats { success_ppm: 499_999 } })
}
