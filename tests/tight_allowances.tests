// Measures the losses that README.md's "What a tight allowance can lose" gives, and its remedies.

import ladder { Ladder, Mode, Options }
import random
import ./helpers { all_work, losses, modem, only_slow_works, run, send }

test "a sudden fade loses a run that grows with the memory, unless the slow mode fits behind" {
  (memory, allowance, expected) =
    each((10, 750ms, 7), (50, 750ms, 36), (10_000, 750ms, 7000), (10_000, 800ms, 0))
  var rates = Ladder<Text>.new(modem, Options { memory }), lost = 0
  expect losses(run(edit rates, 50_000, allowance, all_work, size: 200)) == 0
  while send(edit rates, allowance, only_slow_works, size: 200).is_lost { lost += 1 }
  expect lost == expected
}

test "a fast, unreliable mode keeps out one that always works, unless that fits behind it" {
  (allowance, least, most) = each((750ms, 4500, 5000), (800ms, 400, 450), (1s, 0, 0))
  var rates = Ladder<Text>.new(modem), noise = random.new(1)
  odds = [1.0, 0.0, 0.3]
  log = run(edit rates, 10_000, allowance, mode => noise.chance(odds[mode]), size: 200)
  expect least <= losses(log) <= most
}

test "small messages keep a mode on top that fails for large ones, unless a limit parts them" {
  (is_parted, expected) = each((false, 9994), (true, 100))
  var options = Options {}
  if is_parted { options.size_limits.push(128) }
  var rates = Ladder<Text>.new(modem, options), lost = 0
  for _ in 0..10_000 {
    if send(edit rates, 900ms, only_slow_works, size: 250).is_lost { lost += 1 }
    expect not send(edit rates, 900ms, all_work, size: 70).is_lost
  }

  expect lost == expected
}

test "many dead modes cost a link its whole share, unless their samples aren't risky" {
  (allowance, sample_percent, expected) = each((9ms, 10, 909), (9ms, 1, 99), (20ms, 10, 0))

  // Only mode 0 works, and it takes 9 ms.
  modes = List.filled_by(20, mode => Mode { bits_per_second: 8000 * (mode + 1) })
  var rates = Ladder<Text>.new(modes, Options { sample_percent })
  _ = run(edit rates, 5000, allowance, only_slow_works)
  expect losses(run(edit rates, 10_000, allowance, only_slow_works)) == expected
}
