// Measures the losses that README.md's "What a tight allowance can lose" gives, and its remedies.

import ladder { Ladder, Mode, Options }
import random

// An attempt to send 200 bytes takes about 707 ms, 207 ms and 82 ms.
const modem: List<Mode> =
  [2400, 9600, 38_400].map(speed => Mode { bits_per_second: speed, overhead: 40ms })

type Sender { rates: Ladder<Int>, noise: random.Rng = random.new(1) }

// Returns whether the message was delivered. The odds are an attempt's, in each mode.
fn Sender.send(edit self, size: Size, allowance: Duration, odds: [F64]) -> Bool {
  for step in @rates.plan(0, size, allowance).steps {
    for _ in 0..step.attempts {
      is_delivered = @noise.chance(odds[step.mode])
      @rates.report(0, size, step.mode, if is_delivered { :delivered } else { :lost })
      if is_delivered { return true }
    }
  }

  false
}

// Sends this many messages, and returns how many were lost.
fn Sender.losses(edit self, messages: Int, size: Size, allowance: Duration, odds: [F64]) -> Int {
  var lost = 0
  for _ in 0..messages {
    if not @send(size, allowance, odds) { lost += 1 }
  }

  lost
}

test "a sudden fade loses a run that grows with the memory, unless the slow mode fits behind" {
  (memory, allowance, expected) =
    each((10, 750ms, 7), (50, 750ms, 36), (10_000, 750ms, 7000), (10_000, 800ms, 0))
  var sender = Sender { rates: Ladder<Int>.new(modem, Options { memory }) }, run = 0
  expect sender.losses(50_000, 200, allowance, [1.0, 1.0, 1.0]) == 0
  while not sender.send(200, allowance, [1.0, 0.0, 0.0]) { run += 1 }
  expect run == expected
}

test "a fast, unreliable mode keeps out one that always works, unless that fits behind it" {
  (allowance, least, most) = each((750ms, 4500, 5000), (800ms, 400, 450), (1s, 0, 0))
  var sender = Sender { rates: Ladder<Int>.new(modem) }
  expect least <= sender.losses(10_000, 200, allowance, [1.0, 0.0, 0.3]) <= most
}

test "small messages keep a mode on top that fails for large ones, unless a limit parts them" {
  (is_parted, expected) = each((false, 9994), (true, 100))
  var options = Options {}
  if is_parted { options.size_limits.push(128) }
  var sender = Sender { rates: Ladder<Int>.new(modem, options) }, lost = 0
  for _ in 0..10_000 {
    if not sender.send(250, 900ms, [1.0, 0.0, 0.0]) { lost += 1 }
    expect sender.send(70, 900ms, [1.0, 1.0, 1.0])
  }

  expect lost == expected
}

test "many dead modes cost a link its whole share, unless their samples aren't risky" {
  (allowance, sample_percent, expected) = each((9ms, 10, 909), (9ms, 1, 99), (20ms, 10, 0))

  // Only mode 0 works, and it takes 9 ms.
  modes = List.filled_by(20, mode => Mode { bits_per_second: 8000 * (mode + 1) })
  odds = List.filled_by(20, mode => if mode == 0 { 1.0 } else { 0.0 })
  var sender = Sender { rates: Ladder<Int>.new(modes, Options { sample_percent }) }
  _ = sender.losses(5000, 9, allowance, odds)
  expect sender.losses(10_000, 9, allowance, odds) == expected
}
