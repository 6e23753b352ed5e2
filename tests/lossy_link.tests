// Runs a ladder over a simulated radio link, and compares it with a sender that knows the link.

import ladder { Ladder, Mode }
import random

const size = 1500
const megabits = [6, 9, 12, 18, 24, 36, 48, 54]

const modes: List<Mode> =
  megabits.map(n => Mode { bits_per_second: n * 1_000_000, overhead: 150us })

// The chance that an attempt is delivered, in each mode.
type Odds = [F64; 8]

const clear: Odds = [1.0, 1.0, 1.0, 1.0, 0.99, 0.99, 0.98, 0.97]
const fair: Odds = [0.99, 0.99, 0.98, 0.95, 0.9, 0.5, 0.2, 0.05]
const poor: Odds = [0.9, 0.5, 0.2, 0.05, 0.0, 0.0, 0.0, 0.0]
const uneven: Odds = [0.0, 0.0, 0.3, 0.0, 0.0, 0.95, 0.0, 0.0]
const outage: Odds = [0.0; 8]

type Sender { rates: Ladder<Int>, rng: random.Rng }
data Totals { delivered: Int = 0, time: Duration = 0s }

fn Sender.new(seed: Int) -> Sender {
  Sender { rates: Ladder<Int>.new(modes), rng: random.new(seed) }
}

fn Sender.send(edit self, odds: Odds, allowance: Duration, edit totals: Totals) {
  for step in @rates.plan(0, size, allowance).steps {
    for _ in 0..step.attempts {
      totals.time += step.attempt_time
      is_delivered = @rng.chance(odds[step.mode])
      @rates.report(0, size, step.mode, if is_delivered { :delivered } else { :lost })
      if is_delivered {
        totals.delivered += 1
        return
      }
    }
  }
}

fn Sender.run(edit self, messages: Int, odds: Odds, allowance: Duration = 20ms) -> Totals {
  var totals = Totals {}
  for _ in 0..messages { @send(odds, allowance, edit totals) }
  totals
}

// Returns the throughput as a share of what the best single mode would give.
fn Totals.efficiency(self, odds: Odds) -> F64 {
  var ideal = 0.0
  for mode, chance in odds {
    ideal = max(ideal, chance / (150e-6 + 8.0 * F64(size) / (1e6 * F64(megabits[mode]))))
  }

  F64(@delivered) / @time.float_seconds() / ideal
}

test "it settles near the best throughput, whatever the link was like before" {
  before = each(outage, clear, fair, poor, uneven)
  after = each(clear, fair, poor, uneven)
  var sender = Sender.new(1)
  _ = sender.run(300, before)
  _ = sender.run(200, after)
  totals = sender.run(1000, after)
  expect totals.efficiency(after) > 0.85
  expect totals.delivered >= 980
}

test "the fallback carries messages through a sudden fade" {
  var sender = Sender.new(each(0..5))
  _ = sender.run(300, clear)
  expect sender.run(100, poor).delivered >= 95
}

test "it climbs even if the allowance only holds one attempt in the slowest mode" {
  var sender = Sender.new(1)
  _ = sender.run(200, clear, 2150us)
  expect sender.run(1000, clear, 2150us).efficiency(clear) > 0.95
}
