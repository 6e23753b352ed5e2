// Runs a ladder over a simulated radio link, and compares it with a sender that knows the link.

import ladder { Ladder }
import random
import ./helpers { Sent, losses, radio, run, total_time }

const size = 1500

// The chance that an attempt is delivered, in each mode.
type Odds = [F64; 8]

const clear: Odds = [1.0, 1.0, 1.0, 1.0, 0.99, 0.99, 0.98, 0.97]
const fair: Odds = [0.99, 0.99, 0.98, 0.95, 0.9, 0.5, 0.2, 0.05]
const poor: Odds = [0.9, 0.5, 0.2, 0.05, 0.0, 0.0, 0.0, 0.0]
const uneven: Odds = [0.0, 0.0, 0.3, 0.0, 0.0, 0.95, 0.0, 0.0]
const outage: Odds = [0.0; 8]

// The same ladder and the same noise go on from one spell of odds to the next.
type Sender { rates: Ladder<Text>, noise: random.Rng }

fn Sender.new(seed: Int) -> Sender {
  Sender { rates: Ladder<Text>.new(radio), noise: random.new(seed) }
}

fn Sender.spell(edit self, messages: Int, odds: Odds, allowance: Duration = 20ms) -> List<Sent> {
  run(edit @rates, messages, allowance, mode => @noise.chance(odds[mode]), size)
}

// Returns the throughput as a share of what the best single mode would give.
fn efficiency(log: [Sent], odds: Odds) -> F64 {
  var ideal = 0.0
  for at, mode in radio {
    seconds = mode.overhead.float_seconds() + 8.0 * F64(size) / F64(mode.bits_per_second)
    ideal = max(ideal, odds[at] / seconds)
  }

  F64(log.size - losses(log)) / total_time(log).float_seconds() / ideal
}

test "it settles near the best throughput, whatever the link was like before" {
  before = each(outage, clear, fair, poor, uneven)
  after = each(clear, fair, poor, uneven)
  var sender = Sender.new(1)
  _ = sender.spell(300, before)
  _ = sender.spell(200, after)
  log = sender.spell(1000, after)
  expect efficiency(log, after) > 0.85
  expect losses(log) <= 20
}

test "the fallback carries messages through a sudden fade" {
  var sender = Sender.new(each(0..5))
  _ = sender.spell(300, clear)
  expect losses(sender.spell(100, poor)) <= 5
}

test "it climbs even if the allowance only holds one attempt in the slowest mode" {
  var sender = Sender.new(1)
  _ = sender.spell(200, clear, 2150us)
  expect efficiency(sender.spell(1000, clear, 2150us), clear) > 0.95
}
