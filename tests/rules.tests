// Checks the rules on generated modes and calls, using only the public interface. The arithmetic is
// written from the spec, and shares nothing with the package's.

import ladder { Chain, Ladder, Mode, Options, Outcome }

type Small = Int where 1 <= it <= 12
type Listed { kilobits_per_second: Small, overhead_ms: u8 }
type Modes = List<Listed> where 1 <= it.size <= 7
type Peer = ann | bo
type Message { peer: Peer, size: u8 }

// A message is sent several times over, so that its link earns samples. Each bit of `delivers`
// says whether one of the modes gets through.
type Call = send(Message, Small, u16, u8) | forget(Peer)
type Calls = List<Call> where it.size <= 12

// All that has happened on one link.
data Log { attempts: List<(Int, Outcome)> = [], messages: Int = 0, samples: Int = 0 }

fn micros(mode: Mode, size: Int) -> Int {
  max(mode.overhead.micros() + (8 * size * 1_000_000).ceil_div(mode.bits_per_second), 1)
}

// Returns messages a second, if every attempt is delivered.
fn perfect_throughput(mode: Mode, size: Int) -> F64 {
  1.0 / max(mode.overhead.float_seconds() + F64(8 * size) / F64(mode.bits_per_second), 1e-12)
}

fn throughput(rates: Ladder<Peer>, message: Message, mode: Int) -> F64 {
  rate = rates.stats(message.peer, message.size, mode).success_rate() else 0.0
  rate * perfect_throughput(rates.modes[mode], message.size)
}

fn check_shape(rates: Ladder<Peer>, size: Int, allowance: Duration, chain: Chain) {
  expect 1 <= chain.steps.size <= 4
  expect Set.of(chain.steps.map(step => step.mode)).size == chain.steps.size
  expect chain.steps.all(step => step.attempts <= rates.options.attempts_per_mode)
  expect chain.steps.all(step => step.attempt_time.micros() == micros(rates.modes[step.mode], size))
  total = chain.steps.sum(step => step.attempts * micros(rates.modes[step.mode], size))
  expect total == chain.worst_case.micros() and total <= allowance.micros()
}

fn check_first_mode(rates: Ladder<Peer>, message: Message, allowance: Duration, chain: Chain) {
  first = chain.steps[0].mode
  for other, mode in rates.modes {
    if chain.is_sample {
      expect perfect_throughput(rates.modes[first], message.size)
        > throughput(rates, message, other)
    } else if micros(mode, message.size) <= allowance.micros() {
      // Times are rounded to a picosecond, and the shortest but for an empty one is over 600us.
      expect throughput(rates, message, first) >= throughput(rates, message, other) * (1.0 - 1e-8)
    }
  }
}

fn send_and_check(
  edit rates: Ladder<Peer>,
  edit log: Log,
  message: Message,
  allowance: Duration,
  delivers: u8,
) {
  if rates.modes.all(mode => micros(mode, message.size) > allowance.micros()) {
    expect rates.plan(message.peer, message.size, allowance) fails :no_mode_fits
    return
  }

  chain = rates.plan(message.peer, message.size, allowance)
  check_shape(rates, message.size, allowance, chain)
  check_first_mode(rates, message, allowance, chain)
  log.messages += 1
  if chain.is_sample { log.samples += 1 }
  expect 100 * log.samples <= rates.options.sample_percent * log.messages

  for step in chain.steps {
    outcome: Outcome = if (delivers >> step.mode) & 1 == 1 { :delivered } else { :lost }
    for _ in 0..step.attempts {
      rates.report(message.peer, message.size, step.mode, outcome)
      log.attempts.push((step.mode, outcome))
      if outcome == :delivered { return }
    }
  }
}

test "the rules hold for any modes and calls" (listed: Modes, calls: Calls, setting: Small) {
  modes = listed.map(each_mode => Mode {
    bits_per_second: each_mode.kilobits_per_second * 1000,
    overhead: Int(each_mode.overhead_ms) * 1ms,
  })

  options = Options {
    sample_percent: setting * 8,
    attempts_per_mode: 1 + setting % 3,
    memory: setting,
    size_limits: [100],
  }

  var rates = Ladder<Peer>.new(modes, options), logs = Map<(Peer, Bool), Log>()
  for call in calls {
    match call {
      :send(message, times, allowance_ms, delivers) => {
        edit log = logs.get_or_insert((message.peer, message.size > 100), Log {})
        for _ in 0..times {
          send_and_check(edit rates, edit log, message, Int(allowance_ms) * 1ms, delivers)
        }
      }
      :forget(peer) => {
        rates.forget(peer)
        logs.retain((link, _) => link.0 != peer)
      }
    }
  }

  for peer in Peer.all {
    for size in [100, 101] {
      log = logs.get((peer, size > 100)) else Log {}
      for mode in 0..modes.size {
        stats = rates.stats(peer, size, mode)
        expect stats.attempts == log.attempts.count(attempt => attempt.0 == mode)
        expect stats.deliveries == log.attempts.count(attempt => attempt == (mode, :delivered))
      }
    }
  }
}
