// Sends messages over links on which each mode either always delivers, or never does.

import ladder { Ladder, Mode, Options }

// An attempt takes 9 ms, 3 ms and 2 ms.
const size = 9
const modes: List<Mode> = [8000, 24_000, 36_000].map(speed => Mode { bits_per_second: speed })

const slow = 0
const medium = 1
const fast = 2

data Sent { is_sample: Bool, first_mode: Int, is_lost: Bool }

fn send(edit rates: Ladder<Int>, peer: Int, allowance: Duration, working: [Int]) -> Sent {
  chain = rates.plan(peer, size, allowance)
  sent = Sent { is_sample: chain.is_sample, first_mode: chain.steps[0].mode, is_lost: false }
  for step in chain.steps {
    for _ in 0..step.attempts {
      rates.report(peer, size, step.mode, if working.has(step.mode) { :delivered } else { :lost })
      if working.has(step.mode) { return sent }
    }
  }

  Sent { ..sent, is_lost: true }
}

// Sends this many messages to one peer.
fn run(edit rates: Ladder<Int>, messages: Int, allowance: Duration, working: [Int]) -> List<Sent> {
  var log = List<Sent>()
  for _ in 0..messages { log.push(send(edit rates, 0, allowance, working)) }
  log
}

fn Sent.is_ordinary_in(self, mode: Int) -> Bool { not @is_sample and @first_mode == mode }

fn Sent.is_sample_of(self, mode: Int) -> Bool { @is_sample and @first_mode == mode }

test "risky samples of dead modes lose about 1% of messages, and still find a recovery" {
  var rates = Ladder<Int>.new(modes)
  expect 80 <= run(edit rates, 10_000, 10ms, [slow]).count(sent => sent.is_lost) <= 106
  expect run(edit rates, 250, 10ms, [slow, medium, fast]).any(sent => sent.is_ordinary_in(fast))
}

// The slow mode fits some of these allowances, and the other messages are hopeless.
type AllowanceMs = Int where 2 <= it <= 12
type Rhythm = List<AllowanceMs> where 1 <= it.size <= 6

test "in any traffic, dead modes cost few of the messages that would get through" (rhythm: Rhythm) {
  var rates = Ladder<Int>.new(modes), lost = 0
  rates.report(0, size, slow, :delivered)
  for message in 1..=1000 {
    allowance = rhythm[message % rhythm.size] * 1ms
    if send(edit rates, 0, allowance, [slow]).is_lost and allowance >= 9ms { lost += 1 }

    // Each of the two takes three losses to be seen failing, and then one message in 200.
    expect lost <= 2 * (3 + message / 200)
  }
}

test "a clear link speeds up by risky samples" {
  var rates = Ladder<Int>.new(modes)
  expect run(edit rates, 50, 10ms, [slow, medium, fast]).any(sent => sent.is_ordinary_in(fast))
}

test "a mode that isn't risky takes the turns of one that's waiting" {
  var rates = Ladder<Int>.new(modes)
  log = run(edit rates, 10_000, 11ms, [slow])
  expect log.count(sent => sent.is_sample) >= 850
  expect log.count(sent => sent.is_sample_of(medium)) <= 53
  expect log.all(sent => sent.is_lost == sent.is_sample_of(medium))
}

test "samples that aren't risky don't wait" {
  var rates = Ladder<Int>.new(modes)
  log = run(edit rates, 10_000, 12ms, [slow])
  for mode in [medium, fast] { expect log.count(sent => sent.is_sample_of(mode)) >= 400 }
  expect not log.any(sent => sent.is_lost)
}

test "nothing waits on a link where every mode is failing" {
  var rates = Ladder<Int>.new(modes)
  expect 80 <= run(edit rates, 1000, 10ms, []).count(sent => sent.is_sample) <= 100
}

test "a wait runs from a safe sample too, and refused messages don't shorten it" {
  var rates = Ladder<Int>.new(modes)
  _ = run(edit rates, 100, 12ms, [slow])
  for _ in 0..500 { expect rates.plan(0, size, 1ms) fails :no_mode_fits }
  expect not run(edit rates, 160, 10ms, [slow]).any(sent => sent.is_sample)
  expect run(edit rates, 80, 10ms, [slow]).count(sent => sent.is_sample) == 2
}

// The slow mode's only attempt failed long ago.
fn with_old_failure(options: Options) -> Ladder<Int> {
  var rates = Ladder<Int>.new(modes, options)
  rates.report(0, size, slow, :lost)
  rates.report(0, size, medium, :delivered)
  for _ in 0..1000 { rates.report(0, size, fast, :delivered) }
  rates
}

// Returns each step's mode and attempts.
fn planned(take rates: Ladder<Int>, allowance: Duration) -> List<(Int, Int)> {
  rates.plan(0, size, allowance).steps.map(step => (step.mode, step.attempts))
}

test "time is set aside for the last resort only while a link is in trouble" {
  var rates = with_old_failure(Options { sample_percent: 0 })
  for _ in 0..3 { rates.report(0, size, fast, :lost) }
  expect planned(rates, 12ms) == [(fast, 2), (medium, 2)]

  rates.report(0, size, fast, :lost)
  expect planned(rates, 10ms) == [(fast, 2), (medium, 2)]
  expect planned(rates, 11ms) == [(fast, 1), (slow, 1)]
  expect planned(rates, 12ms) == [(fast, 1), (slow, 1)]
  expect planned(rates, 13ms) == [(fast, 2), (slow, 1)]
  expect planned(rates, 14ms) == [(fast, 1), (medium, 1), (slow, 1)]
  expect planned(rates, 100ms) == [(fast, 2), (medium, 2), (slow, 2)]

  rates.report(0, size, fast, :delivered)
  expect planned(rates, 12ms) == [(fast, 2), (medium, 2)]
}

test "an old failure doesn't hide the only mode that works" {
  var rates = with_old_failure(Options {})
  expect run(edit rates, 500, 12ms, [slow]).count(sent => sent.is_lost) <= 10

  var unsampled = with_old_failure(Options { sample_percent: 0 })
  expect run(edit unsampled, 500, 12ms, [slow]).find_last_where(sent => sent.is_lost) == 0
}

// Returns 300 rounds, each of one message to each of 1000 peers for which only the slow mode works.
fn poll(allowance: Duration) -> List<List<Sent>> {
  var rates = Ladder<Int>.new(modes), rounds = List.filled(300, List<Sent>())
  for edit round in rounds {
    for peer in 0..1000 { round.push(send(edit rates, peer, allowance, [slow])) }
  }

  rounds
}

test "peers that are polled in turn are sampled in different rounds, repeatably" {
  set_time_limit(120s)
  rounds = poll(30ms)
  expect rounds.all(round => round.count(sent => sent.is_sample) <= 200)
  for peer in 0..1000 {
    expect 20 <= rounds.count(round => round[peer].is_sample) <= 30
  }

  expect poll(30ms) == rounds
}

test "risky samples don't cost a whole round of polls" {
  set_time_limit(120s)
  expect poll(10ms).all(round => round.count(sent => sent.is_lost) <= 200)
}
