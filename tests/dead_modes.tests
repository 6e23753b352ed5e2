// Sends messages over links on which each mode either always delivers, or never does.

import ladder { Ladder, Options }
import ./helpers {
  planned, Sent, all_work, fast, losses, medium, none_works, only_slow_works, run, send, slow,
  three_modes,
}

fn is_ordinary_in(sent: Sent, mode: Int) -> Bool { not sent.is_sample and sent.first_mode == mode }

fn is_sample_of(sent: Sent, mode: Int) -> Bool { sent.is_sample and sent.first_mode == mode }

test "risky samples of dead modes lose about 1% of messages, and still find a recovery" {
  var rates = Ladder<Text>.new(three_modes)
  expect 80 <= losses(run(edit rates, 10_000, 10ms, only_slow_works)) <= 106
  expect run(edit rates, 250, 10ms, all_work).any(sent => is_ordinary_in(sent, fast))
}

// The slow mode fits some of these allowances, and the other messages are hopeless.
type AllowanceMs = Int where 2 <= it <= 12
type Rhythm = List<AllowanceMs> where 1 <= it.size <= 6

test "in any traffic, dead modes cost few of the messages that would get through" (rhythm: Rhythm) {
  var rates = Ladder<Text>.new(three_modes), lost = 0
  rates.report("buoy", 9, slow, :delivered)
  for message in 1..=1000 {
    allowance = rhythm[message % rhythm.size] * 1ms
    if send(edit rates, allowance, only_slow_works).is_lost and allowance >= 9ms { lost += 1 }

    // Each of the two takes three losses to be seen failing, and then one message in 200.
    expect lost <= 2 * (3 + message / 200)
  }
}

test "a clear link speeds up by risky samples" {
  var rates = Ladder<Text>.new(three_modes)
  expect run(edit rates, 50, 10ms, all_work).any(sent => is_ordinary_in(sent, fast))
}

test "a mode that isn't risky takes the turns of one that's waiting" {
  var rates = Ladder<Text>.new(three_modes)
  log = run(edit rates, 10_000, 11ms, only_slow_works)
  expect log.count(sent => sent.is_sample) >= 850
  expect log.count(sent => is_sample_of(sent, medium)) <= 53
  expect log.all(sent => sent.is_lost == is_sample_of(sent, medium))
}

test "samples that aren't risky don't wait" {
  var rates = Ladder<Text>.new(three_modes)
  log = run(edit rates, 10_000, 12ms, only_slow_works)
  for mode in [medium, fast] { expect log.count(sent => is_sample_of(sent, mode)) >= 400 }
  expect not log.any(sent => sent.is_lost)
}

test "nothing waits on a link where every mode is failing" {
  var rates = Ladder<Text>.new(three_modes)
  expect 80 <= run(edit rates, 1000, 10ms, none_works).count(sent => sent.is_sample) <= 100
}

test "a wait runs from a safe sample too, and refused messages don't shorten it" {
  var rates = Ladder<Text>.new(three_modes)
  _ = run(edit rates, 100, 12ms, only_slow_works)
  for _ in 0..500 { expect rates.plan("buoy", 9, 1ms) fails :no_mode_fits }
  expect not run(edit rates, 160, 10ms, only_slow_works).any(sent => sent.is_sample)
  expect run(edit rates, 80, 10ms, only_slow_works).count(sent => sent.is_sample) == 2
}

// The slow mode's only attempt failed long ago.
fn with_old_failure(options: Options) -> Ladder<Text> {
  var rates = Ladder<Text>.new(three_modes, options)
  rates.report("buoy", 9, slow, :lost)
  rates.report("buoy", 9, medium, :delivered)
  for _ in 0..1000 { rates.report("buoy", 9, fast, :delivered) }
  rates
}

test "time is set aside for the last resort only while a link is in trouble" {
  var rates = with_old_failure(Options { sample_percent: 0 })
  for _ in 0..3 { rates.report("buoy", 9, fast, :lost) }
  expect planned(rates, 12ms) == [(fast, 2), (medium, 2)]

  rates.report("buoy", 9, fast, :lost)
  expect planned(rates, 10ms) == [(fast, 2), (medium, 2)]
  expect planned(rates, 11ms) == [(fast, 1), (slow, 1)]
  expect planned(rates, 12ms) == [(fast, 1), (slow, 1)]
  expect planned(rates, 13ms) == [(fast, 2), (slow, 1)]
  expect planned(rates, 14ms) == [(fast, 1), (medium, 1), (slow, 1)]
  expect planned(rates, 100ms) == [(fast, 2), (medium, 2), (slow, 2)]

  rates.report("buoy", 9, fast, :delivered)
  expect planned(rates, 12ms) == [(fast, 2), (medium, 2)]
}

test "an old failure doesn't hide the only mode that works" {
  var rates = with_old_failure(Options {})
  expect losses(run(edit rates, 500, 12ms, only_slow_works)) <= 10

  var unsampled = with_old_failure(Options { sample_percent: 0 })
  expect run(edit unsampled, 500, 12ms, only_slow_works).find_last_where(sent => sent.is_lost) == 0
}

// Returns 300 rounds, each of one message to each of 1000 peers for which only the slow mode works.
fn poll(allowance: Duration) -> List<List<Sent>> {
  var rates = Ladder<Text>.new(three_modes), rounds = List.filled(300, List<Sent>())
  for edit round in rounds {
    for peer in 0..1000 {
      round.push(send(edit rates, allowance, only_slow_works, peer: "{peer}"))
    }
  }

  rounds
}

test "peers that are polled in turn are sampled in different rounds, repeatably" {
  set_time_limit(120s)
  rounds = poll(30ms)
  expect rounds.all(round => round.count(sent => sent.is_sample) <= 200)
  for peer in 0..1000 {
    expect 20 <= rounds.count(round => round[peer].is_sample) <= 30
  }

  expect poll(30ms) == rounds
}

test "risky samples don't cost a whole round of polls" {
  set_time_limit(120s)
  expect poll(10ms).all(round => losses(round) <= 200)
}
