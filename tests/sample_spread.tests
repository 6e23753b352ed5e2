// The coin and the first delay, which keep many links from being sampled at once.

import ladder { Ladder, Mode, Options, Percent }
import ./helpers { Sent, losses, only_slow_works, samples_in, send, three_modes }

// Nothing is delivered in these, so one is always a candidate.
const modes: List<Mode> = [Mode { bits_per_second: 1_000_000 }, Mode { bits_per_second: 2_000_000 }]

// Plans this many messages, and returns whether each was a sample.
fn timing(edit rates: Ladder<Int>, peer: Int, messages: Int, size: Size = 9) -> List<Bool> {
  var sampled = List<Bool>()
  for _ in 0..messages { sampled.push(rates.plan(peer, size, 1s).is_sample) }
  sampled
}

test "at any share, samples are spread out, and the first isn't much later for it" {
  set_time_limit(120s)
  percent: Percent = each(1, 3, 10, 25, 34, 50, 75, 99, 100)
  to_earn = 100.ceil_div(percent)
  var rates = Ladder<Int>.new(modes, Options { sample_percent: percent })
  var by_round = List.filled(2 * to_earn + 25, 0), before_first = 0
  for peer in 0..1000 {
    sampled = timing(edit rates, peer, by_round.size)
    before_first += sampled.find(true) else panic("peer {peer} was never sampled")
    for round, is_sample in sampled {
      if is_sample { by_round[round] += 1 }
    }
  }

  // No round has more than twice the share, or much over half of the peers.
  expect by_round.all(samples => samples <= min(20 * percent, 560))

  // With no delay, the coin alone would put `to_earn` messages before the first, on average.
  expect F64(before_first) / 1000.0 <= F64(to_earn) + 100.0 / F64(percent)
}

test "later links sample as often as the first" {
  (percent, least, most) = each((1, 18, 20), (10, 170, 200), (100, 900, 1100))
  var rates = Ladder<Int>.new(modes, Options { sample_percent: percent })
  for peer in 0..20 {
    expect least <= timing(edit rates, peer, 2000).count(is_sample => is_sample) <= most
  }
}

test "samples are spread out however many size classes each peer uses" {
  classes = each(2, 5, 8, 10)
  var rates = Ladder<Int>.new(modes, Options { size_limits: List.filled_by(classes, n => n) })
  var timings = List<List<Bool>>()
  for peer in 0..1000 {
    for size in 0..classes { _ = timing(edit rates, peer, 1, size) }
    timings.push(timing(edit rates, peer, 25, size: 0))
  }

  for round in 0..25 { expect timings.count(sampled => sampled[round]) <= 200 }
}

test "a link's timing doesn't depend on how others are used, refused or forgotten" {
  var quiet = Ladder<Int>.new(modes), busy = Ladder<Int>.new(modes)
  for peer in 0..3 {
    quiet.report(peer, 9, 0, :lost)
    _ = timing(edit busy, peer, 57)
  }

  busy.forget(1)
  expect busy.plan(3, 9, 0s) fails :no_mode_fits
  expect busy.report(4, 9, 2, :lost) fails :unknown_mode(2)
  for peer in 0..50 {
    expect timing(edit busy, 99, 10) == timing(edit quiet, 99, 10)
    _ = timing(edit busy, peer, 7)
    busy.forget(peer)
  }
}

test "links that have all saved up a sample are parted by their coins" {
  var rates = Ladder<Int>.new(modes), samples = 0
  for peer in 0..1000 {
    for _ in 0..30 { _ = rates.plan(peer, 9, 1s, may_sample: false) }
    if rates.plan(peer, 9, 1s).is_sample { samples += 1 }
  }

  expect 450 <= samples <= 550
}

// Returns 300 rounds, each of one message to each of 1000 peers for which only the slow mode works.
fn poll(allowance: Duration) -> List<List<Sent>> {
  var rates = Ladder<Text>.new(three_modes), rounds = List.filled(300, List<Sent>())
  for edit round in rounds {
    for peer in 0..1000 {
      round.push(send(edit rates, allowance, only_slow_works, peer: "{peer}"))
    }
  }

  rounds
}

test "peers that are polled in turn are sampled in different rounds, repeatably" {
  set_time_limit(120s)
  rounds = poll(30ms)
  expect rounds.all(round => round.count(sent => sent.is_sample) <= 200)
  for peer in 0..1000 {
    expect 20 <= rounds.count(round => round[peer].is_sample) <= 30
  }

  expect poll(30ms) == rounds
}

test "risky samples don't cost a whole round of polls" {
  set_time_limit(120s)
  expect poll(10ms).all(round => losses(round) <= 200)
}

test "a forgotten peer is sampled at the same messages as a new ladder's second peer" {
  var rates = Ladder<Text>.new(three_modes), shared_with_mast = Ladder<Text>.new(three_modes)
  expect samples_in(edit rates, 60).map(sample => sample.message) == [12, 22, 33, 44, 55]
  rates.forget("buoy")
  expect samples_in(edit rates, 60).map(sample => sample.message) == [19, 31, 41, 51]

  _ = shared_with_mast.plan("mast", 9, 100ms)
  expect samples_in(edit shared_with_mast, 60).map(sample => sample.message) == [19, 31, 41, 51]
}
