// Compares whole chains with a plain model of what README.md and NOTES.md say is in one. The model
// takes the ranking and the rates from the ladder, and whether a message is a sample from its
// chain.

import ladder { Ladder, Mode, Options, Outcome }
import random
import ./helpers { outline }

// This takes a whole number of milliseconds at each speed. There are so few speeds and overheads
// that modes often tie, and an allowance is often used up exactly.
const size = 1500
const megabits = [1, 2, 3, 4, 6, 12]

// A size in each of the other classes, in the order that they're borrowed from.
const other_sizes = [16_384, 1024, 65_536, 256, 65_537, 64, 16]

fn ms(rates: Ladder<Int>, mode: Int) -> Int {
  rates.modes[mode].overhead.ms() + 8 * size * 1000 / speed(rates, mode)
}

fn speed(rates: Ladder<Int>, mode: Int) -> Int { rates.modes[mode].bits_per_second }

fn rate(rates: Ladder<Int>, mode: Int) -> Int { rates.stats(0, size, mode).success_ppm }

// All that has happened on the link. Each message has the mode that it sampled, if any.
data Past {
  attempts: List<(Int, Outcome)> = [],
  messages: List<Int?> = [],
  hint: Int? = none,
  head_starts: Int = 0,
  request: Int? = none,
  // How many samples were of the requested mode, and how many of another while a request stood.
  requests_met: Int = 0,
  requests_passed_over: Int = 0,
}

fn ends_in_losses(attempts: [(Int, Outcome)], count: Size) -> Bool {
  attempts.last_items(count).count(attempt => attempt.1 == :lost) == count
}

fn Past.is_in_trouble(self) -> Bool { ends_in_losses(@attempts, 4) }

fn Past.is_failing(self, mode: Int) -> Bool {
  ends_in_losses(@attempts.filter(attempt => attempt.0 == mode), 3)
}

fn Past.bars_risky_sample(self, mode: Int, best: Int) -> Bool {
  if @is_in_trouble() and @is_failing(best) { return false }
  @is_failing(mode) and @messages.last_items(199).has(mode)
}

// Each step is a mode and its attempts. The time left doesn't include what's been set aside.
data Draft { steps: List<(Int, Int)> = [], ms_left: Int, set_aside: Set<Int> = Set() }

fn Draft.has(self, mode: Int) -> Bool { @steps.any(step => step.0 == mode) }

fn Draft.has_room(self, rates: Ladder<Int>, mode: Int) -> Bool {
  @set_aside.has(mode) or ms(rates, mode) <= @ms_left
}

fn Draft.reserve(edit self, rates: Ladder<Int>, mode: Int) {
  if not @set_aside.has(mode) { @ms_left -= ms(rates, mode) }
  @set_aside.add(mode)
}

fn Draft.give(edit self, rates: Ladder<Int>, mode: Int, most: Int) {
  @reserve(rates, mode)
  var attempts = 1
  while attempts < most and ms(rates, mode) <= @ms_left {
    attempts += 1
    @ms_left -= ms(rates, mode)
  }

  @steps.push((mode, attempts))
}

// The trial is the mode of a sample or a head start.
fn expected_steps(
  rates: Ladder<Int>,
  trial: Int?,
  allowance_ms: Int,
  is_in_trouble: Bool,
) -> List<(Int, Int)> {
  most = rates.options.attempts_per_mode
  ranking = rates.ranking(0, size)
  slowest_first = ranking.sorted_by(mode => speed(rates, mode))
  var draft = Draft { ms_left: allowance_ms }
  if trial is some(mode) { draft.give(rates, mode, 1) }

  usable = ranking.filter(mode => mode != trial and ms(rates, mode) <= draft.ms_left)
  best = usable.first() else return draft.steps
  draft.reserve(rates, best)
  if is_in_trouble
      and slowest_first.first_where(mode => ms(rates, mode) <= draft.ms_left) is some(slowest)
      and [trial else best, best].all(mode => speed(rates, slowest) < speed(rates, mode)) {
    draft.reserve(rates, slowest)
  }

  var most_reliable = best
  for mode in usable {
    is_more_reliable = rate(rates, mode) > rate(rates, most_reliable)
      or (rate(rates, mode) == rate(rates, most_reliable)
        and speed(rates, mode) < speed(rates, most_reliable))
    if is_more_reliable and draft.has_room(rates, mode) { most_reliable = mode }
  }

  draft.reserve(rates, most_reliable)
  draft.give(rates, best, most)
  for mode in usable[1..] {
    if trial is not none or mode == most_reliable { break }
    if draft.has_room(rates, mode) {
      draft.give(rates, mode, most)
      break
    }
  }

  if most_reliable != best { draft.give(rates, most_reliable, most) }

  for mode in slowest_first {
    if draft.has(mode) { break }
    if draft.has_room(rates, mode) {
      draft.give(rates, mode, most)
      break
    }
  }

  draft.steps
}

// Of the modes that could beat the best and needn't wait, returns the requested one, or else the
// quickest that hasn't been sampled, or else the one that was sampled longest ago.
fn expected_sample(rates: Ladder<Int>, past: Past, allowance_ms: Int) -> Int? {
  usable = rates.ranking(0, size).filter(mode => ms(rates, mode) <= allowance_ms)
  best = usable[0]
  candidates = usable[1..].filter(mode => {
    is_risky = ms(rates, mode) + ms(rates, best) > allowance_ms
    1_000_000 * ms(rates, best) > rate(rates, best) * ms(rates, mode)
      and not (is_risky and past.bars_risky_sample(mode, best))
  })

  if past.request is some(requested) and candidates.has(requested) { return requested }
  candidates.filter(mode => not past.messages.has(mode)).min_by(mode => ms(rates, mode))
    else candidates.min_by(mode => past.messages.find_last_where(other => other == mode) else 0)
}

fn expected_rate(rates: Ladder<Int>, past: Past, mode: Int) -> Int {
  if past.attempts.any(attempt => attempt.0 == mode) { return rate(rates, mode) }
  for other_size in other_sizes {
    stats = rates.stats(0, other_size, mode)
    if rates.options.borrowing and stats.attempts > 0 { return stats.success_ppm }
  }

  if past.hint is some(hint) and speed(rates, mode) <= speed(rates, hint) { 1_000_000 } else { 0 }
}

fn expected_head_start(rates: Ladder<Int>, past: Past, allowance_ms: Int) -> Int? {
  if past.is_in_trouble() { return none }
  throughputs = List.filled_by(rates.modes.size, mode => {
    F64(expected_rate(rates, past, mode)) / F64(ms(rates, mode))
  })

  ranking = rates.ranking(0, size)
  best = try ranking.first_where(mode => ms(rates, mode) <= allowance_ms)
  qualified = ranking.filter(mode => {
    past.attempts.all(attempt => attempt.0 != mode)
      and throughputs[mode] > throughputs[best]
      and ms(rates, mode) + ms(rates, best) <= allowance_ms
  })

  qualified.min_by(mode => (-throughputs[mode], speed(rates, mode), mode))
}

fn random_ladder(edit rng: random.Rng, borrowing: Bool) -> Ladder<Int> {
  var modes = List<Mode>()
  for _ in 0..=rng.below(8) {
    modes.push(Mode {
      bits_per_second: megabits[rng.below(megabits.size)] * 1_000_000,
      overhead: rng.below(3) * 2ms,
    })
  }

  Ladder<Int>.new(modes, Options {
    sample_percent: 25 * rng.below(5),
    attempts_per_mode: [1, 2, 3, 4, 7, Int.max_value()][rng.below(6)],
    memory: 1 + rng.below(12),
    borrowing,
  })
}

// Tells the ladder something that isn't an attempt on the link.
fn add_outside_news(edit rates: Ladder<Int>, edit past: Past, edit rng: random.Rng) {
  peer = if rng.chance(0.8) { 0 } else { 1 }
  mode = rng.below(rates.modes.size)
  other_size = other_sizes[rng.below(other_sizes.size)]
  match rng.below(8) {
    0 => {
      rates.hint(peer, mode)
      if peer == 0 { past.hint = mode }
    }
    1 => _ = rates.plan(peer, other_size, 1s)
    else => rates.report(peer, other_size, mode, if rng.chance(0.6) { :delivered } else { :lost })
  }
}

// Requests a sample, usually on the link that's modeled.
fn add_request(edit rates: Ladder<Int>, edit past: Past, edit rng: random.Rng) {
  peer = if rng.chance(0.8) { 0 } else { 1 }
  bytes = if rng.chance(0.8) { size } else { other_sizes[rng.below(other_sizes.size)] }
  mode = rng.below(rates.modes.size)
  rates.request_sample(peer, bytes, mode)
  if peer == 0 and bytes == size { past.request = mode }
}

// Plans some messages on a random link, with this many pieces of outside news before each.
fn compare_with_model(
  seed: Int,
  messages: Int = 100,
  news: Int = 0,
  borrowing: Bool = false,
  has_requests: Bool = false,
) -> Past {
  var rng = random.new(seed)
  var rates = random_ladder(edit rng, borrowing), past = Past {}
  for _ in 0..messages {
    for _ in 0..news { add_outside_news(edit rates, edit past, edit rng) }
    if has_requests and rng.chance(0.2) { add_request(edit rates, edit past, edit rng) }
    allowance_ms = rng.below(if rng.chance(0.5) { 25 } else { 120 })
    may_sample = rng.chance(0.7)
    if rates.ranking(0, size).all(mode => ms(rates, mode) > allowance_ms) {
      expect rates.plan(0, size, allowance_ms * 1ms, may_sample) fails :no_mode_fits
      continue
    }

    chain = rates.plan(0, size, allowance_ms * 1ms, may_sample)
    sample = if chain.is_sample { expected_sample(rates, past, allowance_ms) } else { none }
    head_start = if may_sample { expected_head_start(rates, past, allowance_ms) } else { none }
    expect chain.is_head_start == (head_start is not none)
    expect chain.is_sample == (may_sample and head_start is none and sample is not none)
    trial = head_start else sample
    steps = outline(chain)
    expect steps == expected_steps(rates, trial, allowance_ms, past.is_in_trouble())

    // Trouble never changes the first mode, or a chain that has time left over for any mode.
    untroubled = expected_steps(rates, trial, allowance_ms, false)
    ms_left_over = allowance_ms - untroubled.sum(step => step.1 * ms(rates, step.0))
    expect steps[0].0 == untroubled[0].0
    if rates.ranking(0, size).all(mode => ms(rates, mode) <= ms_left_over) {
      expect steps == untroubled
    }

    past.messages.push(sample)
    if chain.is_head_start { past.head_starts += 1 }
    if chain.is_sample and sample == past.request {
      past.request = none
      past.requests_met += 1
    } else if chain.is_sample and past.request is not none {
      past.requests_passed_over += 1
    }

    // A report needn't match the chain, which lets the rates fall in any order.
    reported = rng.below(rates.modes.size)
    outcome: Outcome = if rng.chance(0.6) { :delivered } else { :lost }
    rates.report(0, size, reported, outcome)
    past.attempts.push((reported, outcome))
  }

  past
}

test "chains agree with the model on any link" (seed: Int) { _ = compare_with_model(seed) }

test "chains agree with the model on a fixed set of links, which give many samples" {
  var samples = 0
  for seed in 0..200 {
    samples += compare_with_model(seed).messages.count(sample => sample is not none)
  }

  expect samples > 1000
}

test "chains agree with the model on links that outlast a failing mode's wait" {
  _ = compare_with_model(each(0..20), messages: 1000)
}

test "chains agree with the model on young links with hints, which give many head starts" {
  borrowing = each(true, false)
  var head_starts = 0
  for seed in 0..500 {
    head_starts += compare_with_model(
      seed,
      12,
      news: 1 + seed % 20,
      borrowing: borrowing,
    ).head_starts
  }

  expect head_starts > 500
}

test "chains agree with the model on any link with requests" (seed: Int, borrowing: Bool) {
  _ = compare_with_model(seed, news: 1, borrowing: borrowing, has_requests: true)
}

test "chains agree with the model on links where many requests are met, and many have to wait" {
  var met = 0, passed_over = 0
  for seed in 0..150 {
    past =
      compare_with_model(seed, 300, news: seed % 2, borrowing: seed % 4 == 1, has_requests: true)
    met += past.requests_met
    passed_over += past.requests_passed_over
  }

  expect met > 500 and passed_over > 500
}
