// Compares whole chains with a plain model of what README.md and NOTES.md say is in one. The model
// takes the ranking and the rates from the ladder, and whether a message is a sample from its
// chain.

import ladder { Ladder, Mode, Options, Outcome }
import random

// This takes a whole number of milliseconds at each speed. There are so few speeds and overheads
// that modes often tie, and an allowance is often used up exactly.
const size = 1500
const megabits = [1, 2, 3, 4, 6, 12]

fn ms(rates: Ladder<Int>, mode: Int) -> Int {
  rates.modes[mode].overhead.ms() + 8 * size * 1000 / speed(rates, mode)
}

fn speed(rates: Ladder<Int>, mode: Int) -> Int { rates.modes[mode].bits_per_second }

fn rate(rates: Ladder<Int>, mode: Int) -> Int { rates.stats(0, size, mode).success_ppm }

// All that has happened on the link. Each message has the mode that it sampled, if any.
data Past { attempts: List<(Int, Outcome)> = [], messages: List<Int?> = [] }

fn ends_in_losses(attempts: [(Int, Outcome)], count: Size) -> Bool {
  attempts.last_items(count).count(attempt => attempt.1 == :lost) == count
}

fn Past.is_in_trouble(self) -> Bool { ends_in_losses(@attempts, 4) }

fn Past.bars_risky_sample(self, mode: Int) -> Bool {
  not @is_in_trouble()
    and ends_in_losses(@attempts.filter(attempt => attempt.0 == mode), 3)
    and @messages.last_items(199).has(mode)
}

// Each step is a mode and its attempts. The time left doesn't include what's been set aside.
data Draft { steps: List<(Int, Int)> = [], ms_left: Int, set_aside: Set<Int> = Set() }

fn Draft.has(self, mode: Int) -> Bool { @steps.any(step => step.0 == mode) }

fn Draft.has_room(self, rates: Ladder<Int>, mode: Int) -> Bool {
  @set_aside.has(mode) or ms(rates, mode) <= @ms_left
}

fn Draft.reserve(edit self, rates: Ladder<Int>, mode: Int) {
  if not @set_aside.has(mode) { @ms_left -= ms(rates, mode) }
  @set_aside.add(mode)
}

fn Draft.give(edit self, rates: Ladder<Int>, mode: Int, most: Int) {
  @reserve(rates, mode)
  var attempts = 1
  while attempts < most and ms(rates, mode) <= @ms_left {
    attempts += 1
    @ms_left -= ms(rates, mode)
  }

  @steps.push((mode, attempts))
}

fn expected_steps(
  rates: Ladder<Int>,
  sample: Int?,
  allowance_ms: Int,
  is_in_trouble: Bool,
) -> List<(Int, Int)> {
  most = rates.options.attempts_per_mode
  ranking = rates.ranking(0, size)
  slowest_first = ranking.sorted_by(mode => speed(rates, mode))
  var draft = Draft { ms_left: allowance_ms }
  if sample is some(mode) { draft.give(rates, mode, 1) }

  usable = ranking.filter(mode => mode != sample and ms(rates, mode) <= draft.ms_left)
  best = usable.first() else return draft.steps
  draft.reserve(rates, best)
  if is_in_trouble
      and slowest_first.first_where(mode => ms(rates, mode) <= draft.ms_left) is some(slowest)
      and [sample else best, best].all(mode => speed(rates, slowest) < speed(rates, mode)) {
    draft.reserve(rates, slowest)
  }

  var safest = best
  for mode in usable {
    is_safer = rate(rates, mode) > rate(rates, safest)
      or (rate(rates, mode) == rate(rates, safest) and speed(rates, mode) < speed(rates, safest))
    if is_safer and draft.has_room(rates, mode) { safest = mode }
  }

  draft.reserve(rates, safest)
  draft.give(rates, best, most)
  for mode in usable[1..] {
    if sample is not none or mode == safest { break }
    if draft.has_room(rates, mode) {
      draft.give(rates, mode, most)
      break
    }
  }

  if safest != best { draft.give(rates, safest, most) }

  for mode in slowest_first {
    if draft.has(mode) { break }
    if draft.has_room(rates, mode) {
      draft.give(rates, mode, most)
      break
    }
  }

  draft.steps
}

// Of the modes that could beat the best and needn't wait, returns the quickest that hasn't been
// sampled, or else the one that was sampled longest ago.
fn expected_sample(rates: Ladder<Int>, past: Past, allowance_ms: Int) -> Int? {
  usable = rates.ranking(0, size).filter(mode => ms(rates, mode) <= allowance_ms)
  best = usable[0]
  hopefuls = usable[1..].filter(mode => {
    is_risky = ms(rates, mode) + ms(rates, best) > allowance_ms
    1_000_000 * ms(rates, best) > rate(rates, best) * ms(rates, mode)
      and not (is_risky and past.bars_risky_sample(mode))
  })

  hopefuls.filter(mode => not past.messages.has(mode)).min_by(mode => ms(rates, mode))
    else hopefuls.min_by(mode => past.messages.find_last_where(other => other == mode) else 0)
}

fn random_ladder(edit rng: random.Rng) -> Ladder<Int> {
  var modes = List<Mode>()
  for _ in 0..=rng.below(8) {
    modes.push(Mode {
      bits_per_second: megabits[rng.below(megabits.size)] * 1_000_000,
      overhead: rng.below(3) * 2ms,
    })
  }

  Ladder<Int>.new(modes, Options {
    sample_percent: 25 * rng.below(5),
    attempts_per_mode: [1, 2, 3, 4, 7, Int.max_value()][rng.below(6)],
    memory: 1 + rng.below(12),
  })
}

// Plans some messages on a random link, and returns how many of them were samples.
fn compare_with_model(seed: Int, messages: Int = 100) -> Int {
  var rng = random.new(seed)
  var rates = random_ladder(edit rng), past = Past {}
  for _ in 0..messages {
    allowance_ms = rng.below(if rng.chance(0.5) { 25 } else { 120 })
    may_sample = rng.chance(0.7)
    if rates.ranking(0, size).all(mode => ms(rates, mode) > allowance_ms) {
      expect rates.plan(0, size, allowance_ms * 1ms, may_sample) fails :no_mode_fits
      continue
    }

    chain = rates.plan(0, size, allowance_ms * 1ms, may_sample)
    sample = if chain.is_sample { expected_sample(rates, past, allowance_ms) } else { none }
    expect chain.is_sample == (may_sample and sample is not none)
    steps = chain.steps.map(step => (step.mode, Int(step.attempts)))
    expect steps == expected_steps(rates, sample, allowance_ms, past.is_in_trouble())

    // Trouble never changes the first mode, or a chain that has time to spare for any mode.
    untroubled = expected_steps(rates, sample, allowance_ms, false)
    spare_ms = allowance_ms - untroubled.sum(step => step.1 * ms(rates, step.0))
    expect steps[0].0 == untroubled[0].0
    if rates.ranking(0, size).all(mode => ms(rates, mode) <= spare_ms) {
      expect steps == untroubled
    }

    past.messages.push(sample)

    // A report needn't match the chain, which lets the rates fall in any order.
    reported = rng.below(rates.modes.size)
    outcome: Outcome = if rng.chance(0.6) { :delivered } else { :lost }
    rates.report(0, size, reported, outcome)
    past.attempts.push((reported, outcome))
  }

  past.messages.count(sample => sample is not none)
}

test "chains agree with the model on any link" (seed: Int) { _ = compare_with_model(seed) }

test "chains agree with the model on a fixed set of links, which give many samples" {
  var samples = 0
  for seed in 0..200 { samples += compare_with_model(seed) }
  expect samples > 1000
}

test "chains agree with the model on links that outlast a failing mode's wait" {
  _ = compare_with_model(each(0..20), messages: 1000)
}
