// Builds a message's fallback chain from the ranked modes.

part proofs/chains

import ./ranking { Rung, best_that_fits, is_ranked }

pub type Attempts = Int where it >= 1

// Try this mode up to this many times. Each attempt takes at most attempt_time.
pub data Step { mode: Int, attempts: Attempts, attempt_time: Duration }

// Go through the steps in order, and stop at the first delivery. The worst case is the time that
// it takes if every attempt is needed.
pub type Chain {
  pub readonly steps: List<Step> = [],
  pub readonly worst_case: Duration = 0s,
  // Whether the first step is a single attempt that tries out a mode other than the best, and comes
  // out of the link's share of samples.
  pub readonly is_sample: Bool = false,
  // Whether the first step is a single attempt in an untried mode, which a hint or a borrowed rate
  // favors over the best.
  pub readonly is_head_start: Bool = false,
}
  claim not (@is_sample and @is_head_start)
  claim @worst_case >= 0s
  claim @steps.all_distinct(step => step.mode)
  claim @worst_case.micros() == @steps.sum(step => step.attempts * step.attempt_time.micros())

// One attempt that goes ahead of the best mode. The rest of a chain is the same behind either kind.
pub data Trial { rung: Rung, kind: TrialKind }
pub type TrialKind = sample | head_start

pub fn has_trial(chain: Chain) -> Bool { chain.is_sample or chain.is_head_start }

// The rungs come best first. The chain is empty if none of them fits.
pub fn build(
  rungs: [Rung],
  trial: Trial?,
  allowance: Duration,
  attempts_per_mode: Attempts,
  is_in_trouble: Bool,
) -> Chain {
  proved require rungs.all_distinct(rung => rung.mode)
  proved require if trial?.rung is some(rung) { rungs.has(rung) and rung.fits(allowance) }

  claim result.steps.is_empty() or result.worst_case <= allowance
  claim every step in result.steps { is_from(step, rungs) }

  claim result.steps.size <= 4
  claim every step in result.steps { step.attempts <= attempts_per_mode }
  claim result.has_all_retries(attempts_per_mode, allowance - result.worst_case)
  claim has_last_resort(result, rungs, allowance)
  claim if is_in_trouble and not result.steps.is_empty() {
    has_slowest_then_most_reliable(result, rungs, spare_time(result, allowance))
  } else {
    has_most_reliable(result, rungs, spare_time(result, allowance))
  }

  claim if is_ranked(rungs) and has_trial(result) {
    has_best_behind_trial(result, rungs, allowance)
  }

  claim result.is_sample == (trial?.kind == :sample)
  claim result.is_head_start == (trial?.kind == :head_start)
  claim if trial?.rung is some(rung) {
    result.steps.first() is some(step) and is_step_of(step, rung) and step.attempts == 1
  } else if best_that_fits(rungs, allowance) is some(rung) {
    result.steps.first() is some(step) and is_step_of(step, rung)
  }

  claim if trial?.rung is some(rung) and leaves_room_for_best(rung, rungs, allowance) {
    result.steps.size > 1 and best_that_fits(rungs, allowance)?.mode == result.steps[1].mode
  }

  var draft = Draft.new(rungs, trial, allowance, attempts_per_mode)
  spec start = draft
  proof highest_ranked_is_best(start, trial)
  best = draft.highest_ranked() else return draft.chain

  // One attempt in a fallback is worth more than another in the mode that has just failed. So time
  // is set aside for these, in this order, before any mode gets a retry.
  draft.set_time_aside(best)
  spec with_best = draft
  if is_in_trouble and draft.slowest() is some(last_resort) and is_slower_than(last_resort, trial) {
    draft.set_time_aside(last_resort)
  }

  spec with_last_resort = draft
  most_reliable = draft.most_reliable(best)
  draft.set_time_aside(most_reliable)

  // The steps come behind any trial. That takes the runner-up's place, so there are four at most.
  draft.add(best)
  if trial is none and draft.highest_ranked() is some(runner_up) { draft.add(runner_up) }
  draft.add(most_reliable)
  spec before_last = draft
  if draft.slowest() is some(last_resort) { draft.add(last_resort) }

  // The rest is proof. Each mode that had time set aside got its step, so none of that is wasted.
  prove before_last.follows(with_best)
  prove before_last.chain.has_mode(most_reliable.mode) and before_last.chain.has_mode(best.mode)
  prove draft.follows(with_best)
  prove every mode: Int { not draft.has_time_set_aside(mode) }
  proof nothing_is_set_aside(draft)
  prove draft.attempts_per_mode == attempts_per_mode and draft.allowance == allowance
  prove identical(draft.rungs, rungs)

  // The best mode is right behind any trial, so the spare time is what its first attempt left.
  spec lead = start.chain.steps.size
  prove draft.chain.steps.size > lead and is_step_of(draft.chain.steps[lead], best)
  prove if trial?.rung is some(rung) {
    is_step_of(draft.chain.steps[0], rung) and draft.chain.steps[0].attempts == 1
  }

  prove spare_time(draft.chain, allowance) == with_best.time_left

  // The most reliable mode could have any of it that wasn't set aside for the last resort.
  prove has_most_reliable(draft.chain, rungs, with_last_resort.time_left)
  spec slowest = if with_best.slowest() is some(rung) and is_slower_than(rung, trial) {
    rung
  } else {
    trial?.rung else best
  }

  prove if is_in_trouble { rungs.has(slowest) and draft.chain.has_mode(slowest.mode) }
  prove if is_in_trouble { is_as_slow_as_any(slowest, rungs, with_best.time_left) }
  prove if is_in_trouble {
    time_beside(draft.chain, slowest.mode, slowest.attempt_time, with_best.time_left)
      == with_last_resort.time_left
  }

  draft.chain
}

// A last resort that's no slower than the trial would add nothing, so it gets no time set aside.
fn is_slower_than(rung: Rung, trial: Trial?) -> Bool {
  trial?.rung is not some(first) or rung.bits_per_second < first.bits_per_second
}

// A chain that's being built. Each part of the allowance is in a step, set aside or left.
type Draft {
  rungs: [Rung],
  allowance: Duration,
  attempts_per_mode: Attempts,
  chain: Chain,
  // One attempt in each mode that has time set aside, and is still to get its step.
  set_aside: List<Step> = [],
  time_left: Duration,
}
  claim @chain.worst_case.micros()
      + @set_aside.sum(step => step.attempt_time.micros())
      + @time_left.micros()
    == @allowance.micros()
  claim @time_left >= 0s or (@chain.steps.is_empty() and @set_aside.is_empty())
  claim @chain.steps.is_empty() or @chain.worst_case <= @allowance
  claim @rungs.all_distinct(rung => rung.mode) and @set_aside.all_distinct(step => step.mode)
  claim every step in @set_aside {
    step.attempts == 1
      and step.attempt_time > 0s
      and not @chain.has_mode(step.mode)
      and is_from(step, @rungs)
  }

  claim every step in @chain.steps {
    step.attempts <= @attempts_per_mode and is_from(step, @rungs)
  }
  claim @chain.has_all_retries(@attempts_per_mode, @time_left)

// The draft starts with the trial, if there is one.
fn Draft.new(
  rungs: [Rung],
  trial: Trial?,
  allowance: Duration,
  attempts_per_mode: Attempts,
) -> Draft {
  proved require rungs.all_distinct(rung => rung.mode)
  proved require if trial?.rung is some(rung) { rungs.has(rung) and rung.fits(allowance) }

  var chain = Chain { is_sample: trial?.kind == :sample, is_head_start: trial?.kind == :head_start }
  if trial?.rung is some(rung) { chain.push(one_attempt(rung)) }
  Draft { rungs, allowance, attempts_per_mode, chain, time_left: allowance - chain.worst_case }
}

// Returns the first mode of the ranking that could have the next step.
fn Draft.highest_ranked(self) -> Rung? { @rungs.first_where(rung => @can_add(rung)) }

// Returns the most reliable mode that could have a step, which may be the best itself.
fn Draft.most_reliable(self, best: Rung) -> Rung {
  claim result == best or (@rungs.has(result) and @can_add(result))
  claim every other in @rungs {
    if @can_add(other) { other.stats.success_ppm <= result.stats.success_ppm }
  }

  var found = best
  for rung in @rungs {
    if reliability(rung) > reliability(found) and @can_add(rung) { found = rung }
  }

  found
}

fn reliability(rung: Rung) -> (Int, Int) { (rung.stats.success_ppm, -rung.bits_per_second) }

// Returns the slowest mode that has a step or could have one. That's the last resort, which goes by
// speed alone because the rates lag behind a sudden fade.
fn Draft.slowest(self) -> Rung? {
  claim @is_slowest_of(result, @rungs.size)

  var found: Rung? = none
  for rung in @rungs {
    if found is some(rival) and rival.bits_per_second <= rung.bits_per_second { continue }
    if @can_use(rung) { found = rung }
  }

  found
}

fn Draft.can_use(self, rung: Rung) -> Bool { @chain.has_mode(rung.mode) or @can_add(rung) }

// A mode gets only one step, and can't take time that's set aside for another.
fn Draft.can_add(self, rung: Rung) -> Bool {
  @has_time_set_aside(rung.mode) or (rung.fits(@time_left) and not @chain.has_mode(rung.mode))
}

fn Draft.has_time_set_aside(self, mode: Int) -> Bool { @set_aside.any(step => step.mode == mode) }

// Sets time aside for one attempt in a mode, unless it has that time already.
fn Draft.set_time_aside(edit self, rung: Rung) {
  proved require @rungs.has(rung)

  spec is_new = (old self).can_add(rung) and not (old self).has_time_set_aside(rung.mode)

  claim @follows(old self) and @chain == old @chain
  claim @time_left == old @time_left - if is_new { rung.attempt_time else 0s } else { 0s }
  claim every mode: Int {
    @has_time_set_aside(mode)
      == ((old self).has_time_set_aside(mode) or (is_new and mode == rung.mode))
  }

  if @has_time_set_aside(rung.mode) or not @can_add(rung) { return }
  step = one_attempt(rung)
  @set_aside.push(step)
  @time_left -= step.attempt_time
}

// Gives a mode its step, if it can have one, with as many retries as the time left holds.
fn Draft.add(edit self, rung: Rung) {
  proved require @rungs.has(rung)

  claim @follows(old self)
  claim every mode: Int {
    @has_time_set_aside(mode) == ((old self).has_time_set_aside(mode) and mode != rung.mode)
  }

  claim if (old self).can_add(rung) {
    @chain.steps.last() is some(step)
      and @chain.steps == old @chain.steps + [step]
      and is_step_of(step, rung)
      and @chain.has_mode(rung.mode)
  } else {
    @chain == old @chain
  }

  @set_time_aside(rung)
  at = @set_aside.find_where(step => step.mode == rung.mode) else return
  var step = @set_aside.remove(at)
  retries = min(@attempts_per_mode - 1, @time_left / step.attempt_time)
  step.attempts += retries
  @time_left -= step.attempt_time * retries
  @chain.push(step)
}

fn one_attempt(rung: Rung) -> Step {
  attempt_time = rung.attempt_time else panic("a rung that fits has an attempt time")
  Step { mode: rung.mode, attempts: 1, attempt_time }
}

fn Chain.has_mode(self, mode: Int) -> Bool { @steps.any(step => step.mode == mode) }

fn Chain.push(edit self, step: Step) {
  proved require step.attempt_time > 0s and not @has_mode(step.mode)

  // The sum has to fit a Duration.
  proved require @worst_case.micros() + step.attempts * step.attempt_time.micros() <= 1 << 60

  @steps.push(step)
  @worst_case += step.attempt_time * step.attempts
}

spec fn is_step_of(step: Step, rung: Rung) -> Bool {
  step.mode == rung.mode and rung.attempt_time == step.attempt_time
}

spec fn is_from(step: Step, rungs: [Rung]) -> Bool {
  any rung in rungs { is_step_of(step, rung) }
}

spec fn fits_after(best: Rung, other: Rung, time: Duration) -> Bool {
  other != best and best.attempt_time is some(first) and other.fits(time - first)
}

// Whether the allowance holds an attempt in this rung, and then one in the best, which is another.
pub spec fn leaves_room_for_best(rung: Rung, rungs: [Rung], allowance: Duration) -> Bool {
  best_that_fits(rungs, allowance) is some(best) and fits_after(rung, best, allowance)
}

// Whether each step but a trial has the most attempts, or else another wouldn't fit this time.
spec fn Chain.has_all_retries(self, most: Int, time: Duration) -> Bool {
  every at, step in @steps {
    (has_trial(self) and at == 0) or step.attempts == most or step.attempt_time > time
  }
}

// Whether no rung that's slower than all of the chain's would fit in the time left over.
pub spec fn has_last_resort(chain: Chain, rungs: [Rung], limit: Duration) -> Bool {
  every other in rungs {
    if other.fits(limit - chain.worst_case) {
      any rung in rungs {
        chain.has_mode(rung.mode) and rung.bits_per_second <= other.bits_per_second
      }
    }
  }
}

// What's left of the allowance after the trial, if there is one, and one attempt in the next step.
pub spec fn spare_time(chain: Chain, allowance: Duration) -> Duration {
  first = chain.steps.get(0)?.attempt_time else 0s
  second = chain.steps.get(1)?.attempt_time else 0s
  if has_trial(chain) { allowance - first - second } else { allowance - first }
}

// Whether the chain has a mode that's as reliable as any rung that fits this time.
pub spec fn has_most_reliable(chain: Chain, rungs: [Rung], time: Duration) -> Bool {
  every other in rungs {
    if other.fits(time) {
      any rung in rungs {
        chain.has_mode(rung.mode) and rung.stats.success_ppm >= other.stats.success_ppm
      }
    }
  }
}

// Whether the chain has a mode that's as slow as any rung that fits this time, and one that's as
// reliable as any that fits beside it.
pub spec fn has_slowest_then_most_reliable(chain: Chain, rungs: [Rung], time: Duration) -> Bool {
  any rung in rungs {
    chain.has_mode(rung.mode)
      and is_as_slow_as_any(rung, rungs, time)
      and has_most_reliable(chain, rungs, time_beside(chain, rung.mode, rung.attempt_time, time))
  }
}

pub spec fn is_as_slow_as_any(rung: Rung, rungs: [Rung], time: Duration) -> Bool {
  every other in rungs {
    if other.fits(time) { rung.bits_per_second <= other.bits_per_second }
  }
}

// What an attempt in this mode leaves of `spare_time`, which has already allowed for the
// trial and the best.
pub spec fn time_beside(
  chain: Chain,
  mode: Int,
  attempt_time: Duration?,
  time: Duration,
) -> Duration {
  is_allowed_for =
    chain.steps.get(0)?.mode == mode or (has_trial(chain) and chain.steps.get(1)?.mode == mode)
  if is_allowed_for { time } else { time - (attempt_time else 0s) }
}

// Whether the second step is the best of the other rungs that fit after the first, if any do.
pub spec fn has_best_behind_trial(chain: Chain, rungs: [Rung], allowance: Duration) -> Bool {
  chain.steps.size > 0 and every other in rungs {
    if other.mode != chain.steps[0].mode and other.fits(allowance - chain.steps[0].attempt_time) {
      chain.steps.size > 1 and any rung in rungs {
        rung.mode == chain.steps[1].mode and not other.outperforms(rung)
      }
    }
  }
}
