// Builds a message's fallback chain from the ranked modes.

import ./ranking { Rung, best_that_fits, is_ranked }

pub type Attempts = Int where it >= 1

// Try this mode up to this many times. Each attempt takes at most attempt_time.
pub data Step { mode: Int, attempts: Attempts, attempt_time: Duration }

// Go through the steps in order, and stop at the first delivery. The worst case is the time that
// it takes if every attempt is needed.
pub type Chain {
  pub readonly steps: List<Step> = [],
  pub readonly worst_case: Duration = 0s,
  // Whether the first step is a single attempt that tries out a mode other than the best, and comes
  // out of the link's share of samples.
  pub readonly is_sample: Bool = false,
  // Whether the first step is a single attempt in an untried mode, which a hint or a borrowed rate
  // favors over the best.
  pub readonly is_head_start: Bool = false,
}
  claim not (@is_sample and @is_head_start)
  claim @worst_case >= 0s
  claim @steps.all_distinct(step => step.mode)
  claim @worst_case.micros() == @steps.sum(step => step.attempts * step.attempt_time.micros())

// One attempt that goes ahead of the best mode. The rest of a chain is the same behind either kind.
pub data Trial { rung: Rung, kind: TrialKind }
pub type TrialKind = sample | head_start

pub fn has_trial(chain: Chain) -> Bool { chain.is_sample or chain.is_head_start }

// The rungs come best first. The chain is empty if none of them fits.
pub fn build(
  rungs: [Rung],
  trial: Trial?,
  allowance: Duration,
  attempts_per_mode: Attempts,
  is_in_trouble: Bool,
) -> Chain {
  proved require rungs.all_distinct(rung => rung.mode)
  proved require if trial?.rung is some(rung) { rungs.has(rung) and rung.fits(allowance) }

  claim result.steps.is_empty() or result.worst_case <= allowance
  claim every step in result.steps {
    any rung in rungs { is_step_of(step, rung) }
  }

  claim result.steps.size <= 4
  claim every step in result.steps { step.attempts <= attempts_per_mode }
  claim result.has_all_retries(attempts_per_mode, allowance)
  claim has_last_resort(result, rungs, allowance)
  claim if is_in_trouble and not result.steps.is_empty() {
    has_slowest_then_most_reliable(result, rungs, spare_time(result, allowance))
  } else {
    has_most_reliable(result, rungs, spare_time(result, allowance))
  }

  claim if is_ranked(rungs) and has_trial(result) {
    has_best_behind_trial(result, rungs, allowance)
  }

  claim result.is_sample == (trial?.kind == :sample)
  claim result.is_head_start == (trial?.kind == :head_start)
  claim if trial?.rung is some(rung) {
    result.steps.first() is some(step) and is_step_of(step, rung) and step.attempts == 1
  } else if best_that_fits(rungs, allowance) is some(rung) {
    result.steps.first() is some(step) and is_step_of(step, rung)
  }

  claim if trial?.rung is some(rung) and leaves_room_for_best(rung, rungs, allowance) {
    result.steps.size > 1 and best_that_fits(rungs, allowance)?.mode == result.steps[1].mode
  }

  var chain = Chain { is_sample: trial?.kind == :sample, is_head_start: trial?.kind == :head_start }
  if trial?.rung is some(rung) { chain.add(rung, 1, allowance) }
  unused: [Rung] = if trial is none {
    rungs
  } else {
    rungs.filter(rung => not chain.has_mode(rung.mode))
  }

  best = best_that_fits(unused, allowance - chain.worst_case) else return chain

  spec lead = chain.steps.size
  spec spare = allowance - chain.worst_case - (best.attempt_time else 0s)
  rescue = if is_in_trouble {
    slowest_after(trial?.rung, best, unused, allowance - chain.worst_case)
  } else {
    none
  }

  spec first = trial?.rung else best
  spec slowest = rescue else if first.bits_per_second < best.bits_per_second { first } else { best }
  prove rungs.has(slowest) and if is_in_trouble { is_as_slow_as_any(slowest, rungs, spare) }

  chain.add_best_to_most_reliable(best, rescue, unused, attempts_per_mode, allowance)
  prove if trial?.rung is some(rung) { chain.has_mode(rung.mode) }
  prove has_most_reliable(chain, rungs, spare - (rescue?.attempt_time else 0s))
  if rescue is some(rung) {
    chain.add(rung, attempts_per_mode, allowance)
    prove chain.has_all_retries(attempts_per_mode, allowance)
    prove chain.has_mode(rung.mode) and chain.worst_case >= allowance - spare
  } else {
    chain.add_last_resort(rungs, attempts_per_mode, allowance)
  }

  prove chain.steps.size > lead and is_step_of(chain.steps[lead], best)
  prove if trial?.rung is some(rung) { is_step_of(chain.steps[0], rung) }
  prove spare_time(chain, allowance) == spare
  prove chain.has_mode(slowest.mode)
  chain
}

// Adds the best of the unused modes, the runner-up and the most reliable mode. A rescue is the last
// resort of a link in trouble. Unless it's one of these steps, they leave time for one attempt in
// it.
fn Chain.add_best_to_most_reliable(
  edit self,
  best: Rung,
  rescue: Rung?,
  unused: [Rung],
  most: Attempts,
  allowance: Duration,
) {
  proved require unused.all_distinct(rung => rung.mode), unused.has(best)
  proved require every rung in unused { not @has_mode(rung.mode) }
  proved require @has_room(best, allowance), @steps.size == if has_trial(self) { 1 } else { 0 }
  proved require if rescue is some(rung) {
    unused.has(rung) and fits_after(best, rung, allowance - @worst_case)
  }

  spec lead = (old @steps).size
  spec spare = allowance - old @worst_case - (best.attempt_time else 0s)

  claim @extends(old self, unused, most, allowance)
  claim lead < @steps.size <= 3 and is_step_of(@steps[lead], best)
  claim allowance - spare <= @worst_case <= allowance - @time_owed(rescue)
  claim @has_all_retries(most, allowance - @time_owed(rescue))
  claim has_most_reliable(self, unused, spare - (rescue?.attempt_time else 0s))

  // One attempt in a more reliable mode is worth more than another in the one that has just failed,
  // so its time is set aside before the best mode gets a second.
  most_reliable = most_reliable_after(best, rescue, unused, allowance - @worst_case)
  before_most_reliable = if most_reliable == rescue {
    allowance
  } else {
    allowance - @time_owed(most_reliable)
  }

  early_limit = before_most_reliable - @time_owed(rescue)
  @add(best, most, early_limit)
  prove if most_reliable is some(rung) { @can_add(rung, allowance) }

  // A trial takes the runner-up's place, so that a chain never has more than four steps. The
  // most reliable mode or the rescue may be the runner-up, and then a worse one shouldn't go before
  // it.
  runner_up = unused.first_where(
    rung => rung == most_reliable or rung == rescue or @can_add(rung, early_limit)
  )
  if not has_trial(self) and runner_up is some(rung) and rung != most_reliable {
    @add(rung, most, @limit_for(rung, rescue, before_most_reliable))
  }

  prove @has_all_retries(most, before_most_reliable - @time_owed(rescue))
  prove if most_reliable is some(rung) { @can_add(rung, allowance) }
  if most_reliable is some(rung) { @add(rung, most, @limit_for(rung, rescue, allowance)) }
  prove unused.has(most_reliable else best) and @has_mode((most_reliable else best).mode)
}

// The rates lag behind a sudden fade, so the last resort goes by speed alone.
fn Chain.add_last_resort(edit self, rungs: [Rung], most: Attempts, allowance: Duration) {
  claim @extends(old self, rungs, most, allowance) and @steps.size <= (old @steps).size + 1
  claim if (old self).has_all_retries(most, allowance) { @has_all_retries(most, allowance) }
  claim has_last_resort(self, rungs, allowance)

  usable = rungs.filter(rung => @has_mode(rung.mode) or @has_room(rung, allowance))
  if usable.min_by(rung => rung.bits_per_second) is some(slowest) { @add(slowest, most, allowance) }
}

// Returns the slowest mode that fits after one attempt in the best, if it's slower than both that
// and the trial.
fn slowest_after(trial: Rung?, best: Rung, rungs: [Rung], time: Duration) -> Rung? {
  spare = time - try best.attempt_time
  speed = min(best.bits_per_second, (trial else best).bits_per_second)
  slower = rungs.filter(rung => rung.bits_per_second < speed and rung.fits(spare))
  slower.min_by(rung => rung.bits_per_second)
}

// Returns the most reliable mode that's more reliable than the best, and fits after one attempt in
// that. It may be the rescue, but can't take the rescue's time.
fn most_reliable_after(best: Rung, rescue: Rung?, rungs: [Rung], time: Duration) -> Rung? {
  proved require if rescue is some(rung) { fits_after(best, rung, time) }

  claim if result is some(rung) { rungs.has(rung) and fits_after(best, rung, time) }
  claim every other in rungs {
    if best.attempt_time is some(first)
        and other.fits(time - first - (rescue?.attempt_time else 0s)) {
      other.stats.success_ppm <= (result else best).stats.success_ppm
    }
  }

  spare = time - try best.attempt_time
  unclaimed = spare - (rescue?.attempt_time else 0s)
  more_reliable = rungs.filter(
    rung => reliability(rung) > reliability(best) and (rung == rescue or rung.fits(unclaimed))
  )
  more_reliable.max_by(reliability)
}

fn reliability(rung: Rung) -> (Int, Int) { (rung.stats.success_ppm, -rung.bits_per_second) }

fn Chain.has_mode(self, mode: Int) -> Bool { @steps.any(step => step.mode == mode) }

fn Chain.has_room(self, rung: Rung, limit: Duration) -> Bool { rung.fits(limit - @worst_case) }

fn Chain.can_add(self, rung: Rung, limit: Duration) -> Bool {
  @has_room(rung, limit) and not @has_mode(rung.mode)
}

// The time to set aside for a rung, which is one attempt until it has its step.
fn Chain.time_owed(self, wanted: Rung?) -> Duration {
  if wanted is some(rung) and not @has_mode(rung.mode) {
    rung.attempt_time else panic("a rung that fits has an attempt time")
  } else {
    0s
  }
}

// When a rung's attempts have to end, so that the rescue can still end within the limit.
fn Chain.limit_for(self, rung: Rung, rescue: Rung?, limit: Duration) -> Duration {
  if rung == rescue { limit } else { limit - @time_owed(rescue) }
}

// Adds as many attempts as end within the limit, up to the most. A mode gets only one step.
fn Chain.add(edit self, rung: Rung, most: Attempts, limit: Duration) {
  claim @worst_case <= max(old @worst_case, limit)
  claim @is_sample == old @is_sample and @is_head_start == old @is_head_start
  claim (old @steps).is_prefix_of(@steps)
  claim every mode: Int {
    if (old self).has_mode(mode) { @has_mode(mode) }
  }

  claim if (old self).can_add(rung, limit) {
    @steps.last() is some(step)
      and @steps == old @steps + [step]
      and is_step_of(step, rung)
      and step.attempts <= most
      and (step.attempts == most or step.attempt_time > limit - @worst_case)
  } else {
    self == old self
  }

  if not @can_add(rung, limit) { return }
  attempt_time = rung.attempt_time else panic("a rung that fits has an attempt time")
  attempts = min(most, (limit - @worst_case) / attempt_time)
  @steps.push(Step { mode: rung.mode, attempts, attempt_time })
  @worst_case += attempt_time * attempts
}

spec fn is_step_of(step: Step, rung: Rung) -> Bool {
  step.mode == rung.mode and rung.attempt_time == step.attempt_time
}

spec fn fits_after(best: Rung, other: Rung, time: Duration) -> Bool {
  other != best and best.attempt_time is some(first) and other.fits(time - first)
}

// Whether the allowance holds an attempt in this rung, and then one in the best, which is another.
pub spec fn leaves_room_for_best(rung: Rung, rungs: [Rung], allowance: Duration) -> Bool {
  best_that_fits(rungs, allowance) is some(best) and fits_after(rung, best, allowance)
}

// Whether steps were only added at the end, from these rungs and within these limits.
spec fn Chain.extends(self, before: Chain, rungs: [Rung], most: Int, limit: Duration) -> Bool {
  @is_sample == before.is_sample
    and @is_head_start == before.is_head_start
    and @worst_case <= max(before.worst_case, limit)
    and before.steps.is_prefix_of(@steps)
    and (every mode: Int {
      if before.has_mode(mode) { @has_mode(mode) }
    })
    and every at in before.steps.size..@steps.size {
      @steps[at].attempts <= most and any rung in rungs { is_step_of(@steps[at], rung) }
    }
}

// Whether each step but a trial has the most attempts, or else another would end past the limit.
spec fn Chain.has_all_retries(self, most: Int, limit: Duration) -> Bool {
  every at, step in @steps {
    (has_trial(self) and at == 0)
      or step.attempts == most
      or step.attempt_time > limit - @worst_case
  }
}

// Whether no rung that's slower than all of the chain's would fit in the time left over.
pub spec fn has_last_resort(chain: Chain, rungs: [Rung], limit: Duration) -> Bool {
  every other in rungs {
    if chain.has_room(other, limit) {
      any rung in rungs {
        chain.has_mode(rung.mode) and rung.bits_per_second <= other.bits_per_second
      }
    }
  }
}

// What's left of the allowance after the trial, if there is one, and one attempt in the next step.
pub spec fn spare_time(chain: Chain, allowance: Duration) -> Duration {
  first = chain.steps.get(0)?.attempt_time else 0s
  second = chain.steps.get(1)?.attempt_time else 0s
  if has_trial(chain) { allowance - first - second } else { allowance - first }
}

// Whether the chain has a mode that's as reliable as any rung that fits this time.
pub spec fn has_most_reliable(chain: Chain, rungs: [Rung], time: Duration) -> Bool {
  every other in rungs {
    if other.fits(time) {
      any rung in rungs {
        chain.has_mode(rung.mode) and rung.stats.success_ppm >= other.stats.success_ppm
      }
    }
  }
}

// Whether the chain has a mode that's as slow as any rung that fits this time, and one that's as
// reliable as any that fits beside it.
pub spec fn has_slowest_then_most_reliable(chain: Chain, rungs: [Rung], time: Duration) -> Bool {
  any rung in rungs {
    chain.has_mode(rung.mode)
      and is_as_slow_as_any(rung, rungs, time)
      and has_most_reliable(chain, rungs, time_beside(chain, rung.mode, rung.attempt_time, time))
  }
}

pub spec fn is_as_slow_as_any(rung: Rung, rungs: [Rung], time: Duration) -> Bool {
  every other in rungs {
    if other.fits(time) { rung.bits_per_second <= other.bits_per_second }
  }
}

// What an attempt in this mode leaves of `spare_time`, which has already allowed for the
// trial and the best.
pub spec fn time_beside(
  chain: Chain,
  mode: Int,
  attempt_time: Duration?,
  time: Duration,
) -> Duration {
  is_allowed_for =
    chain.steps.get(0)?.mode == mode or (has_trial(chain) and chain.steps.get(1)?.mode == mode)
  if is_allowed_for { time } else { time - (attempt_time else 0s) }
}

// Whether the second step is the best of the other rungs that fit after the first, if any do.
pub spec fn has_best_behind_trial(chain: Chain, rungs: [Rung], allowance: Duration) -> Bool {
  chain.steps.size > 0 and every other in rungs {
    if other.mode != chain.steps[0].mode and other.fits(allowance - chain.steps[0].attempt_time) {
      chain.steps.size > 1 and any rung in rungs {
        rung.mode == chain.steps[1].mode and not other.outperforms(rung)
      }
    }
  }
}
