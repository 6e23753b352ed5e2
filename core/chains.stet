// Builds a message's fallback chain from the ranked modes.

import ./ranking { Rung, best_that_fits, is_ranked }

pub type Attempts = Int where it >= 1

// Try this mode up to this many times. Each attempt takes at most attempt_time.
pub data Step { mode: Int, attempts: Attempts, attempt_time: Duration }

// Go through the steps in order, and stop at the first delivery. The worst case is the time that
// it takes if every attempt is needed.
pub type Chain {
  pub readonly steps: List<Step> = [],
  pub readonly worst_case: Duration = 0s,
  // Whether the first step is a single attempt that tries out a mode other than the best.
  pub readonly is_sample: Bool = false,
}
  claim @worst_case >= 0s
  claim @steps.all_distinct(step => step.mode)
  claim @worst_case.micros() == @steps.sum(step => step.attempts * step.attempt_time.micros())

// The rungs come best first. The chain is empty if none of them fits.
pub fn build(
  rungs: [Rung],
  sample: Rung?,
  allowance: Duration,
  attempts_per_mode: Attempts,
) -> Chain {
  proved require rungs.all_distinct(rung => rung.mode)
  proved require if sample is some(rung) { rungs.has(rung) and rung.fits(allowance) }

  claim result.steps.is_empty() or result.worst_case <= allowance
  claim every step in result.steps {
    any rung in rungs { is_step_of(step, rung) }
  }

  claim result.steps.size <= 4
  claim every step in result.steps { step.attempts <= attempts_per_mode }
  claim result.has_all_retries(attempts_per_mode, allowance)
  claim has_last_resort(result, rungs, allowance)
  claim has_safest(result, rungs, time_after_best(result, allowance))
  claim if is_ranked(rungs) and result.is_sample {
    has_best_behind_sample(result, rungs, allowance)
  }

  claim result.is_sample == (sample is not none)
  claim if sample is some(rung) {
    result.steps.first() is some(step) and is_step_of(step, rung) and step.attempts == 1
  } else if best_that_fits(rungs, allowance) is some(rung) {
    result.steps.first() is some(step) and is_step_of(step, rung)
  }

  var chain = Chain { is_sample: sample is not none }
  if sample is some(rung) { chain.add(rung, 1, allowance) }
  unused = rungs.filter(rung => not chain.has_mode(rung.mode))
  best = best_that_fits(unused, allowance - chain.worst_case) else return chain

  prove if sample is none { unused == rungs }

  spec lead = chain.steps.size
  spec left = allowance - chain.worst_case - (best.attempt_time else 0s)
  chain.add_best_to_safest(best, unused, attempts_per_mode, allowance)
  prove if sample is some(rung) { chain.has_mode(rung.mode) }
  prove has_safest(chain, rungs, left)
  chain.add_last_resort(rungs, attempts_per_mode, allowance)
  prove chain.steps.size > lead and is_step_of(chain.steps[lead], best)
  prove if sample is some(rung) { is_step_of(chain.steps[0], rung) }
  prove time_after_best(chain, allowance) == left
  chain
}

// Adds the best of the unused modes, the runner-up and the safest.
fn Chain.add_best_to_safest(
  edit self,
  best: Rung,
  unused: [Rung],
  most: Attempts,
  allowance: Duration,
) {
  proved require unused.all_distinct(rung => rung.mode), unused.has(best)
  proved require every rung in unused { not @has_mode(rung.mode) }
  proved require @has_room(best, allowance), @steps.size == if @is_sample { 1 } else { 0 }

  spec lead = (old @steps).size
  spec left = allowance - old @worst_case - (best.attempt_time else 0s)

  claim @extends(old self, unused, most, allowance)
  claim lead < @steps.size <= 3 and is_step_of(@steps[lead], best)
  claim @has_all_retries(most, allowance)
  claim has_safest(self, unused, left)

  // One attempt in a safer mode is worth more than another in the one that has just failed, so its
  // time is set aside before the best mode gets a second.
  safest = safest_after(best, unused, allowance - @worst_case)
  early_limit = allowance - (safest?.attempt_time else 0s)
  @add(best, most, early_limit)
  prove @has_all_retries(most, early_limit)
  prove if safest is some(rung) { @can_add(rung, allowance) }

  // A sample takes the runner-up's place, so that a chain never has more than four steps. The
  // safest mode may itself be the runner-up, and then a worse one shouldn't go before it.
  runner_up = unused.first_where(rung => rung == safest or @can_add(rung, early_limit))
  if not @is_sample and runner_up is some(rung) and rung != safest { @add(rung, most, early_limit) }

  prove @has_all_retries(most, early_limit)
  prove if safest is some(rung) { @can_add(rung, allowance) }
  if safest is some(rung) { @add(rung, most, allowance) }
  prove unused.has(safest else best) and @has_mode((safest else best).mode)
}

// The rates lag behind a sudden fade, so the last resort goes by speed alone.
fn Chain.add_last_resort(edit self, rungs: [Rung], most: Attempts, allowance: Duration) {
  claim @extends(old self, rungs, most, allowance) and @steps.size <= (old @steps).size + 1
  claim if (old self).has_all_retries(most, allowance) { @has_all_retries(most, allowance) }
  claim has_last_resort(self, rungs, allowance)

  usable = rungs.filter(rung => @has_mode(rung.mode) or @has_room(rung, allowance))
  if usable.min_by(rung => rung.bits_per_second) is some(slowest) { @add(slowest, most, allowance) }
}

// Returns the safest mode that's safer than the best, and fits after one attempt in that.
fn safest_after(best: Rung, rungs: [Rung], time: Duration) -> Rung? {
  claim if result is some(rung) {
    rungs.has(rung)
      and rung != best
      and best.attempt_time is some(first)
      and rung.fits(time - first)
  }

  claim every other in rungs {
    if best.attempt_time is some(first) and other.fits(time - first) {
      other.stats.success_ppm <= (result else best).stats.success_ppm
    }
  }

  left = time - try best.attempt_time
  safer = rungs.filter(rung => safety(rung) > safety(best) and rung.fits(left))
  safer.max_by(safety)
}

fn safety(rung: Rung) -> (Int, Int) { (rung.stats.success_ppm, -rung.bits_per_second) }

fn Chain.has_mode(self, mode: Int) -> Bool { @steps.any(step => step.mode == mode) }

fn Chain.has_room(self, rung: Rung, limit: Duration) -> Bool { rung.fits(limit - @worst_case) }

fn Chain.can_add(self, rung: Rung, limit: Duration) -> Bool {
  @has_room(rung, limit) and not @has_mode(rung.mode)
}

// Adds as many attempts as end within the limit, up to the most. A mode gets only one step.
fn Chain.add(edit self, rung: Rung, most: Attempts, limit: Duration) {
  claim @worst_case <= max(old @worst_case, limit)
  claim @is_sample == old @is_sample
  claim (old @steps).is_prefix_of(@steps)
  claim every mode: Int {
    if (old self).has_mode(mode) { @has_mode(mode) }
  }

  claim if (old self).can_add(rung, limit) {
    @steps.last() is some(step)
      and @steps == old @steps + [step]
      and is_step_of(step, rung)
      and step.attempts <= most
      and (step.attempts == most or step.attempt_time > limit - @worst_case)
  } else {
    self == old self
  }

  if not @can_add(rung, limit) { return }
  attempt_time = rung.attempt_time else panic("a rung that fits has an attempt time")
  attempts = min(most, (limit - @worst_case) / attempt_time)
  @steps.push(Step { mode: rung.mode, attempts, attempt_time })
  @worst_case += attempt_time * attempts
}

spec fn is_step_of(step: Step, rung: Rung) -> Bool {
  step.mode == rung.mode and rung.attempt_time == step.attempt_time
}

// Whether steps were only added at the end, from these rungs and within these limits.
spec fn Chain.extends(self, before: Chain, rungs: [Rung], most: Int, limit: Duration) -> Bool {
  @is_sample == before.is_sample
    and @worst_case <= max(before.worst_case, limit)
    and before.steps.is_prefix_of(@steps)
    and (every mode: Int {
      if before.has_mode(mode) { @has_mode(mode) }
    })
    and every at in before.steps.size..@steps.size {
      @steps[at].attempts <= most and any rung in rungs { is_step_of(@steps[at], rung) }
    }
}

// Whether each step but a sample has the most attempts, or else another would end past the limit.
spec fn Chain.has_all_retries(self, most: Int, limit: Duration) -> Bool {
  every at, step in @steps {
    (@is_sample and at == 0) or step.attempts == most or step.attempt_time > limit - @worst_case
  }
}

// Whether no rung that's slower than all of the chain's would fit in the time left over.
pub spec fn has_last_resort(chain: Chain, rungs: [Rung], limit: Duration) -> Bool {
  every other in rungs {
    if chain.has_room(other, limit) {
      any rung in rungs {
        chain.has_mode(rung.mode) and rung.bits_per_second <= other.bits_per_second
      }
    }
  }
}

// What's left of the allowance after the sample, if there is one, and one attempt in the next step.
pub spec fn time_after_best(chain: Chain, allowance: Duration) -> Duration {
  first = chain.steps.get(0)?.attempt_time else 0s
  second = chain.steps.get(1)?.attempt_time else 0s
  if chain.is_sample { allowance - first - second } else { allowance - first }
}

// Whether the chain has a mode that's as reliable as any rung that fits this time.
pub spec fn has_safest(chain: Chain, rungs: [Rung], time: Duration) -> Bool {
  every other in rungs {
    if other.fits(time) {
      any rung in rungs {
        chain.has_mode(rung.mode) and rung.stats.success_ppm >= other.stats.success_ppm
      }
    }
  }
}

// Whether the second step is the best of the other rungs that fit after the first, if any do.
pub spec fn has_best_behind_sample(chain: Chain, rungs: [Rung], allowance: Duration) -> Bool {
  chain.steps.size > 0 and every other in rungs {
    if other.mode != chain.steps[0].mode and other.fits(allowance - chain.steps[0].attempt_time) {
      chain.steps.size > 1 and any rung in rungs {
        rung.mode == chain.steps[1].mode and not other.outperforms(rung)
      }
    }
  }
}
