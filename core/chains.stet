// Builds a message's fallback chain from the ranked modes.

import ./ranking { Rung, best_that_fits }

pub type Attempts = Int where it >= 1

// Try this mode up to this many times. Each attempt takes at most attempt_time.
pub data Step { mode: Int, attempts: Attempts, attempt_time: Duration }

// Go through the steps in order, and stop at the first delivery. The worst case is the time that
// it takes if every attempt is needed.
pub type Chain {
  pub readonly steps: List<Step> = [],
  pub readonly worst_case: Duration = 0s,
  // Whether the first step is a single attempt that tries out a mode other than the best.
  pub readonly is_sample: Bool = false,
}
  claim @worst_case >= 0s
  claim @steps.all_distinct(step => step.mode)
  claim @worst_case.micros() == @steps.sum(step => step.attempts * step.attempt_time.micros())

// The rungs come best first. The chain is empty if none of them fits.
pub fn build(
  rungs: [Rung],
  sample: Rung?,
  allowance: Duration,
  attempts_per_mode: Attempts,
) -> Chain {
  proved require rungs.all_distinct(rung => rung.mode)
  proved require if sample is some(rung) { rungs.has(rung) and rung.fits(allowance) }

  claim result.steps.is_empty() or result.worst_case <= allowance
  claim every step in result.steps {
    any rung in rungs { is_step_of(step, rung) }
  }

  claim result.steps.size <= 4
  claim every step in result.steps { step.attempts <= attempts_per_mode }
  claim result.has_all_retries(attempts_per_mode, allowance)
  claim result.has_last_resort(rungs, allowance)
  claim result.is_sample == (sample is not none)
  claim if sample is some(rung) {
    result.steps.first() is some(step) and is_step_of(step, rung) and step.attempts == 1
  } else if best_that_fits(rungs, allowance) is some(rung) {
    result.steps.first() is some(step) and is_step_of(step, rung)
  }

  var chain = Chain { is_sample: sample is not none }
  if sample is some(rung) { chain.add(rung, 1, allowance) }
  unused = rungs.filter(rung => not chain.has_mode(rung.mode))
  best = best_that_fits(unused, allowance - chain.worst_case) else return chain

  // One attempt in a safer mode is worth more than another in the one that has just failed, so its
  // time is set aside before the best mode gets a second.
  safest = safest_after(best, unused, allowance - chain.worst_case)
  early_limit = allowance - (safest?.attempt_time else 0s)
  chain.add(best, attempts_per_mode, early_limit)
  prove chain.has_all_retries(attempts_per_mode, early_limit)
  prove if safest is some(rung) { chain.can_add(rung, allowance) }

  // A sample takes the runner-up's place, so that a chain never has more than four steps. The
  // safest mode may itself be the runner-up, and then a worse one shouldn't go before it.
  runner_up = unused.first_where(rung => rung == safest or chain.can_add(rung, early_limit))
  if not chain.is_sample and runner_up is some(rung) and rung != safest {
    chain.add(rung, attempts_per_mode, early_limit)
  }

  prove chain.has_all_retries(attempts_per_mode, early_limit)
  prove if safest is some(rung) { chain.can_add(rung, allowance) }
  if safest is some(rung) { chain.add(rung, attempts_per_mode, allowance) }
  prove chain.has_all_retries(attempts_per_mode, allowance)

  // The rates lag behind a sudden fade, so the last resort goes by speed alone.
  usable = rungs.filter(rung => chain.has_mode(rung.mode) or chain.has_room(rung, allowance))
  if usable.min_by(rung => rung.bits_per_second) is some(slowest) {
    prove every other in rungs {
      if chain.has_room(other, allowance) { slowest.bits_per_second <= other.bits_per_second }
    }

    prove rungs.has(slowest)
    chain.add(slowest, attempts_per_mode, allowance)
    prove chain.has_mode(slowest.mode)
  }

  chain
}

// Returns the safest mode that's safer than the best, and fits after one attempt in that.
fn safest_after(best: Rung, rungs: [Rung], time: Duration) -> Rung? {
  claim if result is some(rung) {
    rungs.has(rung)
      and rung != best
      and best.attempt_time is some(first)
      and rung.fits(time - first)
  }

  left = time - try best.attempt_time
  safer = rungs.filter(rung => safety(rung) > safety(best) and rung.fits(left))
  safer.max_by(safety)
}

fn safety(rung: Rung) -> (Int, Int) { (rung.stats.success_ppm, -rung.bits_per_second) }

fn Chain.has_mode(self, mode: Int) -> Bool { @steps.any(step => step.mode == mode) }

fn Chain.has_room(self, rung: Rung, limit: Duration) -> Bool { rung.fits(limit - @worst_case) }

fn Chain.can_add(self, rung: Rung, limit: Duration) -> Bool {
  @has_room(rung, limit) and not @has_mode(rung.mode)
}

// Adds as many attempts as end within the limit, up to the most. A mode gets only one step.
fn Chain.add(edit self, rung: Rung, most: Attempts, limit: Duration) {
  claim @worst_case <= max(old @worst_case, limit)
  claim @is_sample == old @is_sample
  claim if (old self).can_add(rung, limit) {
    @steps.last() is some(step)
      and @steps == old @steps + [step]
      and is_step_of(step, rung)
      and step.attempts <= most
      and (step.attempts == most or step.attempt_time > limit - @worst_case)
  } else {
    self == old self
  }

  if not @can_add(rung, limit) { return }
  attempt_time = rung.attempt_time else panic("a rung that fits has an attempt time")
  attempts = min(most, (limit - @worst_case) / attempt_time)
  @steps.push(Step { mode: rung.mode, attempts, attempt_time })
  @worst_case += attempt_time * attempts
}

spec fn is_step_of(step: Step, rung: Rung) -> Bool {
  step.mode == rung.mode and rung.attempt_time == step.attempt_time
}

// Whether each step but a sample has the most attempts, or else another would end past the limit.
spec fn Chain.has_all_retries(self, most: Int, limit: Duration) -> Bool {
  every at, step in @steps {
    (@is_sample and at == 0) or step.attempts == most or step.attempt_time > limit - @worst_case
  }
}

// Whether no rung that's slower than all of the chain's would fit in the time left over.
spec fn Chain.has_last_resort(self, rungs: [Rung], limit: Duration) -> Bool {
  every other in rungs {
    if @has_room(other, limit) {
      any rung in rungs {
        @has_mode(rung.mode) and rung.bits_per_second <= other.bits_per_second
      }
    }
  }
}
