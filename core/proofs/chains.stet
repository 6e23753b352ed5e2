// Terms and lemmas that only the proof of `build` uses.

part of chains

// Whether this draft could come from an earlier one, by setting time aside and adding steps.
spec fn Draft.follows(self, before: Draft) -> Bool {
  identical(@rungs, before.rungs)
    and @allowance == before.allowance
    and @attempts_per_mode == before.attempts_per_mode
    and @chain.is_sample == before.chain.is_sample
    and @chain.is_head_start == before.chain.is_head_start
    and @time_left <= before.time_left
    and before.chain.steps.is_prefix_of(@chain.steps)
    and (every mode: Int {
      if before.chain.has_mode(mode) { @chain.has_mode(mode) }
    })
    and every rung in @rungs {
      if @can_use(rung) { before.can_use(rung) }
    }
}

// Whether this is the slowest usable rung among the first few, or the earlier of two as slow.
spec fn Draft.is_slowest_of(self, found: Rung?, count: Int) -> Bool {
  if found is some(rung) {
    any at in 0..count {
      @rungs[at] == rung and @can_use(rung) and every other in 0..count {
        if @can_use(@rungs[other]) {
          rung.bits_per_second < @rungs[other].bits_per_second
            or (rung.bits_per_second == @rungs[other].bits_per_second and at <= other)
        }
      }
    }
  } else {
    every other in 0..count { not @can_use(@rungs[other]) }
  }
}

// In a new draft, the highest ranked mode is the best, or else the best of those behind the trial.
proof fn highest_ranked_is_best(draft: Draft, trial: Trial?) {
  spec best = draft.highest_ranked()

  require draft.set_aside.is_empty()
  require if trial?.rung is some(rung) {
    draft.chain.steps.size == 1
      and is_step_of(draft.chain.steps[0], rung)
      and draft.chain.steps[0].attempts == 1
      and draft.rungs.has(rung)
  } else {
    draft.chain.steps.is_empty()
  }

  claim if trial is none { best == best_that_fits(draft.rungs, draft.allowance) }
  claim if trial?.rung is some(rung) and leaves_room_for_best(rung, draft.rungs, draft.allowance) {
    best == best_that_fits(draft.rungs, draft.allowance)
  }

  claim every other in draft.rungs {
    if is_ranked(draft.rungs) and draft.can_add(other) {
      best is some(rung) and not other.outperforms(rung)
    }
  }
}

// Once each mode that had time set aside has its step, the time left is the chain's time left over.
proof fn nothing_is_set_aside(draft: Draft) {
  require every mode: Int { not draft.has_time_set_aside(mode) }

  claim draft.time_left == draft.allowance - draft.chain.worst_case

  if draft.set_aside.first() is some(step) { prove draft.has_time_set_aside(step.mode) }
}
