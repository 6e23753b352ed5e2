// What `plan` claims of a chain's steps.

part of ladder

// Each step has all the time that its mode needs and no more, and together they fit the allowance.
spec fn Ladder.ends_in_time(self, size: Size, allowance: Duration, chain: Chain) -> Bool {
  (every step in chain.steps {
    0 <= step.mode < @modes.size
      and fits(@modes[step.mode], size, step.attempt_time)
      and @modes[step.mode].attempt_time(size) == step.attempt_time
  }) and chain.steps.sum(step => step.attempts * step.attempt_time.micros()) <= allowance.micros()
}

// There are one to four steps, in different modes. Apart from a trial, each has as many attempts as
// the options allow, unless there's no time left for another.
spec fn Ladder.has_right_attempts(self, allowance: Duration, chain: Chain) -> Bool {
  1 <= chain.steps.size <= 4
    and chain.steps.all_distinct(step => step.mode)
    and (every step in chain.steps { step.attempts <= @options.attempts_per_mode })
    and every at, step in chain.steps {
      (has_trial(chain) and at == 0)
        or step.attempts == @options.attempts_per_mode
        or step.attempt_time > allowance - chain.worst_case
    }
}

// A trial is never in the best mode, and has the best of the others behind it. Every other chain
// starts in the best mode.
spec fn Ladder.puts_best_first(
  self,
  peer: Peer,
  size: Size,
  allowance: Duration,
  chain: Chain,
) -> Bool {
  has_trial(chain) != @is_best(peer, size, allowance, chain.steps[0].mode)
    and if has_trial(chain) { @has_best_behind_trial(peer, size, allowance, chain) }
}

// The chain has the most reliable mode and its last resort. In trouble, the last resort has the
// first call on the spare time.
spec fn Ladder.has_fallbacks(
  self,
  peer: Peer,
  size: Size,
  allowance: Duration,
  chain: Chain,
) -> Bool {
  spare = chains.spare_time(chain, allowance)
  @has_last_resort(size, allowance, chain)
    and if @is_in_trouble(peer, size) {
      @has_slowest_then_most_reliable(peer, size, spare, chain)
    } else {
      @has_most_reliable(peer, size, spare, chain)
    }
}

// Whether the second step is the best of the other modes that fit after the first, if any do.
spec fn Ladder.has_best_behind_trial(
  self,
  peer: Peer,
  size: Size,
  allowance: Duration,
  chain: Chain,
) -> Bool {
  opaque

  chain.steps.size > 0 and every other, mode in @modes {
    if other != chain.steps[0].mode and fits(mode, size, allowance - chain.steps[0].attempt_time) {
      chain.steps.size > 1 and @is_as_good(peer, size, chain.steps[1].mode, other)
    }
  }
}

// Whether the chain has a mode that's as reliable as any that fits this time.
spec fn Ladder.has_most_reliable(
  self,
  peer: Peer,
  size: Size,
  time: Duration,
  chain: Chain,
) -> Bool {
  opaque

  every other, mode in @modes {
    if fits(mode, size, time) {
      any step in chain.steps {
        @stats_of(peer, size, step.mode).success_ppm >= @stats_of(peer, size, other).success_ppm
      }
    }
  }
}

// Whether the chain has a mode that's as slow as any that fits this time, and one that's as
// reliable as any that fits beside it.
spec fn Ladder.has_slowest_then_most_reliable(
  self,
  peer: Peer,
  size: Size,
  time: Duration,
  chain: Chain,
) -> Bool {
  opaque

  any step in chain.steps {
    @has_most_reliable(
      peer,
      size,
      chains.time_beside(chain, step.mode, step.attempt_time, time),
      chain,
    )
      and every mode in @modes {
        if fits(mode, size, time) { @modes[step.mode].bits_per_second <= mode.bits_per_second }
      }
  }
}

// Whether no mode that's slower than all of the chain's would fit in the time left over.
spec fn Ladder.has_last_resort(self, size: Size, allowance: Duration, chain: Chain) -> Bool {
  opaque

  every mode in @modes {
    if fits(mode, size, allowance - chain.worst_case) {
      any step in chain.steps { @modes[step.mode].bits_per_second <= mode.bits_per_second }
    }
  }
}
