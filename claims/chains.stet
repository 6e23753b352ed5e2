// What `plan` claims of a chain's steps.

part of ladder

// Whether the second step is the best of the other modes that fit after the first, if any do.
spec fn Ladder.has_best_behind_trial(
  self,
  peer: Peer,
  size: Size,
  allowance: Duration,
  chain: Chain,
) -> Bool {
  opaque

  chain.steps.size > 0 and every other, mode in @modes {
    if other != chain.steps[0].mode and fits(mode, size, allowance - chain.steps[0].attempt_time) {
      chain.steps.size > 1 and @is_as_good(peer, size, chain.steps[1].mode, other)
    }
  }
}

// Whether the chain has a mode that's as reliable as any that fits this time.
spec fn Ladder.has_most_reliable(
  self,
  peer: Peer,
  size: Size,
  time: Duration,
  chain: Chain,
) -> Bool {
  opaque

  every other, mode in @modes {
    if fits(mode, size, time) {
      any step in chain.steps {
        @stats_of(peer, size, step.mode).success_ppm >= @stats_of(peer, size, other).success_ppm
      }
    }
  }
}

// Whether the chain has a mode that's as slow as any that fits this time, and one that's as
// reliable as any that fits beside it.
spec fn Ladder.has_slowest_then_most_reliable(
  self,
  peer: Peer,
  size: Size,
  time: Duration,
  chain: Chain,
) -> Bool {
  opaque

  any step in chain.steps {
    @has_most_reliable(
      peer,
      size,
      chains.time_beside(chain, step.mode, step.attempt_time, time),
      chain,
    )
      and every mode in @modes {
        if fits(mode, size, time) { @modes[step.mode].bits_per_second <= mode.bits_per_second }
      }
  }
}

// Whether no mode that's slower than all of the chain's would fit in the time left over.
spec fn Ladder.has_last_resort(self, size: Size, allowance: Duration, chain: Chain) -> Bool {
  opaque

  every mode in @modes {
    if fits(mode, size, allowance - chain.worst_case) {
      any step in chain.steps { @modes[step.mode].bits_per_second <= mode.bits_per_second }
    }
  }
}
