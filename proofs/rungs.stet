// The core modules make their claims about rungs. These lemmas restate them for the ladder's modes.

part of ladder

// Whether there's one rung for each mode, best first.
spec fn Ladder.is_ranking(self, peer: Peer, size: Size, rungs: [Rung]) -> Bool {
  is_ranked(rungs)
    and rungs.all_distinct(rung => rung.mode)
    and (every rung in rungs { 0 <= rung.mode < @modes.size and @has_rung(peer, size, rung) })
    and (every mode in 0..@modes.size {
      any rung in rungs { rung.mode == mode }
    })
    and every j in 0..rungs.size {
      every i in 0..j { @ranks_above(peer, size, rungs[i].mode, rungs[j].mode) }
    }
}

// Whether a rung holds its mode's own speed, times and results.
spec fn Ladder.has_rung(self, peer: Peer, size: Size, rung: Rung) -> Bool {
  mode = @modes[rung.mode]
  rung.bits_per_second == mode.bits_per_second
    and rung.attempt_picoseconds == attempt_picoseconds(mode, size)
    and rung.attempt_time == mode.attempt_time(size)
    and rung.stats == @stats_of(peer, size, rung.mode)
    and rung.is_failing == @is_failing(peer, size, rung.mode)
    and every time: Duration { rung.fits(time) == fits(mode, size, time) }
}

proof fn first_rung_is_best<Peer: Key + Copy + Owned>(
  ladder: Ladder<Peer>,
  peer: Peer,
  size: Size,
  rungs: [Rung],
  time: Duration,
) {
  require ladder.is_ranking(peer, size, rungs)

  claim every mode in 0..ladder.modes.size {
    ladder.is_best(peer, size, time, mode)
      == (best_that_fits(rungs, time) is some(best) and best.mode == mode)
  }

  claim if best_that_fits(rungs, time) is some(best) {
    every other, mode in ladder.modes {
      if fits(mode, size, time) { ladder.is_as_good(peer, size, best.mode, other) }
    }
  }
}

proof fn sample_could_win<Peer: Key + Copy + Owned>(
  ladder: Ladder<Peer>,
  peer: Peer,
  size: Size,
  rungs: [Rung],
  sample: Rung,
) {
  require ladder.is_ranking(peer, size, rungs), rungs.has(sample)
  require every other in rungs { sampling.could_beat(sample, other) }

  claim every other in 0..ladder.modes.size { ladder.could_beat(peer, size, sample.mode, other) }
}

proof fn fallback_holds_for_modes<Peer: Key + Copy + Owned>(
  ladder: Ladder<Peer>,
  peer: Peer,
  size: Size,
  rungs: [Rung],
  allowance: Duration,
  chain: Chain,
) {
  spec spare = chains.spare_time(chain, allowance)

  require ladder.is_ranking(peer, size, rungs)
  require every step in chain.steps {
    0 <= step.mode < ladder.modes.size
      and ladder.modes[step.mode].attempt_time(size) == step.attempt_time
  }

  require chains.has_last_resort(chain, rungs, allowance)
  require if has_trial(chain) { chains.has_best_behind_trial(chain, rungs, allowance) }

  claim ladder.has_last_resort(size, allowance, chain)
  claim if chains.has_most_reliable(chain, rungs, spare) {
    ladder.has_most_reliable(peer, size, spare, chain)
  }

  claim if chains.has_slowest_then_most_reliable(chain, rungs, spare) {
    ladder.has_slowest_then_most_reliable(peer, size, spare, chain)
  }

  claim if has_trial(chain) { ladder.has_best_behind_trial(peer, size, allowance, chain) }

  prove every time: Duration {
    if chains.has_most_reliable(chain, rungs, time) {
      ladder.has_most_reliable(peer, size, time, chain)
    }
  }

  prove every rung in rungs {
    if chains.is_as_slow_as_any(rung, rungs, spare) {
      every mode in ladder.modes {
        if fits(mode, size, spare) {
          ladder.modes[rung.mode].bits_per_second <= mode.bits_per_second
        }
      }
    }
  }
}

// A mode that's a candidate has a rung that the sampler takes for one too.
proof fn candidate_holds_for_rungs<Peer: Key + Copy + Owned>(
  ladder: Ladder<Peer>,
  peer: Peer,
  size: Size,
  rungs: [Rung],
  allowance: Duration,
) {
  spec sampler = ladder.sampler_of(peer, size)

  require ladder.is_ranking(peer, size, rungs)

  claim every rung in rungs {
    if ladder.is_candidate(peer, size, allowance, rung.mode) {
      best_that_fits(rungs, allowance) is some(best)
        and sampler.is_candidate(rung, best, allowance, ladder.is_in_trouble(peer, size))
    }
  }

  first_rung_is_best(ladder, peer, size, rungs, allowance)
}

proof fn candidate_has_a_rung<Peer: Key + Copy + Owned>(
  ladder: Ladder<Peer>,
  peer: Peer,
  size: Size,
  rungs: [Rung],
  allowance: Duration,
) {
  require ladder.is_ranking(peer, size, rungs)

  claim if ladder.has_candidate(peer, size, allowance) {
    ladder.sampler_of(peer, size).has_candidate(rungs, allowance, ladder.is_in_trouble(peer, size))
  }

  candidate_holds_for_rungs(ladder, peer, size, rungs, allowance)
}

proof fn line_holds_for_modes<Peer: Key + Copy + Owned>(
  ladder: Ladder<Peer>,
  peer: Peer,
  size: Size,
  rungs: [Rung],
  allowance: Duration,
  sample: Rung,
) {
  spec is_in_trouble = ladder.is_in_trouble(peer, size)
  spec request = ladder.request_of(peer, size)

  require ladder.is_ranking(peer, size, rungs)
  require ladder.sampler_of(peer, size).is_first_in_line(sample, rungs, allowance, is_in_trouble)

  claim sample.mode == request or ladder.is_in_turn(peer, size, allowance, sample.mode)
  claim if request is some(mode) and ladder.is_candidate(peer, size, allowance, mode) {
    sample.mode == mode
  }

  candidate_holds_for_rungs(ladder, peer, size, rungs, allowance)
}
