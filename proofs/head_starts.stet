// A head start is chosen among prospects. These lemmas restate that choice for the ladder's modes.

part of ladder

// This is why there's no need to look for a head start without a hint or borrowing.
proof fn head_start_needs_a_source<Peer: Key + Copy + Owned>(
  ladder: Ladder<Peer>,
  peer: Peer,
  size: Size,
  allowance: Duration,
) {
  claim if ladder.any_qualifies(peer, size, allowance) {
    ladder.options.borrowing or ladder.hints.has(peer)
  }
}

// Whether these are the rungs, in order, each with its expected rate.
spec fn Ladder.has_prospects(
  self,
  peer: Peer,
  size: Size,
  rungs: [Rung],
  prospects: [Prospect],
) -> Bool {
  prospects.size == rungs.size and every at, prospect in prospects {
    prospect.rung == rungs[at]
      and prospect.expected_ppm == @expected_rate(peer, size, rungs[at].mode)
  }
}

proof fn prospects_match_modes<Peer: Key + Copy + Owned>(
  ladder: Ladder<Peer>,
  peer: Peer,
  size: Size,
  rungs: [Rung],
  prospects: [Prospect],
  allowance: Duration,
) {
  spec first = best_prospect(prospects, allowance)

  require ladder.is_ranking(peer, size, rungs), ladder.has_prospects(peer, size, rungs, prospects)

  claim first?.rung == best_that_fits(rungs, allowance)
  claim every mode in 0..ladder.modes.size {
    if ladder.qualifies(peer, size, allowance, mode) {
      any prospect in prospects { prospect.rung.mode == mode }
    }
  }

  claim every a in prospects {
    every b in prospects {
      a.goes_before(b) == ladder.is_preferred(peer, size, a.rung.mode, b.rung.mode)
    }
  }

  claim every prospect in prospects {
    ladder.qualifies(peer, size, allowance, prospect.rung.mode)
      == (first is some(best) and prospect.qualifies(best, allowance))
  }

  claim every prospect in prospects {
    if not prospect.rung.is_tried() and prospect.expected_ppm > 0 {
      ladder.is_vouched_for(peer, prospect.rung.mode)
    }
  }

  first_rung_is_best(ladder, peer, size, rungs, allowance)
}

// Whether this is the rung of the prospect that should be chosen, or none if there's none.
spec fn is_chosen(chosen: Rung?, prospects: [Prospect], allowance: Duration) -> Bool {
  best = best_prospect(prospects, allowance) else return chosen is none
  if chosen is some(rung) {
    any winner in prospects {
      winner.rung == rung and is_choice(winner, prospects, best, allowance)
    }
  } else {
    is_choice(none, prospects, best, allowance)
  }
}

// Whether this one qualifies and no other that does goes before it, or else none qualifies.
spec fn is_choice(
  chosen: Prospect?,
  prospects: [Prospect],
  best: Prospect,
  allowance: Duration,
) -> Bool {
  (if chosen is some(winner) { winner.qualifies(best, allowance) }) and every other in prospects {
    if other.qualifies(best, allowance) { chosen is some(winner) and not other.goes_before(winner) }
  }
}

proof fn choice_holds_for_modes<Peer: Key + Copy + Owned>(
  ladder: Ladder<Peer>,
  peer: Peer,
  size: Size,
  rungs: [Rung],
  prospects: [Prospect],
  allowance: Duration,
  chosen: Rung?,
) {
  require ladder.is_ranking(peer, size, rungs), ladder.has_prospects(peer, size, rungs, prospects)
  require is_chosen(chosen, prospects, allowance)

  claim (chosen is not none) == ladder.any_qualifies(peer, size, allowance)
  claim if chosen is some(rung) {
    rungs.has(rung)
      and ladder.wins_head_start(peer, size, allowance, rung.mode)
      and ladder.is_vouched_for(peer, rung.mode)
      and chains.leaves_room_for_best(rung, rungs, allowance)
  }

  prospects_match_modes(ladder, peer, size, rungs, prospects, allowance)
  prove if chosen is some(rung) { ladder.qualifies(peer, size, allowance, rung.mode) }
  prove if chosen is some(rung) {
    every other in prospects {
      if ladder.qualifies(peer, size, allowance, other.rung.mode) {
        not ladder.is_preferred(peer, size, other.rung.mode, rung.mode)
      }
    }
  }

  prove if chosen is some(rung) {
    every other in 0..ladder.modes.size {
      if ladder.qualifies(peer, size, allowance, other) {
        not ladder.is_preferred(peer, size, other, rung.mode)
      }
    }
  }
}
