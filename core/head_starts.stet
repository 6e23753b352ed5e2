// Picks a mode that a link hasn't tried, but that's expected to do better than its best.

import ./history { PartsPerMillion }
import ./ranking { Rung }

// A rung, and the success rate that's expected of it.
pub data Prospect { rung: Rung, expected_ppm: PartsPerMillion }

// Returns the mode that gets a head start, if any qualifies. The prospects are in ranking order.
pub fn choose(prospects: [Prospect], allowance: Duration) -> Rung? {
  claim if best_prospect(prospects, allowance) is some(first) {
    if result is some(rung) {
      any winner in prospects {
        winner.rung == rung and is_choice(winner, prospects, first, allowance)
      }
    } else {
      is_choice(none, prospects, first, allowance)
    }
  } else {
    result is none
  }

  best = try best_prospect(prospects, allowance)
  var chosen: Prospect? = none
  for at, prospect in prospects {
    invariant is_choice(chosen, prospects[..at], best, allowance)
    invariant if chosen is some(winner) { prospects.has(winner) }

    if not prospect.qualifies(best, allowance) { continue }
    if chosen is some(rival) and not prospect.goes_before(rival) { continue }
    chosen = prospect
  }

  chosen?.rung
}

// The best mode goes by the link's own ranking, whatever is expected of it.
pub fn best_prospect(prospects: [Prospect], allowance: Duration) -> Prospect? {
  prospects.first_where(prospect => prospect.rung.fits(allowance))
}

pub fn Prospect.qualifies(self, best: Prospect, allowance: Duration) -> Bool {
  not @rung.is_tried()
    and @outperforms(best)
    and @rung.attempt_time is some(time)
    and best.rung.fits(allowance - time)
}

pub fn Prospect.goes_before(self, other: Prospect) -> Bool {
  if @outperforms(other) or other.outperforms(self) { return @outperforms(other) }
  (@rung.bits_per_second, @rung.mode) < (other.rung.bits_per_second, other.rung.mode)
}

// This is `Rung.outperforms`, for expected rates.
fn Prospect.outperforms(self, other: Prospect) -> Bool {
  @expected_ppm * other.rung.attempt_picoseconds > other.expected_ppm * @rung.attempt_picoseconds
}

// Whether this one qualifies and no other that does goes before it, or else none qualifies.
spec fn is_choice(
  chosen: Prospect?,
  prospects: [Prospect],
  best: Prospect,
  allowance: Duration,
) -> Bool {
  (if chosen is some(winner) { winner.qualifies(best, allowance) }) and every other in prospects {
    if other.qualifies(best, allowance) { chosen is some(winner) and not other.goes_before(winner) }
  }
}
