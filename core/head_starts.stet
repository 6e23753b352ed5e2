// Picks a mode that a link hasn't tried, but that's expected to do better than its best.

import ./history { PartsPerMillion }
import ./ranking { Rung }

// A rung, and the success rate that's expected of it.
pub data Prospect { rung: Rung, expected_ppm: PartsPerMillion }

// Returns the mode that gets a head start, if any qualifies. The prospects are in ranking order.
pub fn choose(prospects: [Prospect], allowance: Duration) -> Rung? {
  best = try prospects.first_where(prospect => prospect.rung.fits(allowance))
  var chosen: Prospect? = none
  for prospect in prospects {
    if not prospect.qualifies(best, allowance) { continue }
    if chosen is some(rival) and not prospect.goes_before(rival) { continue }
    chosen = prospect
  }

  chosen?.rung
}

fn Prospect.qualifies(self, best: Prospect, allowance: Duration) -> Bool {
  not @rung.is_tried()
    and @outperforms(best)
    and @rung.attempt_time is some(time)
    and best.rung.fits(allowance - time)
}

fn Prospect.goes_before(self, other: Prospect) -> Bool {
  if @outperforms(other) or other.outperforms(self) { return @outperforms(other) }
  (@rung.bits_per_second, @rung.mode) < (other.rung.bits_per_second, other.rung.mode)
}

// This is `Rung.outperforms`, for expected rates.
fn Prospect.outperforms(self, other: Prospect) -> Bool {
  @expected_ppm * other.rung.attempt_picoseconds > other.expected_ppm * @rung.attempt_picoseconds
}
