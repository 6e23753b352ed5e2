// Ranks a link's modes by useful throughput, for one size of message.

import ./history { History, Stats }
import ./modes { AttemptTime, BitsPerSecond, Mode, Picoseconds, attempt_picoseconds }

// One mode as a way to send one message.
pub data Rung {
  mode: Int,
  bits_per_second: BitsPerSecond,
  attempt_picoseconds: Picoseconds,
  attempt_time: AttemptTime?,
  stats: Stats,
  is_failing: Bool,
}

// Returns a rung for each mode, best first.
pub fn rank(modes: [Mode], history: History, size: Size) -> List<Rung> {
  proved require history.mode_count() == modes.size

  claim every rung in result {
    0 <= rung.mode < modes.size and rung == rung_for(modes, history, size, rung.mode)
  }

  claim every mode in 0..modes.size { result.has(rung_for(modes, history, size, mode)) }
  claim result.size == modes.size and result.all_distinct(rung => rung.mode)
  claim is_ranked(result)
  claim every j in 0..result.size {
    every i in 0..j {
      ranks_before(result[i], result[j])
        or (not ranks_before(result[j], result[i]) and result[i].mode < result[j].mode)
    }
  }

  var rungs = List.filled_by(modes.size, mode => rung_for(modes, history, size, mode))
  rungs.sort_with(ranks_before)
  rungs
}

// Among modes that aren't known to deliver, an untried one is the better hope. Any other tie goes
// to the slower mode, as the sturdier.
fn ranks_before(a: Rung, b: Rung) -> Bool {
  if a.outperforms(b) or b.outperforms(a) { return a.outperforms(b) }
  (a.has_zero_rate(), a.bits_per_second) < (b.has_zero_rate(), b.bits_per_second)
}

// The rungs come best first.
pub fn best_that_fits(rungs: [Rung], allowance: Duration) -> Rung? {
  rungs.first_where(rung => rung.fits(allowance))
}

pub fn rung_for(modes: [Mode], history: History, size: Size, mode: Int) -> Rung {
  require 0 <= mode < modes.size, history.mode_count() == modes.size

  Rung {
    mode,
    bits_per_second: modes[mode].bits_per_second,
    attempt_picoseconds: attempt_picoseconds(modes[mode], size),
    attempt_time: modes[mode].attempt_time(size),
    stats: history.stats(mode),
    is_failing: history.is_failing(mode),
  }
}

// Whether this delivers more messages in a given time than the other does. That's each one's
// success rate over its attempt's time, multiplied out so that no division rounds it.
pub fn Rung.outperforms(self, other: Rung) -> Bool {
  @stats.success_ppm * other.attempt_picoseconds > other.stats.success_ppm * @attempt_picoseconds
}

pub fn Rung.fits(self, time: Duration) -> Bool { @attempt_time is some(needed) and needed <= time }

pub fn Rung.is_tried(self) -> Bool { @stats.attempts > 0 }

fn Rung.has_zero_rate(self) -> Bool { @is_tried() and @stats.success_ppm == 0 }

pub spec fn is_ranked(rungs: [Rung]) -> Bool {
  (every rung in rungs { is_timed(rung) }) and every i in 0..rungs.size {
    every j in i..rungs.size { not rungs[j].outperforms(rungs[i]) }
  }
}

// Whether the rung's two times agree.
spec fn is_timed(rung: Rung) -> Bool {
  every time: Duration {
    rung.fits(time) == (rung.attempt_picoseconds <= time.micros() * 1_000_000)
  }
}
