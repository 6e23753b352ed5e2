// Ranks a link's modes by useful throughput, for one size of message.

import ./history { History, Stats, perfect }
import ./modes { AttemptTime, BitsPerSecond, Mode, Picoseconds, attempt_picoseconds }

// Longer than any real time per delivery.
const never_delivers: i128 = 1 << 121

// One mode as a way to send one message.
pub data Rung {
  mode: Int,
  bits_per_second: BitsPerSecond,
  attempt_picoseconds: Picoseconds,
  attempt_time: AttemptTime?,
  stats: Stats,
}

// Returns a rung for each mode, best first.
pub fn rank(modes: [Mode], history: History, size: Size) -> List<Rung> {
  require history.mode_count() == modes.size

  claim every rung in result {
    0 <= rung.mode < modes.size and rung == rung_for(modes, history, size, rung.mode)
  }

  claim every mode in 0..modes.size { result.has(rung_for(modes, history, size, mode)) }
  claim every i in 0..result.size {
    every j in i..result.size {
      result[i].time_per_delivery() <= result[j].time_per_delivery()
    }
  }

  var rungs = List.filled_by(modes.size, mode => rung_for(modes, history, size, mode))

  // Among modes that aren't known to deliver, an untried one is the better hope. Any other tie goes
  // to the slower mode, as the sturdier.
  rungs.sort_by(rung => (rung.time_per_delivery(), rung.is_dead(), rung.bits_per_second))
  rungs
}

// The rungs come best first.
pub fn best_that_fits(rungs: [Rung], allowance: Duration) -> Rung? {
  rungs.first_where(rung => rung.fits(allowance))
}

pub fn rung_for(modes: [Mode], history: History, size: Size, mode: Int) -> Rung {
  require 0 <= mode < modes.size, history.mode_count() == modes.size

  Rung {
    mode,
    bits_per_second: modes[mode].bits_per_second,
    attempt_picoseconds: attempt_picoseconds(modes[mode], size),
    attempt_time: modes[mode].attempt_time(size),
    stats: history.stats(mode),
  }
}

// Returns the picoseconds that are spent for each message that gets through. The shortest has the
// best throughput, and unlike throughput, this also ranks modes for an empty message.
pub fn Rung.time_per_delivery(self) -> i128 {
  if @stats.success_ppm == 0 { return never_delivers }
  @attempt_picoseconds * perfect / @stats.success_ppm
}

pub fn Rung.fits(self, time: Duration) -> Bool { @attempt_time is some(needed) and needed <= time }

fn Rung.is_dead(self) -> Bool { @stats.attempts > 0 and @stats.success_ppm == 0 }

pub spec fn is_ranked(rungs: [Rung]) -> Bool {
  (every rung in rungs { is_timed(rung) }) and every i in 0..rungs.size {
    every j in i..rungs.size { rungs[i].time_per_delivery() <= rungs[j].time_per_delivery() }
  }
}

// Whether the rung's two times agree.
spec fn is_timed(rung: Rung) -> Bool {
  every time: Duration {
    rung.fits(time) == (rung.attempt_picoseconds <= time.micros() * 1_000_000)
  }
}
