// Sending modes, and how long one attempt in a mode takes.

const micros_per_second = 1_000_000
const picos_per_micro = 1_000_000

pub type BitsPerSecond = Int where it >= 1
pub type Overhead = Duration where it >= 0s
pub type AttemptTime = Duration where it > 0s

// The overhead is all the time that an attempt can take apart from the message's own bits, such as
// the preamble, the wait for an acknowledgment and any pause before the next attempt.
pub data Mode { bits_per_second: BitsPerSecond, overhead: Overhead = 0s }

// Returns the time of one attempt, rounded up, or none if it's too long for a Duration.
pub fn Mode.attempt_time(self, size: Size) -> AttemptTime? {
  claim every time: Duration {
    (result is some(needed) and needed <= time) == fits(self, size, time)
  }

  picos = attempt_picoseconds(self, size)
  try Duration.checked_from_micros(try Int.of((picos + picos_per_micro - 1) / picos_per_micro))
}

// The upper end is above what the largest Size takes at one bit a second.
pub type Picoseconds = i128 where 1 <= it <= 1 << 100

// Returns the time of one attempt, rounded up. Modes are compared in this unit, because on an
// optical link they may all take less than the microsecond that a Duration counts.
pub fn attempt_picoseconds(mode: Mode, size: Size) -> Picoseconds {
  claim is_long_enough(mode, size, result, 1_000_000)
  claim not is_long_enough(mode, size, result - 1, 1_000_000)
  claim every time: Duration {
    fits(mode, size, time) == (result <= time.micros() * 1_000_000)
  }

  speed = i128(mode.bits_per_second)
  on_air = (i128(size) * 8 * micros_per_second * picos_per_micro + speed - 1) / speed
  max(i128(mode.overhead.micros()) * picos_per_micro + on_air, 1)
}

// Whether one attempt is over within this time.
pub spec fn fits(mode: Mode, size: Int, time: Duration) -> Bool {
  is_long_enough(mode, size, time.micros(), 1)
}

// Whether this many ticks are enough for the mode's overhead and then all of the message's bits.
// Even an empty message with no overhead needs one tick.
spec fn is_long_enough(mode: Mode, size: Int, ticks: Int, ticks_per_micro: Int) -> Bool {
  on_air = ticks - mode.overhead.micros() * ticks_per_micro
  ticks >= 1 and on_air * mode.bits_per_second >= 8 * size * 1_000_000 * ticks_per_micro
}
