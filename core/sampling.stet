// Decides which of a link's messages are samples, and of which mode.

import random
import ./history { perfect }
import ./ranking { Rung, best_that_fits, is_ranked }

pub type Percent = Int where 0 <= it <= 100

// How many messages after its last sample a failing mode may have a risky one.
const risky_sample_wait = 200

// Each message earns `percent` of credit, and a sample costs 100. Less than one sample's worth can
// be saved, so a long run with nothing to sample isn't followed by a burst.
pub type Sampler {
  pub readonly percent: Percent,
  // How many links were first used before this one. It keeps their samples from coinciding.
  pub readonly link_number: Int,
  pub readonly credit: Credit = 0,
  pub readonly messages: Int = 0,
  // For each mode, the number of the message that last sampled it.
  last_sampled: Map<Int, Int> = Map(),
  // The mode that goes to the front of the line, until it has been sampled.
  pub readonly requested: Int? = none,
}
  claim @messages >= 0 and every _, number in @last_sampled { 1 <= number <= @messages }

pub type Credit = Int where 0 <= it < 100

pub fn Sampler.new(percent: Percent, link_number: Int) -> Sampler {
  Sampler { percent, link_number }
}

pub fn Sampler.request(edit self, mode: Int) { @requested = mode }

// Counts a message, and returns the mode that it should sample, if any. The rungs come best first.
pub fn Sampler.next(
  edit self,
  rungs: [Rung],
  allowance: Duration,
  may_sample: Bool,
  is_in_trouble: Bool,
) -> Rung? {
  claim @percent == old @percent and @link_number == old @link_number
  claim @messages == old @messages + 1
  claim @credit == min(old @credit + @percent - if result is none { 0 } else { 100 }, 99)
  claim if may_sample and old @credit + @percent >= 100 and not (old self).is_put_off() {
    (result is not none) == (old self).has_candidate(rungs, allowance, is_in_trouble)
  }

  claim if (old self).is_put_off() { result is none }
  claim if result is some(rung) { may_sample and rungs.has(rung) and rung.fits(allowance) }
  claim if result is some(rung) {
    best_that_fits(rungs, allowance) is some(best) and rung.mode != best.mode
  }

  claim if is_ranked(rungs) and result is some(rung) {
    every other in rungs { could_beat(rung, other) }
  }

  claim if result is some(rung) and best_that_fits(rungs, allowance) is some(best) {
    not (old self).must_wait(rung, best, allowance, is_in_trouble)
  }

  // The sample is the mode that's first in line, and it alone goes to the back.
  claim if result is some(rung) {
    (old self).is_first_in_line(rung, rungs, allowance, is_in_trouble) and every other: Int {
      other == rung.mode or @last_sample(other) < @last_sample(rung.mode)
    }
  }

  claim if result is some(rung) { @last_sample(rung.mode) == @messages }
  claim every mode: Int {
    (result is some(rung) and rung.mode == mode)
      or @last_sample(mode) == (old self).last_sample(mode)
  }

  claim @requested == if result?.mode == old @requested { none } else { old @requested }

  credit = @credit + @percent
  is_due = may_sample and credit >= 100 and not @is_put_off()
  sample = if is_due { @first_in_line(rungs, allowance, is_in_trouble) } else { none }

  @messages += 1
  if sample is some(rung) {
    @credit = credit - 100
    @last_sampled[rung.mode] = @messages
    if rung.mode == @requested { @requested = none }
  } else {
    @credit = min(credit, 99)
  }

  sample
}

// Whether the next message goes without a sample, even if one has been earned.
pub fn Sampler.is_put_off(self) -> Bool {
  (i128(@messages) + 1) * @percent < 100 + first_delay(@link_number)
    or loses_toss(@link_number, @messages)
}

// How much more than its cost a link has to earn before its first sample. An early one would
// overspend the share. Steps of 2^32 over the golden ratio spread any run of links evenly.
fn first_delay(link_number: Int) -> Credit {
  fraction = u32.wrap(link_number) *% 2_654_435_769
  (Int(fraction) * 100) >> 32
}

// A repeatable coin toss. Evenly spaced samples could keep landing on the same kind of message in
// traffic that has a rhythm, and never try the modes that only fit the other kinds.
fn loses_toss(link_number: Int, message_number: Int) -> Bool {
  var coin = random.stream(link_number, message_number)
  coin.below(2) == 0
}

// The candidates take turns, starting from the quickest. A request only lets one of them jump the
// line, and never makes a mode a candidate or shortens a failing one's wait.
fn Sampler.first_in_line(self, rungs: [Rung], allowance: Duration, is_in_trouble: Bool) -> Rung? {
  claim (result is not none) == @has_candidate(rungs, allowance, is_in_trouble)
  claim if result is some(rung) { rungs.has(rung) and rung.fits(allowance) }
  claim if result is some(rung) {
    best_that_fits(rungs, allowance) is some(best) and rung.mode != best.mode
  }

  claim if is_ranked(rungs) and result is some(rung) {
    every other in rungs { could_beat(rung, other) }
  }

  claim if result is some(rung) { @is_first_in_line(rung, rungs, allowance, is_in_trouble) }
  claim if result is some(rung) and best_that_fits(rungs, allowance) is some(best) {
    not @must_wait(rung, best, allowance, is_in_trouble)
  }

  best = try best_that_fits(rungs, allowance)
  prove every rung in rungs {
    every other in rungs {
      if is_ranked(rungs) and rung.fits(allowance) and could_replace(rung, best) {
        could_beat(rung, other)
      }
    }
  } by {
    beating_the_best_is_enough(rung, best, other)
  }

  candidates = rungs.filter(rung => @is_candidate(rung, best, allowance, is_in_trouble))
  candidates.first_where(rung => rung.mode == @requested)
    else candidates.min_by(rung => (@last_sampled.get(rung.mode) else 0, rung.attempt_picoseconds))
}

// Whether the next message may sample this mode.
pub fn Sampler.is_candidate(
  self,
  rung: Rung,
  best: Rung,
  allowance: Duration,
  is_in_trouble: Bool,
) -> Bool {
  rung.fits(allowance)
    and could_replace(rung, best)
    and not @must_wait(rung, best, allowance, is_in_trouble)
}

// Trouble alone doesn't lift the wait, since it may come from messages that this best can't carry.
fn Sampler.must_wait(
  self,
  rung: Rung,
  best: Rung,
  allowance: Duration,
  is_in_trouble: Bool,
) -> Bool {
  rung.is_failing
    and not (is_in_trouble and best.is_failing)
    and is_risky(rung, best, allowance)
    and @last_sampled.get(rung.mode) is some(number)
    and @messages - number + 1 < risky_sample_wait
}

// Whether a sample would leave no time for an attempt in the best mode.
fn is_risky(sample: Rung, best: Rung, allowance: Duration) -> Bool {
  not (sample.attempt_time is some(time) and best.fits(allowance - time))
}

// Whether perfect delivery would beat the best mode. Its time was rounded up, so a picosecond is
// taken off, or a tie could pass for a win.
fn could_replace(rung: Rung, best: Rung) -> Bool {
  rung.mode != best.mode
    and perfect * (best.attempt_picoseconds - 1)
      >= best.stats.success_ppm * rung.attempt_picoseconds
}

// Messages are numbered from 1, so this is 0 if the mode has never been sampled.
pub spec fn Sampler.last_sample(self, mode: Int) -> Int { @last_sampled.get(mode) else 0 }

// Whether this mode is requested, or else no candidate is requested or was last sampled before
// this one was.
pub spec fn Sampler.is_first_in_line(
  self,
  rung: Rung,
  rungs: [Rung],
  allowance: Duration,
  is_in_trouble: Bool,
) -> Bool {
  best_that_fits(rungs, allowance) is some(best) and every other in rungs {
    if rung.mode != @requested and @is_candidate(other, best, allowance, is_in_trouble) {
      other.mode != @requested and @last_sample(rung.mode) <= @last_sample(other.mode)
    }
  }
}

// Whether some mode that fits could replace the best one that does, and needn't wait.
pub spec fn Sampler.has_candidate(
  self,
  rungs: [Rung],
  allowance: Duration,
  is_in_trouble: Bool,
) -> Bool {
  best_that_fits(rungs, allowance) is some(best)
    and any rung in rungs { @is_candidate(rung, best, allowance, is_in_trouble) }
}

pub spec fn could_beat(rung: Rung, other: Rung) -> Bool {
  perfect * other.attempt_picoseconds > other.stats.success_ppm * rung.attempt_picoseconds
}

// Any other mode is either no better than the best one that fits, or too slow to fit.
proof fn beating_the_best_is_enough(rung: Rung, best: Rung, other: Rung) {
  claim if could_replace(rung, best) and not other.outperforms(best) { could_beat(rung, other) }
  claim if rung.attempt_picoseconds < other.attempt_picoseconds { could_beat(rung, other) }
}
