// What `plan` claims of samples, and of requests for them.

part of ladder

// A message is only a sample if it may be and one is due. Sampling never stops: a sample that's due
// is taken if there's a candidate, unless a head start goes ahead of it.
spec fn Ladder.samples_when_due(
  self,
  peer: Peer,
  size: Size,
  allowance: Duration,
  may_sample: Bool,
  chain: Chain,
) -> Bool {
  if may_sample and @is_sample_due(peer, size) {
    has_trial(chain) or not @has_candidate(peer, size, allowance)
  } else {
    not chain.is_sample
  }
}

// A sample is one attempt in a mode that could beat every mode and needn't wait. It's the requested
// mode whenever that's a candidate, and no mode loses its turn except to a request.
spec fn Ladder.samples_right_mode(
  self,
  peer: Peer,
  size: Size,
  allowance: Duration,
  chain: Chain,
) -> Bool {
  if not chain.is_sample { return true }
  mode = chain.steps[0].mode
  request = @request_of(peer, size)
  chain.steps[0].attempts == 1
    and (every other in 0..@modes.size { @could_beat(peer, size, mode, other) })
    and (@has_waited(peer, size, mode) or not @wait_applies(peer, size, allowance, mode))
    and (mode == request or @is_in_turn(peer, size, allowance, mode))
    and if request is some(wanted) and @is_candidate(peer, size, allowance, wanted) {
      mode == wanted
    }
}

// Each message counts and earns its credit. A sample is paid for, uses up a request for its mode,
// and starts that mode's wait, while the others keep their places in line. proved.stet adds this up
// over a run.
spec fn Ladder.has_counted_message(
  self,
  before: Ladder<Peer>,
  peer: Peer,
  size: Size,
  chain: Chain,
) -> Bool {
  sampled: Int? = if chain.is_sample { chain.steps[0].mode } else { none }
  cost = if chain.is_sample { 100 } else { 0 }
  request = before.request_of(peer, size)
  @messages_of(peer, size) == before.messages_of(peer, size) + 1
    and @credit_of(peer, size)
      == min(before.credit_of(peer, size) + @options.sample_percent - cost, 99)
    and @request_of(peer, size) == (if sampled == request { none } else { request })
    and every mode: Int {
      @last_sample_of(peer, size, mode)
        == if sampled == mode {
          @messages_of(peer, size)
        } else {
          before.last_sample_of(peer, size, mode)
        }
    }
}

// The sampler that a link has, or would be given.
spec fn Ladder.sampler_of(self, peer: Peer, size: Size) -> Sampler {
  if @link(peer, size) is some(link) {
    link.sampler
  } else {
    Sampler.new(@options.sample_percent, @links_made)
  }
}

// What a link has saved toward its next sample, in hundredths of a sample.
pub spec fn Ladder.credit_of(self, peer: Peer, size: Size) -> Int {
  claim 0 <= result < 100

  if @link(peer, size) is some(link) { link.sampler.credit } else { 0 }
}

// How many chains a link has been given.
pub spec fn Ladder.messages_of(self, peer: Peer, size: Size) -> Int {
  if @link(peer, size) is some(link) { link.sampler.messages } else { 0 }
}

// The number of the message that last sampled a mode, counting from 1, or 0 if none has.
pub spec fn Ladder.last_sample_of(self, peer: Peer, size: Size, mode: Int) -> Int {
  claim 0 <= result <= @messages_of(peer, size)

  if @link(peer, size) is some(link) { link.sampler.last_sample(mode) } else { 0 }
}

// The mode of a link's standing request.
spec fn Ladder.request_of(self, peer: Peer, size: Size) -> Int? {
  if @link(peer, size) is some(link) { link.sampler.requested } else { none }
}

// Whether a link's next message brings its credit up to a whole sample, and isn't put off.
spec fn Ladder.is_sample_due(self, peer: Peer, size: Size) -> Bool {
  @credit_of(peer, size) + @options.sample_percent >= 100
    and not @sampler_of(peer, size).is_put_off()
}

// Whether a mode that never failed would deliver more messages in a given time than another does.
spec fn Ladder.could_beat(self, peer: Peer, size: Size, mode: Int, other: Int) -> Bool {
  opaque

  perfect * attempt_picoseconds(@modes[other], size)
    > @stats_of(peer, size, other).success_ppm * attempt_picoseconds(@modes[mode], size)
}

// Whether sampling this mode would risk the message on a failing mode, when it still has something
// to lose: the link isn't in trouble, or the best mode that fits the message isn't failing.
pub spec fn Ladder.wait_applies(
  self,
  peer: Peer,
  size: Size,
  allowance: Duration,
  mode: Int,
) -> Bool {
  opaque

  0 <= mode < @modes.size
    and @is_failing(peer, size, mode)
    and @modes[mode].attempt_time(size) is some(time)
    and any best in 0..@modes.size {
      @is_best(peer, size, allowance, best)
        and not fits(@modes[best], size, allowance - time)
        and (not @is_in_trouble(peer, size) or not @is_failing(peer, size, best))
    }
}

// Whether a mode has never been sampled, or was at least 200 messages before the link's next.
spec fn Ladder.has_waited(self, peer: Peer, size: Size, mode: Int) -> Bool {
  last = @last_sample_of(peer, size, mode)
  last == 0 or @messages_of(peer, size) + 1 >= last + 200
}

// Whether a mode other than the best fits and needn't wait, and if it never failed would still
// match the best one after a picosecond was taken off the best one's time.
spec fn Ladder.is_candidate(self, peer: Peer, size: Size, allowance: Duration, mode: Int) -> Bool {
  opaque

  0 <= mode < @modes.size and any best in 0..@modes.size {
    @is_best(peer, size, allowance, best)
      and mode != best
      and fits(@modes[mode], size, allowance)
      and (@has_waited(peer, size, mode) or not @wait_applies(peer, size, allowance, mode))
      and perfect * (attempt_picoseconds(@modes[best], size) - 1)
        >= @stats_of(peer, size, best).success_ppm * attempt_picoseconds(@modes[mode], size)
  }
}

spec fn Ladder.has_candidate(self, peer: Peer, size: Size, allowance: Duration) -> Bool {
  opaque

  any mode in 0..@modes.size { @is_candidate(peer, size, allowance, mode) }
}

// Whether no mode that could be sampled has waited longer than this one.
spec fn Ladder.is_in_turn(self, peer: Peer, size: Size, allowance: Duration, mode: Int) -> Bool {
  opaque

  every other in 0..@modes.size {
    if @is_candidate(peer, size, allowance, other) {
      @last_sample_of(peer, size, mode) <= @last_sample_of(peer, size, other)
    }
  }
}
