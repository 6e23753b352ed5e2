// What `plan` claims of head starts.

part of ladder

// A head start is given exactly when it should be, and in the right mode. It never costs a message
// its attempt in the best mode, and is never a blind guess.
spec fn Ladder.gives_right_head_start(
  self,
  peer: Peer,
  size: Size,
  allowance: Duration,
  may_sample: Bool,
  chain: Chain,
) -> Bool {
  chain.is_head_start == @gets_head_start(peer, size, allowance, may_sample)
    and if chain.is_head_start {
      chain.steps.size > 1
        and chain.steps[0].attempts == 1
        and @wins_head_start(peer, size, allowance, chain.steps[0].mode)
        and @is_best(peer, size, allowance, chain.steps[1].mode)
        and @is_vouched_for(peer, chain.steps[0].mode)
    }
}

// Whether the message and its link allow a head start, and a mode qualifies.
spec fn Ladder.gets_head_start(
  self,
  peer: Peer,
  size: Size,
  allowance: Duration,
  may_sample: Bool,
) -> Bool {
  may_sample and not @is_in_trouble(peer, size) and @any_qualifies(peer, size, allowance)
}

// Whether a mode qualifies, and no other that does is preferred to it.
spec fn Ladder.wins_head_start(
  self,
  peer: Peer,
  size: Size,
  allowance: Duration,
  mode: Int,
) -> Bool {
  opaque

  @qualifies(peer, size, allowance, mode) and every other in 0..@modes.size {
    if @qualifies(peer, size, allowance, other) { not @is_preferred(peer, size, other, mode) }
  }
}

spec fn Ladder.any_qualifies(self, peer: Peer, size: Size, allowance: Duration) -> Bool {
  opaque

  any mode in 0..@modes.size { @qualifies(peer, size, allowance, mode) }
}

// Whether a mode qualifies for a head start.
spec fn Ladder.qualifies(self, peer: Peer, size: Size, allowance: Duration, mode: Int) -> Bool {
  opaque

  @stats_of(peer, size, mode).attempts <= 0
    and @modes[mode].attempt_time(size) is some(time)
    and any best in 0..@modes.size {
      @is_best(peer, size, allowance, best)
        and @is_favored(peer, size, mode, best)
        and fits(@modes[best], size, allowance - time)
    }
}

// The higher expected throughput goes first, then the lower speed, then the earlier in the list.
spec fn Ladder.is_preferred(self, peer: Peer, size: Size, mode: Int, other: Int) -> Bool {
  opaque

  if @is_favored(peer, size, mode, other) { return true }
  if @is_favored(peer, size, other, mode) { return false }
  speed = @modes[mode].bits_per_second
  other_speed = @modes[other].bits_per_second
  speed < other_speed or (speed == other_speed and mode < other)
}

// Whether a mode is expected to deliver more messages in a given time than another is.
spec fn Ladder.is_favored(self, peer: Peer, size: Size, mode: Int, other: Int) -> Bool {
  opaque

  @expected_rate(peer, size, mode) * attempt_picoseconds(@modes[other], size)
    > @expected_rate(peer, size, other) * attempt_picoseconds(@modes[mode], size)
}

// A mode's expected rate, in parts per million. The claims of `borrowed_rate` say what that is.
spec fn Ladder.expected_rate(self, peer: Peer, size: Size, mode: Int) -> Int {
  claim 0 <= result <= perfect

  own = @stats_of(peer, size, mode)
  if own.attempts > 0 { return own.success_ppm }
  if not (0 <= mode < @modes.size) { return 0 }
  if @options.borrowing
      and @peers.get(peer) is some(links)
      and borrowed_rate(links, @size_class(size), mode) is some(rate) {
    return rate
  }

  if @is_hinted(peer, mode) { perfect } else { 0 }
}

spec fn Ladder.is_hinted(self, peer: Peer, mode: Int) -> Bool {
  @hints.get(peer) is some(speed) and @modes[mode].bits_per_second <= speed
}

// Whether the peer's hint covers a mode, or borrowing is on and the mode works for this same peer.
spec fn Ladder.is_vouched_for(self, peer: Peer, mode: Int) -> Bool {
  opaque

  @is_hinted(peer, mode)
    or (@options.borrowing
      and @peers.get(peer) is some(links)
      and any _, link in links { link.history.stats(mode).success_ppm > 0 })
}

spec fn Link.has_tried(self, mode: Int) -> Bool { @history.stats(mode).attempts > 0 }

spec fn Link.lends(self, mode: Int, rate: Int) -> Bool {
  @has_tried(mode) and @history.stats(mode).success_ppm == rate
}

// Whether one class is nearer to this one than another is, or else as near and no smaller.
spec fn is_as_near(lender: Int, other: Int, class: Int) -> Bool {
  gap = (lender - class).abs()
  gap < (other - class).abs() or (gap == (other - class).abs() and lender >= other)
}
