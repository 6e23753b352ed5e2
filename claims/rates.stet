// What `report` claims of counts, rates and runs of losses.

part of ladder

// Exactly one attempt was counted, for its own link and mode.
spec fn Ladder.has_counted_attempt(
  self,
  before: Ladder<Peer>,
  peer: Peer,
  size: Size,
  mode: Int,
  outcome: Outcome,
) -> Bool {
  is_counted(before.stats_of(peer, size, mode), outcome, @stats_of(peer, size, mode))
    and every other_peer: Peer, other_size: Size, other_mode: Int {
      (other_peer == peer and @size_class(other_size) == @size_class(size) and other_mode == mode)
        or @stats_of(other_peer, other_size, other_mode)
          == before.stats_of(other_peer, other_size, other_mode)
    }
}

// All of this link's evidence faded as the memory says. This mode's rate is the mean of what's left
// and the outcome, and no other rate moved.
spec fn Ladder.has_updated_rate(
  self,
  before: Ladder<Peer>,
  peer: Peer,
  size: Size,
  mode: Int,
  outcome: Outcome,
) -> Bool {
  rate = before.rate_of(peer, size, mode)
  is_mean(rate, outcome, @weight_of(peer, size, mode), @rate_of(peer, size, mode))
    and (every other in 0..@modes.size {
      weight = before.weight_of(peer, size, other)
      is_faded(weight, @options.memory, other == mode, @weight_of(peer, size, other))
    })
    and every other: Int {
      other == mode or @rate_of(peer, size, other) == before.rate_of(peer, size, other)
    }
}

// The outcome went into the link's run of losses and this mode's, and into no other mode's.
spec fn Ladder.has_updated_losses(
  self,
  before: Ladder<Peer>,
  peer: Peer,
  size: Size,
  mode: Int,
  outcome: Outcome,
) -> Bool {
  @losses_of(peer, size) == losses_after(before.losses_of(peer, size), outcome)
    and every other in 0..@modes.size {
      losses = before.mode_losses_of(peer, size, other)
      @mode_losses_of(peer, size, other)
        == if other == mode { losses_after(losses, outcome) } else { losses }
    }
}

pub spec fn Ladder.stats_of(self, peer: Peer, size: Size, mode: Int) -> Stats {
  if @link(peer, size) is some(link) and 0 <= mode < link.history.mode_count() {
    link.history.stats(mode)
  } else {
    Stats {}
  }
}

// A mode's success rate as it's kept, in parts per trillion.
spec fn Ladder.rate_of(self, peer: Peer, size: Size, mode: Int) -> Int {
  if @link(peer, size) is some(link) { link.history.rate(mode) } else { 0 }
}

// How much evidence there is behind a mode's rate.
spec fn Ladder.weight_of(self, peer: Peer, size: Size, mode: Int) -> Int {
  if @link(peer, size) is some(link) { link.history.weight(mode) } else { 0 }
}

// How many of a link's attempts have been lost since its last delivery.
spec fn Ladder.losses_of(self, peer: Peer, size: Size) -> Int {
  if @link(peer, size) is some(link) { link.history.losses_in_a_row } else { 0 }
}

// The same, counting only one mode's attempts.
spec fn Ladder.mode_losses_of(self, peer: Peer, size: Size, mode: Int) -> Int {
  if @link(peer, size) is some(link) { link.history.mode_losses_in_a_row(mode) } else { 0 }
}

spec fn Ladder.is_in_trouble(self, peer: Peer, size: Size) -> Bool { @losses_of(peer, size) >= 4 }

spec fn Ladder.is_failing(self, peer: Peer, size: Size, mode: Int) -> Bool {
  @mode_losses_of(peer, size, mode) >= 3
}
