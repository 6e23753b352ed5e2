// What the ladder's calls claim of counts, rates and runs of losses.

part of ladder

pub spec fn Ladder.stats_of(self, peer: Peer, size: Size, mode: Int) -> Stats {
  if @link(peer, size) is some(link) and 0 <= mode < link.history.mode_count() {
    link.history.stats(mode)
  } else {
    Stats {}
  }
}

// A mode's success rate as it's kept, in parts per trillion.
spec fn Ladder.rate_of(self, peer: Peer, size: Size, mode: Int) -> Int {
  if @link(peer, size) is some(link) { link.history.rate(mode) } else { 0 }
}

// How much evidence there is behind a mode's rate.
spec fn Ladder.weight_of(self, peer: Peer, size: Size, mode: Int) -> Int {
  if @link(peer, size) is some(link) { link.history.weight(mode) } else { 0 }
}

// How many of a link's attempts have been lost since its last delivery.
spec fn Ladder.losses_of(self, peer: Peer, size: Size) -> Int {
  if @link(peer, size) is some(link) { link.history.losses_in_a_row } else { 0 }
}

// The same, counting only one mode's attempts.
spec fn Ladder.mode_losses_of(self, peer: Peer, size: Size, mode: Int) -> Int {
  if @link(peer, size) is some(link) { link.history.mode_losses_in_a_row(mode) } else { 0 }
}

spec fn Ladder.is_in_trouble(self, peer: Peer, size: Size) -> Bool { @losses_of(peer, size) >= 4 }

spec fn Ladder.is_failing(self, peer: Peer, size: Size, mode: Int) -> Bool {
  @mode_losses_of(peer, size, mode) >= 3
}
