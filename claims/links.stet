// What the ladder's calls claim to leave alone.

part of ladder

// Whether every link but this one is just as it was.
spec fn Ladder.keeps_other_links(self, before: Ladder<Peer>, peer: Peer, size: Size) -> Bool {
  every other_peer: Peer, other_size: Size {
    (other_peer == peer and @size_class(other_size) == @size_class(size))
      or identical(@link(other_peer, other_size), before.link(other_peer, other_size))
  }
}

// Whether no attempt was counted, no run of losses changed and nothing faded.
spec fn Ladder.keeps_results(self, before: Ladder<Peer>, peer: Peer, size: Size) -> Bool {
  (every any_peer: Peer, any_size: Size, mode: Int {
    @stats_of(any_peer, any_size, mode) == before.stats_of(any_peer, any_size, mode)
  })
    and @losses_of(peer, size) == before.losses_of(peer, size)
    and (every mode: Int {
      @mode_losses_of(peer, size, mode) == before.mode_losses_of(peer, size, mode)
    })
    and if before.link(peer, size) is some(earlier) {
      @link(peer, size) is some(link) and link.history == earlier.history
    }
}
