// What the ladder's calls claim of making a link, and of all that they leave alone.

part of ladder

// Whether every link but this one is just as it was.
spec fn Ladder.keeps_other_links(self, before: Ladder<Peer>, peer: Peer, size: Size) -> Bool {
  every other_peer: Peer, other_size: Size {
    (other_peer == peer and @size_class(other_size) == @size_class(size))
      or identical(@link(other_peer, other_size), before.link(other_peer, other_size))
  }
}

// Whether no attempt was counted, no run of losses changed and nothing faded.
spec fn Ladder.keeps_results(self, before: Ladder<Peer>, peer: Peer, size: Size) -> Bool {
  (every any_peer: Peer, any_size: Size, mode: Int {
    @stats_of(any_peer, any_size, mode) == before.stats_of(any_peer, any_size, mode)
  })
    and @losses_of(peer, size) == before.losses_of(peer, size)
    and (every mode: Int {
      @mode_losses_of(peer, size, mode) == before.mode_losses_of(peer, size, mode)
    })
    and if before.link(peer, size) is some(earlier) {
      @link(peer, size) is some(link) and link.history == earlier.history
    }
}

// Whether nothing about sampling changed, including any request.
spec fn Ladder.keeps_sampler(self, before: Ladder<Peer>, peer: Peer, size: Size) -> Bool {
  @keeps_credit(before)
    and @request_of(peer, size) == before.request_of(peer, size)
    and if before.link(peer, size) is some(earlier) {
      @link(peer, size) is some(link) and identical(link.sampler, earlier.sampler)
    }
}

// Whether no sample was brought forward, and no mode's place in line or wait changed.
spec fn Ladder.keeps_turns(self, before: Ladder<Peer>, peer: Peer, size: Size) -> Bool {
  @keeps_credit(before)
    and @messages_of(peer, size) == before.messages_of(peer, size)
    and every mode: Int {
      @last_sample_of(peer, size, mode) == before.last_sample_of(peer, size, mode)
    }
}

spec fn Ladder.keeps_credit(self, before: Ladder<Peer>) -> Bool {
  every peer: Peer, size: Size { @credit_of(peer, size) == before.credit_of(peer, size) }
}

// Whether a link that was new took the next number in the order of first use, and an old one kept
// its own.
spec fn Ladder.has_used_link(self, before: Ladder<Peer>, peer: Peer, size: Size) -> Bool {
  @sampler_of(peer, size).link_number == before.sampler_of(peer, size).link_number
    and @links_made == before.links_made + if before.link(peer, size) is none { 1 } else { 0 }
}
