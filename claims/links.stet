// What the ladder's calls claim to leave alone.

part of ladder

// Whether every link but this one is just as it was.
spec fn Ladder.keeps_other_links(self, before: Ladder<Peer>, peer: Peer, size: Size) -> Bool {
  every other_peer: Peer, other_size: Size {
    (other_peer == peer and @size_class(other_size) == @size_class(size))
      or identical(@link(other_peer, other_size), before.link(other_peer, other_size))
  }
}
