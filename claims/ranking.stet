// The order of the ranking, as the ladder's claims state it.

part of ladder

// Whether a mode is the first in the ranking, of those that fit this time.
spec fn Ladder.is_best(self, peer: Peer, size: Size, time: Duration, mode: Int) -> Bool {
  opaque

  fits(@modes[mode], size, time) and every other in 0..@modes.size {
    other == mode or not fits(@modes[other], size, time) or @ranks_above(peer, size, mode, other)
  }
}

// The order of the ranking. Of two modes with the same throughput, one whose rate is known to be 0
// goes last, and otherwise the slower goes first, and then the earlier in the list.
spec fn Ladder.ranks_above(self, peer: Peer, size: Size, mode: Int, other: Int) -> Bool {
  if not @is_as_good(peer, size, other, mode) { return true }
  if not @is_as_good(peer, size, mode, other) { return false }
  if @has_zero_rate(peer, size, mode) != @has_zero_rate(peer, size, other) {
    return @has_zero_rate(peer, size, other)
  }

  speed = @modes[mode].bits_per_second
  other_speed = @modes[other].bits_per_second
  speed < other_speed or (speed == other_speed and mode < other)
}

// Whether a mode delivers at least as many messages in a given time as another does.
spec fn Ladder.is_as_good(self, peer: Peer, size: Size, mode: Int, other: Int) -> Bool {
  opaque

  @stats_of(peer, size, mode).success_ppm * attempt_picoseconds(@modes[other], size)
    >= @stats_of(peer, size, other).success_ppm * attempt_picoseconds(@modes[mode], size)
}

spec fn Ladder.has_zero_rate(self, peer: Peer, size: Size, mode: Int) -> Bool {
  @stats_of(peer, size, mode).attempts > 0 and @stats_of(peer, size, mode).success_ppm == 0
}
