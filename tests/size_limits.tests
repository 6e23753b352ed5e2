// Lists the same size limits in two ways, and checks that nothing tells the ladders apart.

import ladder { Ladder, Options, Outcome }
import random
import ./helpers { three_modes }

// There are so few sizes that limits often repeat, and messages often fall right on one.
const size_count = 12
type Limit = Int where 0 <= it < size_count

test "neither the order of the size limits nor a repeat changes a class or a chain" (
  limits: List<Limit>,
  seed: Int,
) {
  tidy = List.filled_by(size_count, size => size).filter(size => limits.has(size))
  var listed = ladder_with(limits), tidied = ladder_with(tidy), rng = random.new(seed)
  for size in 0..=size_count {
    expect listed.size_class(size) == tidy.count(limit => limit < size)
  }

  // Many peers have a few results each, so that most links have something to borrow.
  for message in 0..300 {
    peer = message / 10
    size = rng.below(size_count + 1)
    expect listed.plan(peer, size, 1s) == tidied.plan(peer, size, 1s)

    mode = rng.below(three_modes.size)
    outcome: Outcome = if rng.chance(0.5) { :delivered } else { :lost }
    listed.report(peer, size, mode, outcome)
    tidied.report(peer, size, mode, outcome)
  }
}

fn ladder_with(limits: [Int]) -> Ladder<Int> {
  size_limits = limits.map(limit => Size(limit))
  Ladder<Int>.new(three_modes, Options { size_limits, borrowing: true })
}
