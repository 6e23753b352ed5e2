// Which class a size is in, whatever the order or repeats of the limits.

import ladder { Ladder, Options, Outcome }
import random
import ./helpers { three_modes, three_with_overhead }

test "each default size class ends at four times the size of the one before" {
  rates = Ladder<Text>.new(three_with_overhead)
  class = each(0..7)
  limit = 16 * 4.pow(class)
  expect rates.size_class(limit) == class and rates.size_class(limit + 1) == class + 1
  expect rates.size_class(0) == 0 and rates.size_class(1 << 56) == 7
}

test "size limits can be in any order, or left out" {
  unsorted = Ladder<Int>.new(three_with_overhead, Options { size_limits: [100, 10] })
  expect [0, 10, 11, 100, 101].map(size => unsorted.size_class(size)) == [0, 0, 1, 1, 2]
  unlimited = Ladder<Int>.new(three_with_overhead, Options { size_limits: [] })
  expect unlimited.size_class(each(0, 65_537, 1 << 56)) == 0
}

test "a repeated size limit takes no class number" {
  size_limits: List<Size> = each([16, 64], [16, 64, 64], [64, 16, 64], [16, 16, 64])
  rates = Ladder<Int>.new(three_with_overhead, Options { size_limits })
  expect [0, 16, 17, 64, 65].map(size => rates.size_class(size)) == [0, 0, 1, 1, 2]
}

// There are so few sizes that limits often repeat, and messages often fall right on one.
const size_count = 12
type Limit = Int where 0 <= it < size_count

test "neither the order of the size limits nor a repeat changes a class or a chain" (
  limits: List<Limit>,
  seed: Int,
) {
  tidy = List.filled_by(size_count, size => size).filter(size => limits.has(size))
  var listed = ladder_with(limits), tidied = ladder_with(tidy), rng = random.new(seed)
  for size in 0..=size_count {
    expect listed.size_class(size) == tidy.count(limit => limit < size)
  }

  // Many peers have a few results each, so that most links have something to borrow.
  for message in 0..300 {
    peer = message / 10
    size = rng.below(size_count + 1)
    expect listed.plan(peer, size, 1s) == tidied.plan(peer, size, 1s)

    mode = rng.below(three_modes.size)
    outcome: Outcome = if rng.chance(0.5) { :delivered } else { :lost }
    listed.report(peer, size, mode, outcome)
    tidied.report(peer, size, mode, outcome)
  }
}

fn ladder_with(limits: [Int]) -> Ladder<Int> {
  size_limits = limits.map(limit => Size(limit))
  Ladder<Int>.new(three_modes, Options { size_limits, borrowing: true })
}

test "the options show the size limits as they were given" {
  rates = Ladder<Text>.new(three_modes, Options { size_limits: [64, 16, 64] })
  expect rates.options.size_limits == [64, 16, 64]
  expect rates.size_class(65) == 2
}
