import ./tests/helpers {
  fast, medium, modes_of, planned, samples_in, send, slow, taught, teach, three_with_overhead,
}

test "a ladder needs a mode" {
  expect Ladder<Text>.new([]) fails :no_modes
  expect "{Problem.no_modes}" == "a ladder needs at least one mode"
}

test "a report counts only for its own peer, size class and mode" {
  var rates = Ladder<Text>.new(three_with_overhead)
  rates.report("buoy", 1000, fast, :delivered)
  counted = Stats { attempts: 1, deliveries: 1, success_ppm: 1_000_000 }
  expect rates.stats("buoy", each(257, 1000, 1024), fast) == counted
  expect rates.stats("buoy", each(256, 1025), fast) == Stats {}
  expect rates.stats("buoy", 1000, each(slow, medium)) == Stats {}
  expect rates.stats("mast", 1000, fast) == Stats {}
}

test "a mode that isn't listed is refused" {
  var rates = Ladder<Text>.new(three_with_overhead)
  mode = each(-1, 3)
  expect rates.report("buoy", 9, mode, :lost) fails :unknown_mode(_)
  expect rates.stats("buoy", 9, mode) fails :unknown_mode(_)
  expect rates.peers.is_empty()
  expect "{Problem.unknown_mode(mode)}" == "the ladder has no mode {mode}"
}

test "the default options are those in the README" {
  expect Ladder<Text>.new(three_with_overhead).options == Options {
    sample_percent: 10,
    attempts_per_mode: 2,
    memory: 50,
    size_limits: [16, 64, 256, 1024, 4096, 16_384, 65_536],
    borrowing: false,
  }
}

test "speeds, overheads and options are accepted over their whole ranges, and no further" {
  expect [-1, 0, 100, 101].filter(n => Percent.of(n) is not none) == [0, 100]
  expect [0, 1, 10_000, 10_001].filter(n => Memory.of(n) is not none) == [1, 10_000]
  most = Int.max_value()
  expect [0, 1, most].filter(n => Attempts.of(n) is not none) == [1, most]
  expect [0, 1, most].filter(n => BitsPerSecond.of(n) is not none) == [1, most]
  expect [-1us, 0s, 24h].filter(time => Overhead.of(time) is not none) == [0s, 24h]
}

test "each default size class ends at four times the size of the one before" {
  rates = Ladder<Text>.new(three_with_overhead)
  class = each(0..7)
  limit = 16 * 4.pow(class)
  expect rates.size_class(limit) == class and rates.size_class(limit + 1) == class + 1
  expect rates.size_class(0) == 0 and rates.size_class(1 << 56) == 7
}

test "size limits can be in any order, or left out" {
  unsorted = Ladder<Int>.new(three_with_overhead, Options { size_limits: [100, 10] })
  expect [0, 10, 11, 100, 101].map(size => unsorted.size_class(size)) == [0, 0, 1, 1, 2]
  unlimited = Ladder<Int>.new(three_with_overhead, Options { size_limits: [] })
  expect unlimited.size_class(each(0, 65_537, 1 << 56)) == 0
}

test "a repeated size limit takes no class number" {
  size_limits: List<Size> = each([16, 64], [16, 64, 64], [64, 16, 64], [16, 16, 64])
  rates = Ladder<Int>.new(three_with_overhead, Options { size_limits })
  expect [0, 16, 17, 64, 65].map(size => rates.size_class(size)) == [0, 0, 1, 1, 2]
}

test "the memory option sets how fast a rate moves" {
  var rates = Ladder<Text>.new(three_with_overhead, Options { memory: 4 })
  for _ in 0..100 { rates.report("buoy", 9, fast, :delivered) }
  rates.report("buoy", 9, fast, :lost)
  expect rates.stats("buoy", 9, fast).success_ppm / 10 is 74_999 | 75_000
}

test "modes are ranked by useful throughput, and not by speed or reliability" {
  expect taught(100, 90, 70).ranking("buoy", 9) == [fast, medium, slow]
  expect taught(100, 90, 50).ranking("buoy", 9) == [medium, fast, slow]
  expect taught(100, 30, 10).ranking("buoy", 9) == [slow, medium, fast]
}

test "overhead counts for more in a small message" {
  modes = [
    Mode { bits_per_second: 1_000_000, overhead: 100us },
    Mode { bits_per_second: 8_000_000, overhead: 1ms },
  ]

  var rates = Ladder<Text>.new(modes, Options { size_limits: [] })
  teach(edit rates, 0, 100)
  teach(edit rates, 1, 100)
  expect rates.ranking("buoy", each(0, 128)) == [0, 1]
  expect rates.ranking("buoy", 129) == [1, 0]
}

test "untried modes rank below those that deliver and above dead ones, slowest first" {
  var rates = Ladder<Text>.new(three_with_overhead)
  expect rates.ranking("buoy", 9) == [slow, medium, fast]
  teach(edit rates, slow, 0)
  teach(edit rates, fast, 1)
  expect rates.ranking("buoy", 9) == [fast, medium, slow]
  expect Ladder<Text>.new(three_with_overhead.reversed()).ranking("buoy", 9) == [2, 1, 0]
}

test "a chain falls back from the best mode to the safest" {
  var rates = taught(100, 90, 70)
  chain = rates.plan("buoy", 9, 1s)
  expect chain.steps == [
    Step { mode: fast, attempts: 2, attempt_time: 2ms },
    Step { mode: medium, attempts: 2, attempt_time: 3ms },
    Step { mode: slow, attempts: 2, attempt_time: 9ms },
  ]

  expect chain.worst_case == 28ms
}

test "a shorter allowance drops retries before it drops the safest mode" {
  rates = taught(100, 90, 70)
  expect planned(rates, 28ms) == [(fast, 2), (medium, 2), (slow, 2)]
  expect planned(rates, 28ms - 1us) == [(fast, 2), (medium, 2), (slow, 1)]
  expect planned(rates, 16ms) == [(fast, 2), (medium, 1), (slow, 1)]
  expect planned(rates, 11ms) == [(fast, 1), (slow, 1)]
  expect planned(rates, 10ms) == [(fast, 2), (medium, 2)]
  expect planned(rates, 5ms) == [(fast, 1), (medium, 1)]
  expect planned(rates, 2ms) == [(fast, 1)]
}

test "a message that no mode can send in time is refused" {
  expect planned(taught(100, 90, 70), each(2ms - 1us, 0s, -1s)) fails :no_mode_fits
  expect "{Problem.no_mode_fits}" == "no mode can send the message within its allowance"
}

test "a new peer starts in the slowest mode that fits" {
  rates = Ladder<Text>.new(three_with_overhead)
  expect planned(rates, 1s) == [(slow, 2), (medium, 2)]
  expect planned(rates, 8ms) == [(medium, 2), (fast, 1)]
}

test "a worse mode doesn't go before the safest" {
  expect planned(taught(80, 100, 90), 1s) == [(fast, 2), (medium, 2), (slow, 2)]
}

test "huge sizes, allowances and attempt counts are planned exactly" {
  modes = [Mode { bits_per_second: 1 }, Mode { bits_per_second: Int.max_value() }]
  var rates = Ladder<Int>.new(modes, Options { attempts_per_mode: Int.max_value() })
  longest = Duration.from_seconds(Int.max_value())
  expect rates.plan(7, 0, longest).steps == [Step { mode: 0, attempts: 1 << 60, attempt_time: 1us }]
  expect rates.plan(7, 1 << 56, 1s).steps
    == [Step { mode: 1, attempts: 15, attempt_time: 62_501us }]
}

test "a sample is one attempt, with the usual fallback behind it" {
  var rates = taught(100, 90, 10)
  expect samples_in(edit rates, 20)[0].chain.steps == [
    Step { mode: fast, attempts: 1, attempt_time: 2ms },
    Step { mode: medium, attempts: 2, attempt_time: 3ms },
    Step { mode: slow, attempts: 2, attempt_time: 9ms },
  ]
}

test "sampling uses most of its share, and no more" {
  (percent, least) = each((0, 0), (1, 18), (10, 170), (25, 370))
  var rates = taught(100, 0, 0, Options { sample_percent: percent })
  expect least <= samples_in(edit rates, 2000).size <= 20 * percent
}

test "a link goes on sampling about 9% of its messages by default, with the modes in turn" {
  var rates = taught(100, 0, 0)
  for _ in 0..70 {
    sampled = modes_of(samples_in(edit rates, 1000))
    expect 85 <= sampled.size <= 100
    expect every at in 1..sampled.size { sampled[at] != sampled[at - 1] }
  }
}

test "a share of 100% samples about half of the messages" {
  var rates = taught(100, 0, 0, Options { sample_percent: 100 })
  expect 900 <= samples_in(edit rates, 2000).size <= 1100
}

test "the modes that could win take turns, quickest first" {
  var rates = taught(100, 0, 0)
  sampled = modes_of(samples_in(edit rates, 100))
  expect sampled[..4] == [fast, medium, fast, medium]
}

test "a mode is sampled only if perfect delivery would beat the best" {
  // Perfect delivery in the medium mode matches two deliveries in three in the fast one.
  var ahead = taught(0, 0, 70), behind = taught(0, 0, 60)
  expect samples_in(edit ahead, 100).is_empty()
  expect Set.of(modes_of(samples_in(edit behind, 100))) == Set.of([medium])
}

test "a mode that could only tie with the best isn't sampled" {
  var rates = Ladder<Text>.new([three_with_overhead[fast], three_with_overhead[fast]])
  teach(edit rates, 0, 100)
  expect samples_in(edit rates, 100).is_empty()
}

test "a sample can have the whole of a tight allowance" {
  var rates = taught(100, 100, 0)
  expect samples_in(edit rates, 20, 3ms)[0].chain.steps
    == [Step { mode: fast, attempts: 1, attempt_time: 2ms }]
}

test "a message can be kept from sampling, and unused share isn't saved for a burst" {
  var rates = taught(100, 0, 0)
  for _ in 0..500 {
    expect not rates.plan("buoy", 9, 1s, may_sample: false).is_sample
  }

  expect samples_in(edit rates, 10).size == 1
}

test "refused messages earn no samples, and planning counts no attempts" {
  var rates = Ladder<Text>.new(three_with_overhead)
  for _ in 0..50 { expect rates.plan("buoy", 9, 1ms) fails :no_mode_fits }
  expect rates.peers.is_empty()
  expect samples_in(edit rates, 9).is_empty()
  expect not samples_in(edit rates, 50).is_empty()
  expect rates.stats("buoy", 9, each(slow, medium, fast)) == Stats {}
}

test "traffic with a rhythm doesn't hide a mode from sampling" {
  var rates = taught(100, 0, 0), sampled = Set<Int>()
  roomy_turn = each(0, 1)
  for n in 0..200 {
    chain = rates.plan("buoy", 9, if n % 2 == roomy_turn { 1s } else { 3ms })
    if chain.is_sample { sampled.add(chain.steps[0].mode) }
  }

  expect sampled == Set.of([medium, fast])
}

test "a forgotten peer starts over, and the others don't" {
  var rates = taught(100, 90, 70)
  rates.report("buoy", 1000, fast, :delivered)
  rates.report("mast", 9, medium, :delivered)
  rates.forget("buoy")
  rates.forget("nobody")
  expect rates.peers.keys() == ["mast"]
  expect rates.ranking("buoy", each(9, 1000)) == [slow, medium, fast]
  expect rates.ranking("mast", 9) == [medium, slow, fast]
}

test "success rates decide the ranking, however short the attempts are" {
  var rates = Ladder<Text>.new([Mode { bits_per_second: 1000 }, Mode { bits_per_second: 1000 }])
  teach(edit rates, 0, 60, size: 0)
  teach(edit rates, 1, 100, size: 0)
  expect rates.ranking("buoy", 0) == [1, 0]
}
