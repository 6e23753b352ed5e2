// How many of a link's messages are samples, and of which modes.

import ladder { Ladder, Options, Step }
import ./helpers {
  fast, medium, modes_of, outline, samples_in, slow, taught, teach, three_modes,
  three_with_overhead,
}

test "a sample is one attempt, with the usual fallback behind it" {
  var rates = taught(100, 90, 10)
  expect samples_in(edit rates, 20)[0].chain.steps == [
    Step { mode: fast, attempts: 1, attempt_time: 2ms },
    Step { mode: medium, attempts: 2, attempt_time: 3ms },
    Step { mode: slow, attempts: 2, attempt_time: 9ms },
  ]
}

test "sampling uses most of its share, and no more" {
  (percent, least) = each((0, 0), (1, 18), (10, 170), (25, 370))
  var rates = taught(100, 0, 0, Options { sample_percent: percent })
  expect least <= samples_in(edit rates, 2000).size <= 20 * percent
}

test "a link goes on sampling about 9% of its messages by default, with the modes in turn" {
  var rates = taught(100, 0, 0)
  for _ in 0..70 {
    sampled = modes_of(samples_in(edit rates, 1000))
    expect 85 <= sampled.size <= 100
    expect every at in 1..sampled.size { sampled[at] != sampled[at - 1] }
  }
}

test "a share of 100% samples about half of the messages" {
  var rates = taught(100, 0, 0, Options { sample_percent: 100 })
  expect 900 <= samples_in(edit rates, 2000).size <= 1100
}

test "the modes that could win take turns, quickest first" {
  var rates = taught(100, 0, 0)
  sampled = modes_of(samples_in(edit rates, 100))
  expect sampled[..4] == [fast, medium, fast, medium]
}

test "a mode is sampled only if perfect delivery would beat the best" {
  // Perfect delivery in the medium mode matches two deliveries in three in the fast one.
  var ahead = taught(0, 0, 70), behind = taught(0, 0, 60)
  expect samples_in(edit ahead, 100).is_empty()
  expect Set.of(modes_of(samples_in(edit behind, 100))) == Set.of([medium])
}

test "a mode that could only tie with the best isn't sampled" {
  var rates = Ladder<Text>.new([three_with_overhead[fast], three_with_overhead[fast]])
  teach(edit rates, 0, 100)
  expect samples_in(edit rates, 100).is_empty()
}

test "a sample can have the whole of a tight allowance" {
  var rates = taught(100, 100, 0)
  expect samples_in(edit rates, 20, 3ms)[0].chain.steps
    == [Step { mode: fast, attempts: 1, attempt_time: 2ms }]
}

test "a message can be kept from sampling, and unused share isn't saved for a burst" {
  var rates = taught(100, 0, 0)
  for _ in 0..500 {
    expect not rates.plan("buoy", 9, 1s, may_sample: false).is_sample
  }

  expect samples_in(edit rates, 10).size == 1
}

test "traffic with a rhythm doesn't hide a mode from sampling" {
  var rates = taught(100, 0, 0), sampled = Set<Int>()
  roomy_turn = each(0, 1)
  for n in 0..200 {
    chain = rates.plan("buoy", 9, if n % 2 == roomy_turn { 1s } else { 3ms })
    if chain.is_sample { sampled.add(chain.steps[0].mode) }
  }

  expect sampled == Set.of([medium, fast])
}

test "only with a share of 100% is the very first message a sample" {
  (sample_percent, is_sample, steps) =
    each((100, true, [(fast, 1), (slow, 2)]), (99, false, [(slow, 2), (medium, 2)]))
  var rates = Ladder<Text>.new(three_modes, Options { sample_percent })
  chain = rates.plan("buoy", 9, 100ms)
  expect chain.is_sample == is_sample and outline(chain) == steps
}
