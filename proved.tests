import ./ladder { Mode }

// The law would also hold if nothing were counted.
test "the law on samples counts all of its own link's messages and samples, and no others" {
  var rates = Ladder<Text>.new([Mode { bits_per_second: 1000 }, Mode { bits_per_second: 2000 }])
  var alone = copy rates, calls = List<Call>(), samples = 0
  for _ in 0..100 {
    calls.push(:plan("buoy", 4, 1s, true))
    calls.push(:plan("buoy", 100, 1s, true))
    calls.push(:plan("mast", 4, 1s, true))
    if alone.plan("buoy", 4, 1s).is_sample { samples += 1 }
  }

  expect samples > 0
  expect count_samples(edit rates, calls, "buoy", 16) == Counts { messages: 100, samples }
}

// The law would also hold if there were never a gap, or if it counted too much.
test "the law on risky samples measures a gap in its own link's messages" {
  // Nine bytes take 9 ms and 3 ms.
  var rates = Ladder<Text>.new([Mode { bits_per_second: 8000 }, Mode { bits_per_second: 24_000 }])
  for _ in 0..3 { rates.report("buoy", 9, 1, :lost) }
  var alone = copy rates, samples = List<Int>(), calls = List<Call>()
  for number in 0..300 {
    if alone.plan("buoy", 9, 10ms).is_sample { samples.push(number) }
  }

  [first, second] = samples else panic("300 messages have room for two risky samples")
  for _ in 0..first { _ = rates.plan("buoy", 9, 10ms) }
  for _ in first + 1..second {
    calls.push(:plan("buoy", 9, 10ms, true))
    calls.push(:plan("buoy", 9, 1ms, true))
    calls.push(:plan("mast", 9, 10ms, true))
  }

  expect gap_between_samples(edit rates, "buoy", 9, 10ms, calls, 10ms)
    == Gap { mode: 1, messages: second - first }
}
