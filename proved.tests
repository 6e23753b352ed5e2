import ./ladder { Mode }

// The law would also hold if nothing were counted.
test "the law on samples counts all of its own link's messages and samples, and no others" {
  var rates = Ladder<Text>.new([Mode { bits_per_second: 1000 }, Mode { bits_per_second: 2000 }])
  var alone = copy rates, calls = List<Call>(), samples = 0
  for _ in 0..100 {
    calls.push(:plan("buoy", 4, 1s, true))
    calls.push(:plan("buoy", 100, 1s, true))
    calls.push(:plan("mast", 4, 1s, true))
    if alone.plan("buoy", 4, 1s).is_sample { samples += 1 }
  }

  expect samples > 0
  expect count_samples(edit rates, calls, "buoy", 16) == Counts { messages: 100, samples }
}
