// Sends messages by README.md's modem, with allowances that have little room beside its slow mode.

import ladder { Ladder, Options }
import ./helpers { modem, modes_of, only_slow_works, planned, report_times, samples_in, send }

test "hopeless messages don't get the others risked on dead modes" {
  var rates = Ladder<Text>.new(modem), lost = 0
  for _ in 0..10_000 {
    expect send(edit rates, 600ms, only_slow_works, size: 200, may_sample: false).is_lost
    if send(edit rates, 750ms, only_slow_works, size: 200).is_lost { lost += 1 }
  }

  expect 180 <= lost <= 200
}

// The link is in trouble, but mode 0 is the best, and isn't failing.
fn with_fast_modes_failing() -> Ladder<Text> {
  var rates = Ladder<Text>.new(modem)
  rates.report("buoy", 200, 0, :delivered)
  report_times(edit rates, 3, 1, :lost, size: 200)
  report_times(edit rates, 3, 2, :lost, size: 200)
  rates
}

test "on a link in trouble, a failing mode waits until the best mode is failing too" {
  var rates = with_fast_modes_failing()
  expect modes_of(samples_in(edit rates, 150, 750ms, size: 200)) == [2, 1]
  report_times(edit rates, 2, 0, :lost, size: 200)
  expect samples_in(edit rates, 30, 750ms, size: 200).is_empty()
  rates.report("buoy", 200, 0, :lost)
  expect rates.ranking("buoy", 200)[0] == 0
  expect modes_of(samples_in(edit rates, 20, 750ms, size: 200)) == [2, 1]
}

test "on a link in trouble, samples that aren't risky don't wait" {
  var rates = with_fast_modes_failing()
  expect samples_in(edit rates, 150, 1000ms, size: 200).size == 14
}

test "trouble sets time aside for the last resort, though the best mode isn't failing" {
  var rates = Ladder<Text>.new(modem, Options { sample_percent: 0 })
  rates.report("buoy", 200, 2, :delivered)
  rates.report("buoy", 200, 1, :delivered)
  report_times(edit rates, 3, 0, :lost, size: 200)
  expect planned(rates, 800ms, size: 200) == [(2, 2), (1, 2)]
  rates.report("buoy", 200, 0, :lost)
  expect planned(rates, 800ms, size: 200) == [(2, 1), (0, 1)]
}
