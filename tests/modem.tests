// Sends messages by README.md's modem, with allowances that have little room beside its slow mode.

import ladder { Ladder, Options, Outcome }
import ./helpers { modem, only_slow_works, send }

test "hopeless messages don't get the others risked on dead modes" {
  var rates = Ladder<Text>.new(modem), lost = 0
  for _ in 0..10_000 {
    expect send(edit rates, 600ms, only_slow_works, size: 200, may_sample: false).is_lost
    if send(edit rates, 750ms, only_slow_works, size: 200).is_lost { lost += 1 }
  }

  expect 180 <= lost <= 200
}

fn report(edit rates: Ladder<Text>, mode: Int, outcome: Outcome, times: Int = 1) {
  for _ in 0..times { rates.report("buoy", 200, mode, outcome) }
}

// Plans this many messages, and reports nothing.
fn sampled_modes(edit rates: Ladder<Text>, messages: Int, allowance: Duration) -> List<Int> {
  var sampled = List<Int>()
  for _ in 0..messages {
    chain = rates.plan("buoy", 200, allowance)
    if chain.is_sample { sampled.push(chain.steps[0].mode) }
  }

  sampled
}

// The link is in trouble, but mode 0 is the best, and isn't failing.
fn with_fast_modes_failing() -> Ladder<Text> {
  var rates = Ladder<Text>.new(modem)
  report(edit rates, 0, :delivered)
  report(edit rates, 1, :lost, times: 3)
  report(edit rates, 2, :lost, times: 3)
  rates
}

test "on a link in trouble, a failing mode waits until the best mode is failing too" {
  var rates = with_fast_modes_failing()
  expect sampled_modes(edit rates, 150, 750ms) == [2, 1]
  report(edit rates, 0, :lost, times: 2)
  expect sampled_modes(edit rates, 30, 750ms).is_empty()
  report(edit rates, 0, :lost)
  expect rates.ranking("buoy", 200)[0] == 0
  expect sampled_modes(edit rates, 20, 750ms) == [2, 1]
}

test "on a link in trouble, samples that aren't risky don't wait" {
  var rates = with_fast_modes_failing()
  expect sampled_modes(edit rates, 150, 1000ms).size == 14
}

// Returns each step's mode and attempts.
fn planned(take rates: Ladder<Text>, allowance: Duration) -> List<(Int, Int)> {
  rates.plan("buoy", 200, allowance).steps.map(step => (step.mode, step.attempts))
}

test "trouble sets time aside for the last resort, though the best mode isn't failing" {
  var rates = Ladder<Text>.new(modem, Options { sample_percent: 0 })
  report(edit rates, 2, :delivered)
  report(edit rates, 1, :delivered)
  report(edit rates, 0, :lost, times: 3)
  expect planned(rates, 800ms) == [(2, 2), (1, 2)]
  report(edit rates, 0, :lost)
  expect planned(rates, 800ms) == [(2, 1), (0, 1)]
}
