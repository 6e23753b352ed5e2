// Sends messages by README.md's modem, with allowances that have little room beside its slow mode.

import ladder { Ladder, Mode, Options, Outcome }

// An attempt to send 200 bytes takes about 707 ms, 207 ms and 82 ms.
const modem: List<Mode> =
  [2400, 9600, 38_400].map(speed => Mode { bits_per_second: speed, overhead: 40ms })

// Returns whether the message was delivered.
fn send(
  edit rates: Ladder<Text>,
  allowance: Duration,
  working: [Int],
  may_sample: Bool = true,
) -> Bool {
  for step in rates.plan("buoy", 200, allowance, may_sample).steps {
    for _ in 0..step.attempts {
      rates.report("buoy", 200, step.mode, if working.has(step.mode) { :delivered } else { :lost })
      if working.has(step.mode) { return true }
    }
  }

  false
}

test "hopeless messages don't get the others risked on dead modes" {
  var rates = Ladder<Text>.new(modem), lost = 0
  for _ in 0..10_000 {
    expect not send(edit rates, 600ms, [0], may_sample: false)
    if not send(edit rates, 750ms, [0]) { lost += 1 }
  }

  expect 180 <= lost <= 200
}

fn report(edit rates: Ladder<Text>, mode: Int, outcome: Outcome, times: Int = 1) {
  for _ in 0..times { rates.report("buoy", 200, mode, outcome) }
}

// Plans this many messages, and reports nothing.
fn sampled_modes(edit rates: Ladder<Text>, messages: Int, allowance: Duration) -> List<Int> {
  var sampled = List<Int>()
  for _ in 0..messages {
    chain = rates.plan("buoy", 200, allowance)
    if chain.is_sample { sampled.push(chain.steps[0].mode) }
  }

  sampled
}

// The link is in trouble, but mode 0 is the best, and isn't failing.
fn with_fast_modes_failing() -> Ladder<Text> {
  var rates = Ladder<Text>.new(modem)
  report(edit rates, 0, :delivered)
  report(edit rates, 1, :lost, times: 3)
  report(edit rates, 2, :lost, times: 3)
  rates
}

test "on a link in trouble, a failing mode waits until the best mode is failing too" {
  var rates = with_fast_modes_failing()
  expect sampled_modes(edit rates, 150, 750ms) == [2, 1]
  report(edit rates, 0, :lost, times: 2)
  expect sampled_modes(edit rates, 30, 750ms).is_empty()
  report(edit rates, 0, :lost)
  expect rates.ranking("buoy", 200)[0] == 0
  expect sampled_modes(edit rates, 20, 750ms) == [2, 1]
}

test "on a link in trouble, samples that aren't risky don't wait" {
  var rates = with_fast_modes_failing()
  expect sampled_modes(edit rates, 150, 1000ms).size == 14
}

// Returns each step's mode and attempts.
fn planned(take rates: Ladder<Text>, allowance: Duration) -> List<(Int, Int)> {
  rates.plan("buoy", 200, allowance).steps.map(step => (step.mode, step.attempts))
}

test "trouble sets time aside for the last resort, though the best mode isn't failing" {
  var rates = Ladder<Text>.new(modem, Options { sample_percent: 0 })
  report(edit rates, 2, :delivered)
  report(edit rates, 1, :delivered)
  report(edit rates, 0, :lost, times: 3)
  expect planned(rates, 800ms) == [(2, 2), (1, 2)]
  report(edit rates, 0, :lost)
  expect planned(rates, 800ms) == [(2, 1), (0, 1)]
}
