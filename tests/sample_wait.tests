// Risky samples, and the 200 messages that a failing mode waits between them.

import ladder { Ladder }
import ./helpers {
  Sent, all_work, fast, losses, medium, modem, modes_of, next_samples, none_works, only_slow_works,
  outline, report_times, run, samples_in, send, slow, three_modes, with_failing_mode,
}

fn is_ordinary_in(sent: Sent, mode: Int) -> Bool { not sent.is_sample and sent.first_mode == mode }

fn is_sample_of(sent: Sent, mode: Int) -> Bool { sent.is_sample and sent.first_mode == mode }

test "risky samples of dead modes lose about 1% of messages, and still find a recovery" {
  var rates = Ladder<Text>.new(three_modes)
  expect 80 <= losses(run(edit rates, 10_000, 10ms, only_slow_works)) <= 106
  expect run(edit rates, 250, 10ms, all_work).any(sent => is_ordinary_in(sent, fast))
}

// The slow mode fits some of these allowances, and the other messages are hopeless.
type AllowanceMs = Int where 2 <= it <= 12
type Rhythm = List<AllowanceMs> where 1 <= it.size <= 6

test "in any traffic, dead modes cost few of the messages that would get through" (rhythm: Rhythm) {
  var rates = Ladder<Text>.new(three_modes), lost = 0
  rates.report("buoy", 9, slow, :delivered)
  for message in 1..=1000 {
    allowance = rhythm[message % rhythm.size] * 1ms
    if send(edit rates, allowance, only_slow_works).is_lost and allowance >= 9ms { lost += 1 }

    // Each of the two takes three losses to be seen failing, and then one message in 200.
    expect lost <= 2 * (3 + message / 200)
  }
}

test "a clear link speeds up by risky samples" {
  var rates = Ladder<Text>.new(three_modes)
  expect run(edit rates, 50, 10ms, all_work).any(sent => is_ordinary_in(sent, fast))
}

test "a mode that isn't risky takes the turns of one that's waiting" {
  var rates = Ladder<Text>.new(three_modes)
  log = run(edit rates, 10_000, 11ms, only_slow_works)
  expect log.count(sent => sent.is_sample) >= 850
  expect log.count(sent => is_sample_of(sent, medium)) <= 53
  expect log.all(sent => sent.is_lost == is_sample_of(sent, medium))
}

test "samples that aren't risky don't wait" {
  var rates = Ladder<Text>.new(three_modes)
  log = run(edit rates, 10_000, 12ms, only_slow_works)
  for mode in [medium, fast] { expect log.count(sent => is_sample_of(sent, mode)) >= 400 }
  expect not log.any(sent => sent.is_lost)
}

test "nothing waits on a link where every mode is failing" {
  var rates = Ladder<Text>.new(three_modes)
  expect 80 <= run(edit rates, 1000, 10ms, none_works).count(sent => sent.is_sample) <= 100
}

test "a wait runs from a safe sample too, and refused messages don't shorten it" {
  var rates = Ladder<Text>.new(three_modes)
  _ = run(edit rates, 100, 12ms, only_slow_works)
  for _ in 0..500 { expect rates.plan("buoy", 9, 1ms) fails :no_mode_fits }
  expect not run(edit rates, 160, 10ms, only_slow_works).any(sent => sent.is_sample)
  expect run(edit rates, 80, 10ms, only_slow_works).count(sent => sent.is_sample) == 2
}

test "hopeless messages don't get the others risked on dead modes" {
  var rates = Ladder<Text>.new(modem), lost = 0
  for _ in 0..10_000 {
    expect send(edit rates, 600ms, only_slow_works, size: 200, may_sample: false).is_lost
    if send(edit rates, 750ms, only_slow_works, size: 200).is_lost { lost += 1 }
  }

  expect 180 <= lost <= 200
}

// The link is in trouble, but mode 0 is the best, and isn't failing.
fn with_fast_modes_failing() -> Ladder<Text> {
  var rates = Ladder<Text>.new(modem)
  rates.report("buoy", 200, 0, :delivered)
  report_times(edit rates, 3, 1, :lost, size: 200)
  report_times(edit rates, 3, 2, :lost, size: 200)
  rates
}

test "on a link in trouble, a failing mode waits until the best mode is failing too" {
  var rates = with_fast_modes_failing()
  expect modes_of(samples_in(edit rates, 150, 750ms, size: 200)) == [2, 1]
  report_times(edit rates, 2, 0, :lost, size: 200)
  expect samples_in(edit rates, 30, 750ms, size: 200).is_empty()
  rates.report("buoy", 200, 0, :lost)
  expect rates.ranking("buoy", 200)[0] == 0
  expect modes_of(samples_in(edit rates, 20, 750ms, size: 200)) == [2, 1]
}

test "on a link in trouble, samples that aren't risky don't wait" {
  var rates = with_fast_modes_failing()
  expect samples_in(edit rates, 150, 1000ms, size: 200).size == 14
}

test "requests can't risk messages on a failing mode more than once in 200" {
  var rates = with_failing_mode(), risked: List<Int> = [0]
  for message in 1..=1000 {
    rates.request_sample("buoy", 9, 1)
    chain = rates.plan("buoy", 9, 10ms)
    if not chain.is_sample { continue }
    has_waited = risked.all(earlier => message - earlier >= 200)
    expect (chain.steps[0].mode == 1) == has_waited
    if has_waited { risked.push(message) }
  }

  expect risked.size == 5
}

test "a request for a waiting mode stands until a sample is safe, or the wait is lifted" {
  var rates = with_failing_mode()
  rates.request_sample("buoy", 9, 1)
  expect modes_of(next_samples(edit rates, 1, 10ms)) == [3]
  var troubled = copy rates
  expect modes_of(next_samples(edit rates, 3, 12ms)) == [1, 2, 3]
  troubled.report("buoy", 9, 3, :lost)
  expect modes_of(next_samples(edit troubled, 2, 10ms)) == [2, 3]
  for _ in 0..3 { troubled.report("buoy", 9, 0, :lost) }
  expect modes_of(next_samples(edit troubled, 3, 10ms)) == [1, 2, 3]
}

test "the wait is lifted only for messages whose own best mode is failing" {
  var rates = Ladder<Text>.new(three_modes)
  rates.report("buoy", 9, slow, :delivered)
  for mode in [medium, fast] { report_times(edit rates, 3, mode, :lost) }
  expect samples_in(edit rates, 60, 10ms).map(sample => outline(sample.chain))
    == [[(fast, 1), (medium, 2)], [(medium, 1), (fast, 2)]]
  expect samples_in(edit rates, 30, 4ms).map(sample => outline(sample.chain))
    == [[(fast, 1)], [(fast, 1)], [(fast, 1)]]
  expect samples_in(edit rates, 60, 10ms).is_empty()
}
