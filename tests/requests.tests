// Requests for samples. How they meet a failing mode's wait is in sample_wait.tests.

import ladder { Ladder, Options }
import ./helpers {
  four_modes, modes_of, next_samples, outline, radio, send, started, with_failing_mode,
}

test "a request chooses a sample's mode, and not when it falls due" {
  var unasked = started(), asked = started()
  asked.request_sample("buoy", 9, 1)
  expect next_samples(edit unasked, 6).map(sample => (sample.message, sample.mode))
    == [(12, 3), (22, 2), (33, 1), (44, 3), (55, 2), (66, 1)]

  found = next_samples(edit asked, 6)
  expect found.map(sample => (sample.message, sample.mode))
    == [(12, 1), (22, 3), (33, 2), (44, 1), (55, 3), (66, 2)]
  expect outline(found[0].chain) == [(1, 1), (0, 2)]

  expect asked.ranking("buoy", 9) == [0, 1, 2, 3]
  stats = asked.stats("buoy", 9, 1)
  expect stats.attempts == 0 and stats.success_rate() is none
}

test "a mode that was just sampled can be requested, and then goes to the back of the line" {
  var rates = started()
  expect modes_of(next_samples(edit rates, 2)) == [3, 2]
  rates.request_sample("buoy", 9, 2)
  expect modes_of(next_samples(edit rates, 4)) == [2, 1, 3, 2]
}

test "a request for the mode whose turn it is gets no second sample" {
  var rates = started()
  rates.request_sample("buoy", 9, 3)
  expect modes_of(next_samples(edit rates, 4)) == [3, 2, 1, 3]
}

test "a second request replaces the first" {
  (second, expected) = each((2, [2, 3, 1, 2]), (1, [1, 3, 2, 1]))
  var rates = started()
  rates.request_sample("buoy", 9, 1)
  rates.request_sample("buoy", 9, second)
  expect modes_of(next_samples(edit rates, 4)) == expected
}

test "a request for an unknown mode fails, and leaves the earlier one standing" {
  var rates = started()
  rates.request_sample("buoy", 9, 1)
  expect rates.request_sample("buoy", 9, 4) fails :unknown_mode(4)
  expect rates.request_sample("buoy", 9, -1) fails :unknown_mode(-1)
  expect modes_of(next_samples(edit rates, 4)) == [1, 3, 2, 1]
}

test "a request is for its own peer and size class" {
  (peer, size, expected) =
    each(("buoy", 16, [1, 3, 2]), ("buoy", 17, [3, 2, 1]), ("mast", 9, [3, 2, 1]))
  var rates = started()
  rates.request_sample(peer, size, 1)
  expect modes_of(next_samples(edit rates, 3)) == expected
}

test "a request is forgotten with its own peer" {
  (forgotten, expected) = each(("buoy", [3, 2, 1]), ("mast", [1, 3, 2]))
  var rates = started()
  rates.request_sample("buoy", 9, 1)
  rates.forget(forgotten)
  rates.report("buoy", 9, 0, :delivered)
  expect modes_of(next_samples(edit rates, 3)) == expected
}

test "a later step, a refused message or a report doesn't use a request up" {
  var rates = started()
  rates.request_sample("buoy", 9, 1)
  for _ in 0..50 {
    expect outline(rates.plan("buoy", 9, 100ms, may_sample: false)) == [(0, 2), (1, 2)]
  }

  expect rates.plan("buoy", 9, 500us) fails :no_mode_fits
  rates.report("buoy", 9, 1, :lost)
  expect modes_of(next_samples(edit rates, 3)) == [1, 3, 2]
}

test "a head start goes ahead of a request, and doesn't use it up" {
  var rates = started()
  rates.request_sample("buoy", 9, 1)
  rates.hint("buoy", 1)
  for _ in 0..50 {
    chain = rates.plan("buoy", 9, 100ms)
    expect chain.is_head_start and not chain.is_sample and chain.steps[0].mode == 1
  }

  rates.hint("buoy", 0)
  expect modes_of(next_samples(edit rates, 3)) == [1, 3, 2]
}

test "a request is a new link's first use, unless it fails" {
  var asked = Ladder<Int>.new(four_modes), reported = Ladder<Int>.new(four_modes)
  expect asked.request_sample(99, 9, 4) fails :unknown_mode(4)
  for peer in reverse 0..5 {
    asked.request_sample(peer, 9, 1)
    reported.report(peer, 9, 0, :delivered)
  }

  for n in 0..500 {
    expect asked.plan(n % 5, 9, 100ms).is_sample == reported.plan(n % 5, 9, 100ms).is_sample
  }
}

type ModeNumber = Int where 0 <= it < 4

test "any requests leave samples at the same messages" (
  requests: List<ModeNumber>,
  is_tight: Bool,
) {
  allowance = if is_tight { 10ms } else { 100ms }
  var asked = with_failing_mode(), unasked = with_failing_mode()
  for mode in requests {
    asked.request_sample("buoy", 9, mode)
    for _ in 0..15 {
      expect asked.plan("buoy", 9, allowance).is_sample
        == unasked.plan("buoy", 9, allowance).is_sample
    }
  }
}

test "a request gets no sample with a share of 0" {
  var rates = started(options: Options { sample_percent: 0 })
  rates.request_sample("buoy", 9, 1)
  for _ in 0..300 { expect not rates.plan("buoy", 9, 100ms).is_sample }
}

test "a request stands while its mode doesn't fit" {
  var rates = started()
  rates.request_sample("buoy", 9, 1)
  expect modes_of(next_samples(edit rates, 2, 3ms - 1us)) == [3, 3]
  expect modes_of(next_samples(edit rates, 3)) == [1, 2, 3]
}

test "a request stands while its mode couldn't beat the best" {
  var rates = started(best: 2)
  rates.request_sample("buoy", 9, 0)
  expect modes_of(next_samples(edit rates, 3)) == [3, 3, 3]
  for _ in 0..9 { rates.report("buoy", 9, 2, :lost) }
  expect modes_of(next_samples(edit rates, 3)) == [0, 1, 3]
}

test "a request stands while its mode is the best" {
  var rates = started()
  expect modes_of(next_samples(edit rates, 2)) == [3, 2]
  rates.report("buoy", 9, 2, :delivered)
  rates.request_sample("buoy", 9, 2)
  expect modes_of(next_samples(edit rates, 2)) == [3, 3]
  for _ in 0..9 { rates.report("buoy", 9, 2, :lost) }
  expect modes_of(next_samples(edit rates, 3)) == [2, 1, 3]
}

// After a fade, only modes 0 to 4 of eight work again. Returns the samples until mode 4 leads.
fn samples_to_recover(request: Int?) -> List<Int> {
  var rates = Ladder<Text>.new(radio)
  for mode in reverse 1..8 { rates.report("buoy", 1500, mode, :lost) }
  rates.report("buoy", 1500, 0, :delivered)
  if request is some(mode) { rates.request_sample("buoy", 1500, mode) }

  var sampled = List<Int>()
  for _ in 0..1000 {
    sent = send(edit rates, 20ms, mode => mode <= 4, size: 1500)
    if sent.is_sample { sampled.push(sent.first_mode) }
    if rates.ranking("buoy", 1500)[0] == 4 { return sampled }
  }

  panic("mode 4 never led")
}

test "after a fade, a request finds the mode that works with one sample in place of four" {
  expect samples_to_recover(none) == [7, 6, 5, 4]
  expect samples_to_recover(4) == [4]
}
