// Head starts, from hints and from borrowing.

import ladder { Chain, Ladder, Mode, Options }
import ./helpers { losses, outline, report_times, radio, run, three_modes, total_time }

// A chain's kind, with its outline. A head start has its mode, and then the steps behind it.
type Kind = ordinary(List<(Int, Int)>) | head_start(Int, List<(Int, Int)>) | sample(Int)

const plain: Kind = :ordinary([(0, 2), (1, 2)])

fn kind_of(chain: Chain) -> Kind {
  steps = outline(chain)
  if not chain.is_sample and not chain.is_head_start { return :ordinary(steps) }
  expect chain.is_sample != chain.is_head_start and steps[0].1 == 1
  if chain.is_sample { :sample(steps[0].0) } else { :head_start(steps[0].0, steps[1..]) }
}

fn unsampled(listed: [Mode] = three_modes, borrowing: Bool = false) -> Ladder<Text> {
  Ladder<Text>.new(listed, Options { sample_percent: 0, borrowing })
}

// Plans a message for the buoy.
fn next_kind(edit rates: Ladder<Text>, allowance: Duration = 100ms, size: Size = 9) -> Kind {
  kind_of(rates.plan("buoy", size, allowance))
}

test "a hint gives a head start at any size, if there's also time for the best mode" {
  var rates = unsampled()
  rates.hint("buoy", 2)
  for _ in 0..2 { expect next_kind(edit rates) == :head_start(2, [(0, 2)]) }
  expect next_kind(edit rates, 11ms) == :head_start(2, [(0, 1)])
  expect next_kind(edit rates, 11ms - 1us) == :ordinary([(0, 1)])
  expect next_kind(edit rates, 10ms) == :ordinary([(0, 1)])
  expect next_kind(edit rates, 8ms) == :head_start(2, [(1, 2)])
  expect next_kind(edit rates, 4ms) == :ordinary([(1, 1)])
  expect next_kind(edit rates, 1ms) fails :no_mode_fits
  expect next_kind(edit rates, 1000ms, size: 90) == :head_start(2, [(0, 2)])
  expect kind_of(rates.plan("buoy", 9, 100ms, may_sample: false)) == plain
  expect kind_of(rates.plan("mast", 9, 100ms)) == plain

  expect rates.ranking("buoy", 9) == [0, 1, 2]
  stats = rates.stats("buoy", 9, each(0..3))
  expect stats.attempts == 0 and stats.success_rate() is none
}

test "a delivery in the hinted mode ends its head start" {
  var rates = unsampled()
  rates.hint("buoy", 2)
  rates.report("buoy", 9, 2, :delivered)
  expect next_kind(edit rates) == :ordinary([(2, 2), (0, 2)])
}

test "each loss moves the head start down a mode, and hinting again doesn't bring it back" {
  var rates = unsampled()
  rates.hint("buoy", 2)
  rates.report("buoy", 9, 2, :lost)
  expect next_kind(edit rates) == :head_start(1, [(0, 2)])
  rates.hint("buoy", 2)
  expect next_kind(edit rates) == :head_start(1, [(0, 2)])
  expect next_kind(edit rates, 11ms) == :ordinary([(0, 1), (2, 1)])
  rates.report("buoy", 9, 1, :lost)
  expect next_kind(edit rates) == plain
}

test "a hint lasts until a known mode replaces it, or its own peer is forgotten" {
  var rates = unsampled()
  rates.hint("buoy", 2)
  rates.hint("buoy", 1)
  rates.hint("mast", 2)
  expect next_kind(edit rates) == :head_start(1, [(0, 2)])
  expect rates.hint("buoy", 3) fails :unknown_mode(3)
  expect rates.hint("buoy", -1) fails :unknown_mode(-1)
  expect next_kind(edit rates) == :head_start(1, [(0, 2)])
  rates.forget("buoy")
  expect next_kind(edit rates) == plain
  expect kind_of(rates.plan("mast", 9, 100ms)) == :head_start(2, [(0, 2)])
}

test "a link in trouble gets no head start" {
  var rates = unsampled()
  rates.hint("buoy", 2)
  for _ in 0..3 { rates.report("buoy", 9, 0, :lost) }
  expect next_kind(edit rates) == :head_start(2, [(1, 2), (0, 2)])
  rates.report("buoy", 9, 0, :lost)
  expect next_kind(edit rates) == :ordinary([(1, 2), (2, 2), (0, 2)])
  rates.report("buoy", 9, 0, :delivered)
  expect next_kind(edit rates) == :head_start(2, [(0, 2)])
}

test "a hint covers modes by speed, and a tie goes to the slower and then the earlier" {
  // The last three all take 3 ms.
  var rates = unsampled([
    three_modes[0],
    Mode { ..three_modes[2], overhead: 1ms },
    three_modes[1],
    three_modes[1],
  ])
  rates.hint("buoy", each(1, 2, 3))
  expect next_kind(edit rates) == :head_start(2, [(0, 2)])
}

test "a link borrows from the nearest class, or the larger of two, before it goes by a hint" {
  borrowing = each(true, false)
  var rates = unsampled(borrowing: borrowing)
  fast: Kind = :head_start(2, [(0, 2)])
  medium: Kind = :head_start(1, [(0, 2)])
  rates.report("buoy", 9, 2, :delivered)
  rates.report("buoy", 9, 1, :delivered)
  expect next_kind(edit rates, 200ms, size: 18) == if borrowing { fast } else { plain }
  rates.report("buoy", 900, 2, :lost)
  expect next_kind(edit rates, 200ms, size: 18) == if borrowing { fast } else { plain }
  rates.report("buoy", 90, 2, :lost)
  expect next_kind(edit rates, 200ms, size: 18) == if borrowing { medium } else { plain }
  rates.hint("buoy", 2)
  expect next_kind(edit rates, 200ms, size: 18) == if borrowing { medium } else { fast }

  expect rates.ranking("buoy", 18) == [0, 1, 2]
  stats = rates.stats("buoy", 18, each(0..3))
  expect stats.attempts == 0 and stats.success_rate() is none
}

test "a size limit that's listed twice doesn't change what's borrowed" {
  size_limits: List<Size> = each([16, 64], [16, 64, 64], [64, 16, 64], [16, 16, 64])
  two_modes = [Mode { bits_per_second: 8000 }, Mode { bits_per_second: 16_000 }]
  var rates = Ladder<Text>.new(two_modes, Options { size_limits, borrowing: true })
  rates.report("buoy", 10, 1, :delivered)
  rates.report("buoy", 100, 1, :lost)
  expect next_kind(edit rates, 1s, size: 30) == plain
}

test "a borrowed rate has to beat what's expected of the best mode, and is only its own peer's" {
  var rates = unsampled(borrowing: true)
  rates.report("buoy", 9, 1, :delivered)
  for _ in 0..3 { rates.report("buoy", 9, 1, :lost) }
  expect rates.stats("buoy", 9, 1).success_ppm / 10_000 == 24
  expect next_kind(edit rates, 200ms, size: 18) == :head_start(1, [(0, 2)])
  expect kind_of(rates.plan("mast", 18, 200ms)) == plain
  rates.report("buoy", 9, 0, :delivered)
  expect next_kind(edit rates, 200ms, size: 18) == plain
}

test "a link in trouble still lends its rates" {
  var rates = unsampled(borrowing: true)
  rates.report("buoy", 9, 2, :delivered)
  report_times(edit rates, 4, 0, :lost)
  chain = rates.plan("buoy", 18, 200ms)
  expect kind_of(chain) == :head_start(2, [(0, 2)])
  expect chain.worst_case == 40ms
}

test "a link doesn't lend a rate that it only expects" {
  var rates = unsampled(borrowing: true)
  rates.report("buoy", 9, 2, :delivered)
  rates.report("buoy", 9000, 2, :lost)
  expect next_kind(edit rates, 2s, size: 90) == :head_start(2, [(0, 2)])
  expect next_kind(edit rates, 2s, size: 600) == plain
}

test "head starts go ahead of samples, which then keep to their share" {
  var rates = Ladder<Text>.new(three_modes)
  rates.hint("buoy", 1)
  for _ in 0..100 { expect next_kind(edit rates) == :head_start(1, [(0, 2)]) }
  rates.report("buoy", 9, 1, :delivered)
  var later = List<Kind>()
  for _ in 0..100 { later.push(next_kind(edit rates)) }
  expect later.all(chain => chain is :ordinary(_) | :sample(2))
  expect 8 <= later.count(chain => chain == :sample(2)) <= 10
}

test "for sampling, a head start is like a message that may not be a sample" {
  var hinted = Ladder<Text>.new(three_modes), unhinted = Ladder<Text>.new(three_modes)
  hinted.hint("buoy", 2)
  for _ in 0..each(1, 7, 50) {
    expect hinted.plan("buoy", 9, 100ms).is_head_start
    _ = unhinted.plan("buoy", 9, 100ms, may_sample: false)
  }

  hinted.hint("buoy", 0)
  for _ in 0..100 { expect next_kind(edit hinted) == next_kind(edit unhinted) }
}

test "a hint isn't a link's first use, so it moves nobody's samples" {
  var hinted = Ladder<Int>.new(three_modes), unhinted = Ladder<Int>.new(three_modes)
  for peer in reverse 0..10 { hinted.hint(peer, 0) }
  for n in 0..500 {
    expect hinted.plan(n % 5, 9, 100ms) == unhinted.plan(n % 5, 9, 100ms)
  }
}

data Totals { time: Duration, head_starts: Int, delivered: Int }

// Sends ten messages by the radio, of whose eight modes only the slowest few may work.
fn send_ten(hint: Int?, working_modes: Int) -> Totals {
  var rates = unsampled(radio)
  if hint is some(mode) { rates.hint("buoy", mode) }
  log = run(edit rates, 10, 20ms, mode => mode < working_modes, size: 1500)
  Totals {
    time: total_time(log),
    head_starts: log.count(sent => sent.is_head_start),
    delivered: log.size - losses(log),
  }
}

test "a hint speeds up a new peer's first ten messages, even if it's too high" {
  expect send_ten(none, 8) == Totals { time: 21_500us, head_starts: 0, delivered: 10 }
  expect send_ten(7, 8) == Totals { time: 3730us, head_starts: 1, delivered: 10 }
  expect send_ten(7, 5) == Totals { time: 12_257us, head_starts: 4, delivered: 10 }
}
