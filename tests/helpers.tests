// The modes and the calls that several test files share. Unless a test says otherwise, a message is
// 9 bytes for the buoy.

import ladder { Chain, Ladder, Mode, Options, Outcome }

// An attempt to send 9 bytes takes 9 ms, 3 ms and 2 ms.
pub const three_modes: List<Mode> =
  [8000, 24_000, 36_000].map(speed => Mode { bits_per_second: speed })

pub const slow = 0
pub const medium = 1
pub const fast = 2

// These take the same times, of which 1 ms is overhead.
pub const three_with_overhead: List<Mode> =
  [9000, 36_000, 72_000].map(speed => Mode { bits_per_second: speed, overhead: 1ms })

// The fourth takes 1 ms.
pub const four_modes: List<Mode> = three_modes + [Mode { bits_per_second: 72_000 }]

// README.md's modem. An attempt to send 200 bytes takes about 707 ms, 207 ms and 82 ms.
pub const modem: List<Mode> =
  [2400, 9600, 38_400].map(speed => Mode { bits_per_second: speed, overhead: 40ms })

// An attempt to send 1500 bytes takes from 2150 us down to 373 us.
pub const radio: List<Mode> = [6, 9, 12, 18, 24, 36, 48, 54].map(megabits => Mode {
  bits_per_second: megabits * 1_000_000,
  overhead: 150us,
})

pub fn report_times(
  edit rates: Ladder<Text>,
  times: Int,
  mode: Int,
  outcome: Outcome,
  size: Size = 9,
) {
  for _ in 0..times { rates.report("buoy", size, mode, outcome) }
}

// Reports 100 attempts, of which this many are delivered, evenly spread.
pub fn teach(edit rates: Ladder<Text>, mode: Int, percent: Int, size: Size = 9) {
  for n in 0..100 {
    is_delivered = (n + 1) * percent / 100 > n * percent / 100
    rates.report("buoy", size, mode, if is_delivered { :delivered } else { :lost })
  }
}

pub fn taught(
  slow_percent: Int,
  medium_percent: Int,
  fast_percent: Int,
  options: Options = Options {},
) -> Ladder<Text> {
  var rates = Ladder<Text>.new(three_with_overhead, options)
  teach(edit rates, slow, slow_percent)
  teach(edit rates, medium, medium_percent)
  teach(edit rates, fast, fast_percent)
  rates
}

// The buoy has had one delivery, in this mode.
pub fn started(best: Int = 0, options: Options = Options {}) -> Ladder<Text> {
  var rates = Ladder<Text>.new(four_modes, options)
  rates.report("buoy", 9, best, :delivered)
  rates
}

// Mode 1 is failing, and the last message was a sample of it. With 10 ms, another would be risky.
pub fn with_failing_mode() -> Ladder<Text> {
  var rates = started()
  for _ in 0..3 { rates.report("buoy", 9, 1, :lost) }
  expect modes_of(next_samples(edit rates, 3, 10ms)) == [3, 2, 1]
  rates
}

// Returns each step's mode and attempts.
pub fn outline(chain: Chain) -> List<(Int, Int)> {
  chain.steps.map(step => (step.mode, Int(step.attempts)))
}

// Outlines the chain that the next message would get. The caller's ladder doesn't change.
pub fn planned(take rates: Ladder<Text>, allowance: Duration, size: Size = 9) -> List<(Int, Int)> {
  outline(rates.plan("buoy", size, allowance))
}

// The messages are numbered from 1, in each call that looks for samples.
pub data Sample { message: Int, mode: Int, chain: Chain }

// Plans this many messages, reports nothing, and returns those that are samples.
pub fn samples_in(
  edit rates: Ladder<Text>,
  messages: Int,
  allowance: Duration = 100ms,
  size: Size = 9,
) -> List<Sample> {
  var found = List<Sample>()
  for message in 1..=messages {
    chain = rates.plan("buoy", size, allowance)
    if chain.is_sample {
      found.push(Sample { message, mode: chain.steps[0].mode, chain })
    }
  }

  found
}

// Plans messages, and reports nothing, until this many have been samples.
pub fn next_samples(
  edit rates: Ladder<Text>,
  count: Size,
  allowance: Duration = 100ms,
) -> List<Sample> {
  var found = List<Sample>()
  for message in 1..=1000 {
    for sample in samples_in(edit rates, 1, allowance) { found.push(Sample { ..sample, message }) }
    if found.size == count { return found }
  }

  panic("the link has stopped sampling")
}

pub fn modes_of(samples: [Sample]) -> List<Int> { samples.map(sample => sample.mode) }

// What became of a message. The time is that of the attempts that were made.
pub data Sent {
  first_mode: Int,
  is_sample: Bool,
  is_head_start: Bool,
  is_lost: Bool = true,
  time: Duration = 0s,
}

// Plans a message and goes through its chain, as a user would. `transmit` makes one attempt in a
// mode, and returns whether it was delivered.
pub fn send(
  edit rates: Ladder<Text>,
  allowance: Duration,
  transmit: fn(Int) -> Bool,
  size: Size = 9,
  peer: Text = "buoy",
  may_sample: Bool = true,
) -> Sent {
  chain = rates.plan(peer, size, allowance, may_sample)
  var sent = Sent {
    first_mode: chain.steps[0].mode,
    is_sample: chain.is_sample,
    is_head_start: chain.is_head_start,
  }

  for step in chain.steps {
    for _ in 0..step.attempts {
      sent.time += step.attempt_time
      sent.is_lost = not transmit(step.mode)
      rates.report(peer, size, step.mode, if sent.is_lost { :lost } else { :delivered })
      if not sent.is_lost { return sent }
    }
  }

  sent
}

// Sends this many messages.
pub fn run(
  edit rates: Ladder<Text>,
  messages: Int,
  allowance: Duration,
  transmit: fn(Int) -> Bool,
  size: Size = 9,
) -> List<Sent> {
  var log = List<Sent>()
  for _ in 0..messages { log.push(send(edit rates, allowance, transmit, size)) }
  log
}

// Three ways for `transmit` to go.
pub fn all_work(_mode: Int) -> Bool { true }

pub fn only_slow_works(mode: Int) -> Bool { mode == slow }

pub fn none_works(_mode: Int) -> Bool { false }

pub fn losses(log: [Sent]) -> Int { log.count(sent => sent.is_lost) }

pub fn total_time(log: [Sent]) -> Duration { log.sum(sent => sent.time.micros()) * 1us }
