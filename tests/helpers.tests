// The modes and the calls that several test files share. Unless a test says otherwise, a message is
// 9 bytes for the buoy.

import ladder { Ladder, Mode }

// An attempt to send 9 bytes takes 9 ms, 3 ms and 2 ms.
pub const three_modes: List<Mode> =
  [8000, 24_000, 36_000].map(speed => Mode { bits_per_second: speed })

pub const slow = 0
pub const medium = 1
pub const fast = 2

// README.md's modem. An attempt to send 200 bytes takes about 707 ms, 207 ms and 82 ms.
pub const modem: List<Mode> =
  [2400, 9600, 38_400].map(speed => Mode { bits_per_second: speed, overhead: 40ms })

// An attempt to send 1500 bytes takes from 2150 us down to 373 us.
pub const radio: List<Mode> = [6, 9, 12, 18, 24, 36, 48, 54].map(megabits => Mode {
  bits_per_second: megabits * 1_000_000,
  overhead: 150us,
})

// What became of a message. The time is that of the attempts that were made.
pub data Sent {
  first_mode: Int,
  is_sample: Bool,
  is_head_start: Bool,
  is_lost: Bool = true,
  time: Duration = 0s,
}

// Plans a message and goes through its chain, as a user would. `transmit` makes one attempt in a
// mode, and returns whether it was delivered.
pub fn send(
  edit rates: Ladder<Text>,
  allowance: Duration,
  transmit: fn(Int) -> Bool,
  size: Size = 9,
  peer: Text = "buoy",
  may_sample: Bool = true,
) -> Sent {
  chain = rates.plan(peer, size, allowance, may_sample)
  var sent = Sent {
    first_mode: chain.steps[0].mode,
    is_sample: chain.is_sample,
    is_head_start: chain.is_head_start,
  }

  for step in chain.steps {
    for _ in 0..step.attempts {
      sent.time += step.attempt_time
      sent.is_lost = not transmit(step.mode)
      rates.report(peer, size, step.mode, if sent.is_lost { :lost } else { :delivered })
      if not sent.is_lost { return sent }
    }
  }

  sent
}

// Sends this many messages.
pub fn run(
  edit rates: Ladder<Text>,
  messages: Int,
  allowance: Duration,
  transmit: fn(Int) -> Bool,
  size: Size = 9,
) -> List<Sent> {
  var log = List<Sent>()
  for _ in 0..messages { log.push(send(edit rates, allowance, transmit, size)) }
  log
}

// Three ways for `transmit` to go.
pub fn all_work(_mode: Int) -> Bool { true }

pub fn only_slow_works(mode: Int) -> Bool { mode == slow }

pub fn none_works(_mode: Int) -> Bool { false }

pub fn losses(log: [Sent]) -> Int { log.count(sent => sent.is_lost) }

pub fn total_time(log: [Sent]) -> Duration { log.sum(sent => sent.time.micros()) * 1us }
