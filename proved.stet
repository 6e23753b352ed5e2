// Laws about several calls. This file is only here for its proofs, and users can't import it.

import ./ladder { Ladder, Outcome }

pub type Call =
  | plan(Text, Size, Duration, Bool)
  | report(Text, Size, Int, Outcome)
  | hint(Text, Int)
  | request_sample(Text, Size, Int)
  | forget(Text)

pub data Counts { messages: Int = 0, samples: Int = 0 }

// Makes any calls at all, and counts the chains that one peer gets for one size class. The credit
// is 0 in a new ladder, and always less than one sample, so this holds for any stretch of a run.
pub fn count_samples(edit rates: Ladder<Text>, calls: [Call], peer: Text, size: Size) -> Counts {
  claim 100 * result.samples
    <= (old rates).options.sample_percent * result.messages + (old rates).credit_of(peer, size)

  var counts = Counts {}
  for call in calls {
    invariant 100 * counts.samples + rates.credit_of(peer, size)
      <= rates.options.sample_percent * counts.messages + (old rates).credit_of(peer, size)

    match call {
      :plan(to, bytes, allowance, may_sample) => {
        chain = rates.plan(to, bytes, allowance, may_sample) catch _ { continue }
        if to == peer and rates.size_class(bytes) == rates.size_class(size) {
          counts.messages += 1
          if chain.is_sample { counts.samples += 1 }
        }
      }
      :report(to, bytes, mode, outcome) => rates.report(to, bytes, mode, outcome) catch _ {}
      :hint(to, hinted) => rates.hint(to, hinted) catch _ {}
      :request_sample(to, bytes, wanted) => rates.request_sample(to, bytes, wanted) catch _ {}
      :forget(gone) => rates.forget(gone)
    }
  }

  counts
}

pub data Gap { mode: Int, messages: Int }

// Plans a message, makes any calls that don't forget its peer, and plans another on a copy of the
// ladder. If both are samples of one mode, returns how many of the link's messages apart they are.
pub fn gap_between_samples(
  edit rates: Ladder<Text>,
  peer: Text,
  size: Size,
  first_allowance: Duration,
  calls: [Call],
  last_allowance: Duration,
) -> Gap? {
  claim if result is some(gap) and rates.wait_applies(peer, size, last_allowance, gap.mode) {
    gap.messages >= 200
  }

  mode = try sampled_mode(edit rates, peer, size, first_allowance)
  spec first = rates.messages_of(peer, size)
  var between = 0
  for call in calls {
    invariant rates.messages_of(peer, size) == first + between
    invariant rates.last_sample_of(peer, size, mode) >= first > 0

    match call {
      :plan(to, bytes, allowance, may_sample) => {
        _ = rates.plan(to, bytes, allowance, may_sample) catch _ { continue }
        if to == peer and rates.size_class(bytes) == rates.size_class(size) { between += 1 }
      }
      :report(to, bytes, tried, outcome) => rates.report(to, bytes, tried, outcome) catch _ {}
      :hint(to, hinted) => rates.hint(to, hinted) catch _ {}
      :request_sample(to, bytes, wanted) => rates.request_sample(to, bytes, wanted) catch _ {}
      :forget(gone) => if gone == peer { return none } else { rates.forget(gone) }
    }
  }

  var later = copy rates
  if sampled_mode(edit later, peer, size, last_allowance) != mode { return none }
  Gap { mode, messages: between + 1 }
}

fn sampled_mode(edit rates: Ladder<Text>, peer: Text, size: Size, allowance: Duration) -> Int? {
  chain = rates.plan(peer, size, allowance) catch _ { return none }
  if chain.is_sample { chain.steps[0].mode } else { none }
}

// The claims on links all go by `size_class`, so this says what that is: two sizes share a class
// unless a limit lies between them.
pub proof fn only_limits_part_sizes(rates: Ladder<Text>, smaller: Size, larger: Size) {
  require smaller <= larger

  claim (rates.size_class(smaller) != rates.size_class(larger))
    == any limit in rates.options.size_limits { smaller <= limit < larger }
}

// Borrowing goes by the classes' numbers. They count up from 0, and skip none.
pub proof fn classes_count_up(rates: Ladder<Text>, size: Size, next: Size) {
  require next == size + 1

  claim rates.size_class(0) == 0
  claim rates.size_class(next)
    == rates.size_class(size) + if rates.options.size_limits.has(size) { 1 } else { 0 }
}

pub proof fn larger_sizes_have_no_lower_class(rates: Ladder<Text>, smaller: Size, larger: Size) {
  claim if smaller <= larger { rates.size_class(smaller) <= rates.size_class(larger) }
}

pub proof fn order_and_repeats_change_no_class(a: Ladder<Text>, b: Ladder<Text>, size: Size) {
  require every limit: Size {
    a.options.size_limits.has(limit) == b.options.size_limits.has(limit)
  }

  claim a.size_class(size) == b.size_class(size)

  if size > 0 {
    order_and_repeats_change_no_class(a, b, size - 1)

    // Both ladders take the same step from the size before.
    classes_count_up(a, size - 1, size)
    classes_count_up(b, size - 1, size)
  }
}
