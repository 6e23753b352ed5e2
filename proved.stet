// Laws about several calls. This file is only here for its proofs, and users can't import it.

import ./ladder { Ladder, Outcome }

pub type Call = plan(Text, Size, Duration, Bool) | report(Text, Size, Int, Outcome) | forget(Text)
pub data Counts { messages: Int = 0, samples: Int = 0 }

// Makes any calls at all, and counts the chains that one peer gets for one size class. The credit
// is 0 in a new ladder, and always less than one sample, so this holds for any stretch of a run.
pub fn count_samples(edit rates: Ladder<Text>, calls: [Call], peer: Text, size: Size) -> Counts {
  claim 100 * result.samples
    <= (old rates).options.sample_percent * result.messages + (old rates).credit_of(peer, size)

  var counts = Counts {}
  for call in calls {
    invariant 100 * counts.samples + rates.credit_of(peer, size)
      <= rates.options.sample_percent * counts.messages + (old rates).credit_of(peer, size)

    match call {
      :plan(to, bytes, allowance, may_sample) => {
        chain = rates.plan(to, bytes, allowance, may_sample) catch _ { continue }
        if to == peer and rates.size_class(bytes) == rates.size_class(size) {
          counts.messages += 1
          if chain.is_sample { counts.samples += 1 }
        }
      }
      :report(to, bytes, mode, outcome) => rates.report(to, bytes, mode, outcome) catch _ {}
      :forget(gone) => rates.forget(gone)
    }
  }

  counts
}

// The claims on links all go by `size_class`, so this says what that is: two sizes share a class
// unless a limit lies between them.
pub proof fn only_limits_part_sizes(rates: Ladder<Text>, smaller: Size, larger: Size) {
  require smaller <= larger

  claim (rates.size_class(smaller) != rates.size_class(larger))
    == any limit in rates.options.size_limits { smaller <= limit < larger }
}
