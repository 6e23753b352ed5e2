// Picks among faster but more fragile sending modes from recent delivery results, and gives every
// message a fallback chain that fits its time allowance.

pub module

// A caller's release checks generic code again, and may refuse a guard there that needs our claims.
// So what a ladder calls asks for such facts by `proved require` (test/generic_guards.sh).
must only panic explicitly

part core/head_starts
part claims/chains, claims/head_starts, claims/links, claims/ranking, claims/rates, claims/samples
part proofs/head_starts, proofs/rungs

import ./core/chains { Trial, has_trial }
import ./core/history { History, is_counted, is_faded, is_mean, losses_after, perfect }
import ./core/modes { attempt_picoseconds, fits }
import ./core/ranking { Rung, best_that_fits, is_ranked, rank }
import ./core/sampling { Sampler }

pub type Mode = modes.Mode
pub type BitsPerSecond = modes.BitsPerSecond
pub type Overhead = modes.Overhead
pub type AttemptTime = modes.AttemptTime
pub type Chain = chains.Chain
pub type Step = chains.Step
pub type Attempts = chains.Attempts
pub type Percent = sampling.Percent
pub type Memory = history.Memory
pub type Outcome = history.Outcome
pub type Stats = history.Stats
pub type PartsPerMillion = history.PartsPerMillion

pub data Options {
  // The most of each link's messages that may be samples.
  sample_percent: Percent = 10,
  // The most attempts that a chain gives any one mode.
  attempts_per_mode: Attempts = 2,
  // About how many of a link's latest attempts its rates are based on. A shorter memory follows
  // changes sooner, and a longer one is steadier.
  memory: Memory = 50,
  // The largest size in each size class, in bytes. Larger messages share one more class. They can
  // be in any order, and repeats are ignored.
  size_limits: List<Size> = [16, 64, 256, 1024, 4096, 16_384, 65_536],
  // Whether a link may get head starts from the same peer's results in other size classes.
  borrowing: Bool = false,
}

pub type Problem = no_modes | unknown_mode(Int) | no_mode_fits

Problem is Shown {
  fn text(self) -> Text {
    match self {
      :no_modes => "a ladder needs at least one mode"
      :unknown_mode(mode) => "the ladder has no mode {mode}"
      :no_mode_fits => "no mode can send the message within its allowance"
    }
  }
}

// All that's known about one peer and one size class.
type Link { history: History, sampler: Sampler }

fn Link.new(mode_count: Size, options: Options, number: Int) -> Link {
  Link { history: History.new(mode_count), sampler: Sampler.new(options.sample_percent, number) }
}

// A mode is named by its position in `modes`. Each peer's links are keyed by their size class.
pub type Ladder<Peer: Key + Copy + Owned> {
  pub readonly modes: List<Mode>,
  pub readonly options: Options,
  // The options' size limits, without repeats.
  class_limits: List<Size>,
  peers: Map<Peer, Map<Size, Link>>,
  // The speed of the hinted mode, for each peer that has a hint.
  hints: Map<Peer, BitsPerSecond>,
  // This includes those that have been forgotten, so that no two links get the same number.
  links_made: Int = 0,
}
  claim every _, links in @peers {
    every _, link in links {
      link.history.mode_count() == @modes.size and link.sampler.percent == @options.sample_percent
    }
  }

  claim @class_limits.all_distinct(limit => limit)
    and @class_limits.size <= @options.size_limits.size
  claim every limit: Size { @class_limits.has(limit) == @options.size_limits.has(limit) }
  claim every pub method { @modes == old @modes and @options == old @options }

// The modes can be listed in any order.
pub fn Ladder.new(modes: [Mode], take options: Options = Options {}) -> Ladder<Peer> fails Problem {
  claim fails == modes.is_empty()
  claim if succeeds { result.modes == modes and result.options == old options }
  claim if succeeds { result.peers.is_empty() and result.hints.is_empty() }

  if modes.is_empty() { fail :no_modes }
  var class_limits = options.size_limits.sorted()
  class_limits.dedup()
  Ladder { modes: copy modes, options, class_limits, peers: Map(), hints: Map() }
}

// Returns the chain for sending `size` bytes to the peer within the allowance. Call it once for
// each message, since that's how samples are shared out. It counts no attempts.
//
// A sample can take time that the best mode needed, so pass `may_sample: false` for a message that
// is too important for that. It then gets no head start either.
pub fn Ladder.plan(
  edit self,
  peer: Peer,
  size: Size,
  allowance: Duration,
  may_sample: Bool = true,
) -> Chain fails Problem {
  claim fails == not any mode in @modes { fits(mode, size, allowance) }
  claim if fails { identical(self, old self) }

  // claims/chains.stet
  claim if succeeds { @ends_in_time(size, allowance, result) }
  claim if succeeds { @has_right_attempts(allowance, result) }
  claim if succeeds { (old self).puts_best_first(peer, size, allowance, result) }
  claim if succeeds { (old self).has_fallbacks(peer, size, allowance, result) }

  // claims/samples.stet
  claim if succeeds {
    (old self).samples_when_due(peer, size, allowance, may_sample, result)
  }

  claim if succeeds { (old self).samples_right_mode(peer, size, allowance, result) }
  claim if succeeds { @has_counted_message(old self, peer, size, result) }

  // claims/head_starts.stet
  claim if succeeds {
    (old self).gives_right_head_start(peer, size, allowance, may_sample, result)
  }

  // claims/links.stet
  claim @keeps_results(old self, peer, size)
  claim @keeps_other_links(old self, peer, size) and identical(@hints, old @hints)

  rungs = @rungs(peer, size)
  if not rungs.any(rung => rung.fits(allowance)) { fail :no_mode_fits }

  head_start = @head_start(peer, size, rungs, allowance, may_sample)
  edit link = @use_link(peer, size)
  is_in_trouble = link.history.is_in_trouble()

  // These steps tie the sampler to the ladder's claims, which otherwise take a very long search.
  prove identical(link.sampler, (old self).sampler_of(peer, size))
  prove link.sampler.credit == (old self).credit_of(peer, size)
  prove link.sampler.percent == (old self).options.sample_percent
  prove is_in_trouble == (old self).is_in_trouble(peer, size)
  sample = link.sampler.next(rungs, allowance, may_sample and head_start is none, is_in_trouble)
  spec credit = link.sampler.credit
  prove @credit_of(peer, size) == credit
  proof first_rung_is_best(old self, peer, size, rungs, allowance)
  proof candidate_has_a_rung(old self, peer, size, rungs, allowance)
  proof if sample is some(rung) { sample_could_win(old self, peer, size, rungs, rung) }
  proof if sample is some(rung) {
    line_holds_for_modes(old self, peer, size, rungs, allowance, rung)
  }

  trial = head_start.map(rung => Trial { rung, kind: :head_start })
    else sample.map(rung => Trial { rung, kind: :sample })
  chain = chains.build(rungs, trial, allowance, @options.attempts_per_mode, is_in_trouble)
  proof fallback_holds_for_modes(old self, peer, size, rungs, allowance, chain)
  chain
}

// Counts one attempt that was really made, to send `size` bytes to the peer in this mode.
pub fn Ladder.report(edit self, peer: Peer, size: Size, mode: Int, outcome: Outcome) fails Problem {
  claim fails == not (0 <= mode < @modes.size)
  claim if fails { fails :unknown_mode(named) and named == mode }
  claim if fails { identical(self, old self) }

  // claims/rates.stet
  claim if succeeds { @has_counted_attempt(old self, peer, size, mode, outcome) }
  claim if succeeds { @has_updated_rate(old self, peer, size, mode, outcome) }
  claim if succeeds { @has_updated_losses(old self, peer, size, mode, outcome) }

  // claims/links.stet
  claim @keeps_sampler(old self, peer, size)
  claim @keeps_other_links(old self, peer, size) and identical(@hints, old @hints)

  if not (0 <= mode < @modes.size) { fail :unknown_mode(mode) }
  edit link = @use_link(peer, size)
  link.history.record(mode, outcome, @options.memory)
}

// Says that the peer should manage this mode, and any that's no faster, at every size. It lasts
// until another hint replaces it, or the peer is forgotten.
pub fn Ladder.hint(edit self, peer: Peer, mode: Int) fails Problem {
  claim fails == not (0 <= mode < @modes.size)
  claim if fails { fails :unknown_mode(named) and named == mode }
  claim if fails { identical(self, old self) }
  claim if succeeds { @hints.get(peer) == @modes[mode].bits_per_second }
  claim every other: Peer {
    other == peer or @hints.get(other) == (old @hints).get(other)
  }

  // A hint counts no attempt, and isn't a link's first use.
  claim identical(@peers, old @peers) and @links_made == old @links_made

  if not (0 <= mode < @modes.size) { fail :unknown_mode(mode) }
  @hints[peer] = @modes[mode].bits_per_second
}

// Asks for one sample of this mode, for this peer and messages of about this size, ahead of modes
// that have waited longer. It doesn't bring a sample forward, or allow one that otherwise couldn't
// be taken. It stands until a chain samples that mode, another request for the same link replaces
// it, or the peer is forgotten.
pub fn Ladder.request_sample(edit self, peer: Peer, size: Size, mode: Int) fails Problem {
  claim fails == not (0 <= mode < @modes.size)
  claim if fails { fails :unknown_mode(named) and named == mode }
  claim if fails { identical(self, old self) }
  claim if succeeds { @request_of(peer, size) == mode }

  // claims/links.stet
  claim if succeeds { @has_used_link(old self, peer, size) }
  claim @keeps_results(old self, peer, size) and @keeps_turns(old self, peer, size)
  claim @keeps_other_links(old self, peer, size) and identical(@hints, old @hints)

  if not (0 <= mode < @modes.size) { fail :unknown_mode(mode) }
  edit link = @use_link(peer, size)
  link.sampler.request(mode)
}

// Drops all that's known of a peer. Nothing else does, so call this when one goes away.
pub fn Ladder.forget(edit self, peer: Peer) {
  claim not @peers.has(peer) and not @hints.has(peer)
  claim every other: Peer {
    other == peer or @hints.get(other) == (old @hints).get(other)
  }

  claim every other: Peer, size: Size {
    other == peer or identical(@link(other, size), (old self).link(other, size))
  }

  @peers.swap_remove(peer)
  @hints.swap_remove(peer)
}

// Returns what's known of a mode, for this peer and messages of about this size.
pub fn Ladder.stats(self, peer: Peer, size: Size, mode: Int) -> Stats fails Problem {
  claim fails == not (0 <= mode < @modes.size)
  claim if fails { fails :unknown_mode(named) and named == mode }
  claim if succeeds { result == @stats_of(peer, size, mode) }
  claim if succeeds {
    (result.success_ppm * 1_000_000 - @rate_of(peer, size, mode)).abs() <= 500_000
  }

  if not (0 <= mode < @modes.size) { fail :unknown_mode(mode) }
  link = @link(peer, size) else return Stats {}
  link.history.stats(mode)
}

// Returns all of the modes for this peer and size, from the best useful throughput to the worst.
pub fn Ladder.ranking(self, peer: Peer, size: Size) -> List<Int> {
  claim every mode: Int { result.has(mode) == (0 <= mode < @modes.size) }
  claim result.size == @modes.size and result.all_distinct(mode => mode)
  claim every j in 0..result.size {
    every i in 0..j { @ranks_above(peer, size, result[i], result[j]) }
  }

  @rungs(peer, size).map(rung => rung.mode)
}

// Sizes with the same class share their success rates. Classes count up from 0, for the smallest.
pub fn Ladder.size_class(self, size: Size) -> Int {
  claim 0 <= result <= @class_limits.size
  claim result <= @options.size_limits.size

  @class_limits.count(limit => size > limit)
}

fn Ladder.rungs(self, peer: Peer, size: Size) -> List<Rung> {
  claim @is_ranking(peer, size, result)

  link = @link(peer, size) else return rank(@modes, History.new(@modes.size), size)
  rank(@modes, link.history, size)
}

// Returns a link, after making it if this is its first use.
fn Ladder.use_link(edit self, peer: Peer, size: Size) -> edit Link {
  class = @size_class(size)
  edit links = @peers.get_or_insert_by(peer, () => Map())
  links.get_or_insert_by(class, () => {
    @links_made += 1
    Link.new(@modes.size, @options, @links_made - 1)
  })
}

fn Ladder.link(self, peer: Peer, size: Size) -> read Link? {
  links = try @peers.get(peer)
  links.get(@size_class(size))
}
