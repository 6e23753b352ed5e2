// Picks among faster but more fragile sending modes from recent delivery results, and gives every
// message a fallback chain that fits its time allowance.

pub module

// A caller's release checks generic code again, and may refuse a guard there that needs our claims.
// So what a ladder calls asks for such facts by `proved require` (test/generic_guards.sh).
must only panic explicitly

part proofs/rungs

import ./core/chains { has_trial }
import ./core/head_starts { Prospect }
import ./core/history { History, is_counted, is_faded, is_mean, losses_after, perfect }
import ./core/modes { attempt_picoseconds, fits }
import ./core/ranking { Rung, best_that_fits, is_ranked, rank }
import ./core/sampling { Sampler }

pub type Mode = modes.Mode
pub type BitsPerSecond = modes.BitsPerSecond
pub type Overhead = modes.Overhead
pub type AttemptTime = modes.AttemptTime
pub type Chain = chains.Chain
pub type Step = chains.Step
pub type Attempts = chains.Attempts
pub type Percent = sampling.Percent
pub type Memory = history.Memory
pub type Outcome = history.Outcome
pub type Stats = history.Stats
pub type PartsPerMillion = history.PartsPerMillion

pub data Options {
  // The most of each link's messages that may be samples.
  sample_percent: Percent = 10,
  // The most attempts that a chain gives any one mode.
  attempts_per_mode: Attempts = 2,
  // About how many of a link's latest attempts its rates are based on. A shorter memory follows
  // changes sooner, and a longer one is steadier.
  memory: Memory = 50,
  // The largest size in each size class, in bytes. Larger messages share one more class. They can
  // be in any order, and repeats are ignored.
  size_limits: List<Size> = [16, 64, 256, 1024, 4096, 16_384, 65_536],
  // Whether a link may get head starts from the same peer's results in other size classes.
  borrowing: Bool = false,
}

pub type Problem = no_modes | unknown_mode(Int) | no_mode_fits

Problem is Shown {
  fn text(self) -> Text {
    match self {
      :no_modes => "a ladder needs at least one mode"
      :unknown_mode(mode) => "the ladder has no mode {mode}"
      :no_mode_fits => "no mode can send the message within its allowance"
    }
  }
}

// All that's known about one peer and one size class.
type Link { history: History, sampler: Sampler }

fn Link.new(mode_count: Size, options: Options, number: Int) -> Link {
  Link { history: History.new(mode_count), sampler: Sampler.new(options.sample_percent, number) }
}

// A mode is named by its position in `modes`. Each peer's links are keyed by their size class.
pub type Ladder<Peer: Key + Copy + Owned> {
  pub readonly modes: List<Mode>,
  pub readonly options: Options,
  // The options' size limits, without repeats.
  class_limits: List<Size>,
  peers: Map<Peer, Map<Size, Link>>,
  // The speed of the hinted mode, for each peer that has a hint.
  hints: Map<Peer, BitsPerSecond>,
  // This includes those that have been forgotten, so that no two links get the same number.
  links_made: Int = 0,
}
  claim every _, links in @peers {
    every _, link in links {
      link.history.mode_count() == @modes.size and link.sampler.percent == @options.sample_percent
    }
  }

  claim @class_limits.all_distinct(limit => limit)
    and @class_limits.size <= @options.size_limits.size
  claim every limit: Size { @class_limits.has(limit) == @options.size_limits.has(limit) }
  claim every pub method { @modes == old @modes and @options == old @options }

// The modes can be listed in any order.
pub fn Ladder.new(modes: [Mode], take options: Options = Options {}) -> Ladder<Peer> fails Problem {
  claim fails == modes.is_empty()
  claim if succeeds { result.modes == modes and result.options == old options }
  claim if succeeds { result.peers.is_empty() and result.hints.is_empty() }
  claim if succeeds {
    every peer: Peer, size: Size, mode: Int {
      result.stats_of(peer, size, mode) == Stats {} and result.credit_of(peer, size) == 0
    }
  }

  if modes.is_empty() { fail :no_modes }
  var class_limits = options.size_limits.sorted()
  class_limits.dedup()
  Ladder { modes: copy modes, options, class_limits, peers: Map(), hints: Map() }
}

// Returns the chain for sending `size` bytes to the peer within the allowance. Call it once for
// each message, since that's how samples are shared out. It counts no attempts.
//
// A sample can take time that the best mode needed, so pass `may_sample: false` for a message that
// is too important for that. It then gets no head start either.
pub fn Ladder.plan(
  edit self,
  peer: Peer,
  size: Size,
  allowance: Duration,
  may_sample: Bool = true,
) -> Chain fails Problem {
  claim fails == not any mode in @modes { fits(mode, size, allowance) }
  claim if succeeds { not result.steps.is_empty() } else { identical(self, old self) }

  // Each step has all the time that its mode needs, and together they fit the allowance.
  claim if succeeds {
    every step in result.steps {
      0 <= step.mode < @modes.size and fits(@modes[step.mode], size, step.attempt_time)
    }
  }

  claim if succeeds {
    result.steps.sum(step => step.attempts * step.attempt_time.micros()) <= allowance.micros()
  }

  // No step asks for more time than its mode needs.
  claim if succeeds {
    every step in result.steps { @modes[step.mode].attempt_time(size) == step.attempt_time }
  }

  claim if succeeds {
    result.steps.size <= 4
      and result.steps.all_distinct(step => step.mode)
      and every step in result.steps { step.attempts <= @options.attempts_per_mode }
  }

  // Apart from a trial, a mode only goes short of attempts if there's no time left for another.
  claim if succeeds {
    every at, step in result.steps {
      (has_trial(result) and at == 0)
        or step.attempts == @options.attempts_per_mode
        or step.attempt_time > allowance - result.worst_case
    }
  }

  claim if succeeds and not has_trial(result) {
    every other, mode in @modes {
      if fits(mode, size, allowance) {
        (old self).is_as_good(peer, size, result.steps[0].mode, other)
      }
    }
  }

  // A sample or a head start is never in the best mode, and every other chain starts in it.
  claim if succeeds {
    has_trial(result) != (old self).is_best(peer, size, allowance, result.steps[0].mode)
  }

  claim if succeeds and result.is_sample {
    may_sample and result.steps[0].attempts == 1 and every other in 0..@modes.size {
      (old self).could_beat(peer, size, result.steps[0].mode, other)
    }
  }

  claim if succeeds and result.is_sample {
    (old self).has_waited(peer, size, result.steps[0].mode)
      or not (old self).wait_applies(peer, size, allowance, result.steps[0].mode)
  }

  claim if succeeds {
    result.is_head_start
      == (may_sample
        and not (old self).is_in_trouble(peer, size)
        and (old self).any_qualifies(peer, size, allowance))
  }

  claim if succeeds and result.is_head_start {
    result.steps[0].attempts == 1
      and (old self).is_head_start(peer, size, allowance, result.steps[0].mode)
  }

  // A head start never costs a message its attempt in the best mode, and is never a blind guess.
  claim if succeeds and result.is_head_start {
    result.steps.size > 1 and (old self).is_best(peer, size, allowance, result.steps[1].mode)
  }

  claim if succeeds and result.is_head_start {
    (old self).is_vouched_for(peer, result.steps[0].mode)
  }

  // A requested mode is sampled at its first chance, and only that uses the request up.
  claim if succeeds and result.is_sample and (old self).request_of(peer, size) is some(mode) {
    result.steps[0].mode == mode or not (old self).is_candidate(peer, size, allowance, mode)
  }

  claim if succeeds {
    before = (old self).request_of(peer, size)
    @request_of(peer, size)
      == if result.is_sample and result.steps[0].mode == before { none } else { before }
  }

  // No mode loses its turn except to a request, which can't then take another.
  claim if succeeds and result.is_sample {
    (old self).is_in_turn(peer, size, allowance, result.steps[0].mode)
      or ((old self).request_of(peer, size) == result.steps[0].mode
        and @request_of(peer, size) is none)
  }

  // Any sample starts its own mode's wait. The others keep their places in line.
  claim if succeeds {
    every mode: Int {
      @last_sample_of(peer, size, mode)
        == if result.is_sample and result.steps[0].mode == mode {
          @messages_of(peer, size)
        } else {
          (old self).last_sample_of(peer, size, mode)
        }
    }
  }

  claim if succeeds and not (old self).is_in_trouble(peer, size) {
    (old self).has_most_reliable(peer, size, chains.spare_time(result, allowance), result)
  }

  claim if succeeds and (old self).is_in_trouble(peer, size) {
    (old self).has_slowest_then_most_reliable(
      peer,
      size,
      chains.spare_time(result, allowance),
      result,
    )
  }

  claim if succeeds { (old self).has_last_resort(size, allowance, result) }
  claim if succeeds and has_trial(result) {
    (old self).has_best_behind_trial(peer, size, allowance, result)
  }

  claim every any_peer: Peer, any_size: Size, mode: Int {
    @stats_of(any_peer, any_size, mode) == (old self).stats_of(any_peer, any_size, mode)
  }

  claim @losses_of(peer, size) == (old self).losses_of(peer, size)
  claim every mode: Int {
    @mode_losses_of(peer, size, mode) == (old self).mode_losses_of(peer, size, mode)
  }

  // Only this link earns credit, and a sample is paid for. proved.stet adds this up over a run.
  claim if succeeds {
    @credit_of(peer, size) + (if result.is_sample { 100 } else { 0 })
      <= (old self).credit_of(peer, size) + @options.sample_percent
  }

  // Sampling never stops: each message earns its credit, and a sample that's due is taken, unless
  // a head start goes ahead of it.
  claim if succeeds {
    cost = if result.is_sample { 100 } else { 0 }
    @credit_of(peer, size)
      == min((old self).credit_of(peer, size) + @options.sample_percent - cost, 99)
  }

  claim if succeeds {
    @messages_of(peer, size) == (old self).messages_of(peer, size) + 1
  }

  claim if succeeds and result.is_sample { (old self).is_sample_due(peer, size) }
  claim if succeeds and may_sample and (old self).is_sample_due(peer, size) {
    has_trial(result) or not (old self).has_candidate(peer, size, allowance)
  }

  claim every other_peer: Peer, other_size: Size {
    (other_peer == peer and @size_class(other_size) == @size_class(size))
      or @credit_of(other_peer, other_size) == (old self).credit_of(other_peer, other_size)
  }

  // Nothing else changes either, such as how far the old results have faded.
  claim identical(@hints, old @hints)
  claim @keeps_other_links(old self, peer, size)
  claim if (old self).link(peer, size) is some(before) {
    @link(peer, size) is some(after) and after.history == before.history
  }

  rungs = @rungs(peer, size)
  if not rungs.any(rung => rung.fits(allowance)) { fail :no_mode_fits }

  offered = if may_sample and (@options.borrowing or @hints.has(peer)) {
    @head_start(peer, size, rungs, allowance)
  } else {
    none
  }

  edit link = @use_link(peer, size)
  is_in_trouble = link.history.is_in_trouble()
  head_start = if is_in_trouble { none } else { offered }

  // These steps tie the sampler to the ladder's claims, which otherwise take a very long search.
  prove identical(link.sampler, (old self).sampler_of(peer, size))
  prove link.sampler.credit == (old self).credit_of(peer, size)
  prove link.sampler.percent == (old self).options.sample_percent
  prove is_in_trouble == (old self).is_in_trouble(peer, size)
  sample = link.sampler.next(rungs, allowance, may_sample and head_start is none, is_in_trouble)
  spec credit = link.sampler.credit
  prove @credit_of(peer, size) == credit
  proof first_rung_is_best(old self, peer, size, rungs, allowance)
  proof head_start_needs_a_source(old self, peer, size, allowance)
  proof candidate_has_a_rung(old self, peer, size, rungs, allowance)
  proof if sample is some(rung) { sample_could_win(old self, peer, size, rungs, rung) }
  proof if sample is some(rung) {
    line_holds_for_modes(old self, peer, size, rungs, allowance, rung)
  }

  chain =
    chains.build(rungs, sample, head_start, allowance, @options.attempts_per_mode, is_in_trouble)
  proof fallback_holds_for_modes(old self, peer, size, rungs, allowance, chain)
  chain
}

// Counts one attempt that was really made, to send `size` bytes to the peer in this mode.
pub fn Ladder.report(edit self, peer: Peer, size: Size, mode: Int, outcome: Outcome) fails Problem {
  claim fails == not (0 <= mode < @modes.size)
  claim if fails { fails :unknown_mode(named) and named == mode }
  claim if fails { identical(self, old self) }
  claim if succeeds {
    is_counted((old self).stats_of(peer, size, mode), outcome, @stats_of(peer, size, mode))
  }

  claim every other_peer: Peer, other_size: Size, other_mode: Int {
    (other_peer == peer and @size_class(other_size) == @size_class(size) and other_mode == mode)
      or @stats_of(other_peer, other_size, other_mode)
        == (old self).stats_of(other_peer, other_size, other_mode)
  }

  claim every any_peer: Peer, any_size: Size {
    @credit_of(any_peer, any_size) == (old self).credit_of(any_peer, any_size)
  }

  // All of this link's evidence fades as the memory says, and the rate is the mean of what's left.
  claim if succeeds {
    every other in 0..@modes.size {
      before = (old self).weight_of(peer, size, other)
      is_faded(before, @options.memory, other == mode, @weight_of(peer, size, other))
    }
  }

  claim if succeeds {
    before = (old self).rate_of(peer, size, mode)
    is_mean(before, outcome, @weight_of(peer, size, mode), @rate_of(peer, size, mode))
  }

  claim every other: Int {
    other == mode or @rate_of(peer, size, other) == (old self).rate_of(peer, size, other)
  }

  // These say when a link is in trouble, and when a mode is failing.
  claim if succeeds {
    @losses_of(peer, size) == losses_after((old self).losses_of(peer, size), outcome)
  }

  claim if succeeds {
    every other in 0..@modes.size {
      before = (old self).mode_losses_of(peer, size, other)
      @mode_losses_of(peer, size, other)
        == if other == mode { losses_after(before, outcome) } else { before }
    }
  }

  // Other links' results don't fade, and this link's modes keep their turns to be sampled.
  claim @keeps_other_links(old self, peer, size)
  claim if (old self).link(peer, size) is some(before) {
    @link(peer, size) is some(after) and identical(after.sampler, before.sampler)
  }

  claim identical(@hints, old @hints)
  claim @request_of(peer, size) == (old self).request_of(peer, size)

  if not (0 <= mode < @modes.size) { fail :unknown_mode(mode) }
  edit link = @use_link(peer, size)
  link.history.record(mode, outcome, @options.memory)
}

// Says that the peer should manage this mode, and any that's no faster, at every size. It lasts
// until another hint replaces it, or the peer is forgotten.
pub fn Ladder.hint(edit self, peer: Peer, mode: Int) fails Problem {
  claim fails == not (0 <= mode < @modes.size)
  claim if fails { fails :unknown_mode(named) and named == mode }
  claim if fails { identical(self, old self) }
  claim if succeeds { @hints.get(peer) == @modes[mode].bits_per_second }
  claim every other: Peer {
    other == peer or @hints.get(other) == (old @hints).get(other)
  }

  // A hint counts no attempt, and isn't a link's first use.
  claim identical(@peers, old @peers) and @links_made == old @links_made

  if not (0 <= mode < @modes.size) { fail :unknown_mode(mode) }
  @hints[peer] = @modes[mode].bits_per_second
}

// Asks for one sample of this mode, for this peer and messages of about this size, ahead of modes
// that have waited longer. It doesn't bring a sample forward, or allow one that otherwise couldn't
// be taken. It stands until a chain samples that mode, another request for the same link replaces
// it, or the peer is forgotten.
pub fn Ladder.request_sample(edit self, peer: Peer, size: Size, mode: Int) fails Problem {
  claim fails == not (0 <= mode < @modes.size)
  claim if fails { fails :unknown_mode(named) and named == mode }
  claim if fails { identical(self, old self) }
  claim if succeeds { @request_of(peer, size) == mode }
  claim @keeps_other_links(old self, peer, size) and identical(@hints, old @hints)

  // A request counts no attempt, and can't hide a failing mode or end trouble.
  claim every any_peer: Peer, any_size: Size, any_mode: Int {
    @stats_of(any_peer, any_size, any_mode) == (old self).stats_of(any_peer, any_size, any_mode)
  }

  claim if (old self).link(peer, size) is some(before) {
    @link(peer, size) is some(after) and after.history == before.history
  }

  // It brings no sample forward, and changes no mode's place in line or wait.
  claim every any_peer: Peer, any_size: Size {
    @credit_of(any_peer, any_size) == (old self).credit_of(any_peer, any_size)
  }

  claim @messages_of(peer, size) == (old self).messages_of(peer, size)
  claim every other: Int {
    @last_sample_of(peer, size, other) == (old self).last_sample_of(peer, size, other)
  }

  // It's a new link's first use.
  claim @sampler_of(peer, size).link_number == (old self).sampler_of(peer, size).link_number
  claim if succeeds {
    @links_made == old @links_made + if (old self).link(peer, size) is none { 1 } else { 0 }
  }

  if not (0 <= mode < @modes.size) { fail :unknown_mode(mode) }
  edit link = @use_link(peer, size)
  link.sampler.request(mode)
}

// Drops all that's known of a peer. Nothing else does, so call this when one goes away.
pub fn Ladder.forget(edit self, peer: Peer) {
  claim every size: Size, mode: Int { @stats_of(peer, size, mode) == Stats {} }
  claim every other: Peer, size: Size, mode: Int {
    other == peer or @stats_of(other, size, mode) == (old self).stats_of(other, size, mode)
  }

  claim not @peers.has(peer) and not @hints.has(peer)
  claim every other: Peer {
    other == peer or @hints.get(other) == (old @hints).get(other)
  }

  claim every other: Peer, size: Size {
    other == peer or identical(@link(other, size), (old self).link(other, size))
  }

  @peers.swap_remove(peer)
  @hints.swap_remove(peer)
}

// Returns what's known of a mode, for this peer and messages of about this size.
pub fn Ladder.stats(self, peer: Peer, size: Size, mode: Int) -> Stats fails Problem {
  claim fails == not (0 <= mode < @modes.size)
  claim if fails { fails :unknown_mode(named) and named == mode }
  claim if succeeds { result == @stats_of(peer, size, mode) }
  claim if succeeds {
    (result.success_ppm * 1_000_000 - @rate_of(peer, size, mode)).abs() <= 500_000
  }

  if not (0 <= mode < @modes.size) { fail :unknown_mode(mode) }
  link = @link(peer, size) else return Stats {}
  link.history.stats(mode)
}

// Returns all of the modes for this peer and size, from the best useful throughput to the worst.
pub fn Ladder.ranking(self, peer: Peer, size: Size) -> List<Int> {
  claim every mode: Int { result.has(mode) == (0 <= mode < @modes.size) }
  claim result.size == @modes.size and result.all_distinct(mode => mode)
  claim every i in 0..result.size {
    every j in i..result.size { @is_as_good(peer, size, result[i], result[j]) }
  }

  claim every j in 0..result.size {
    every i in 0..j { @ranks_above(peer, size, result[i], result[j]) }
  }

  @rungs(peer, size).map(rung => rung.mode)
}

// Sizes with the same class share their success rates. Classes count up from 0, for the smallest.
pub fn Ladder.size_class(self, size: Size) -> Int {
  claim 0 <= result <= @class_limits.size
  claim result <= @options.size_limits.size

  @class_limits.count(limit => size > limit)
}

fn Ladder.rungs(self, peer: Peer, size: Size) -> List<Rung> {
  claim @is_ranking(peer, size, result)

  link = @link(peer, size) else return rank(@modes, History.new(@modes.size), size)
  rank(@modes, link.history, size)
}

// Returns the mode that gets a head start, if the message and its link allow one.
fn Ladder.head_start(self, peer: Peer, size: Size, rungs: [Rung], allowance: Duration) -> Rung? {
  proved require @is_ranking(peer, size, rungs)

  claim (result is not none) == @any_qualifies(peer, size, allowance)
  claim if result is some(rung) {
    rungs.has(rung)
      and @is_head_start(peer, size, allowance, rung.mode)
      and @is_vouched_for(peer, rung.mode)
  }

  claim if result is some(rung) { chains.leaves_room_for_best(rung, rungs, allowance) }

  prospects = @prospects(peer, size, rungs)
  proof prospects_match_modes(self, peer, size, rungs, prospects, allowance)
  chosen = head_starts.choose(prospects, allowance)

  // These steps restate the choice among prospects as one among modes.
  prove if chosen is some(rung) { @qualifies(peer, size, allowance, rung.mode) }
  prove if chosen is some(rung) {
    every other in prospects {
      if @qualifies(peer, size, allowance, other.rung.mode) {
        not @is_preferred(peer, size, other.rung.mode, rung.mode)
      }
    }
  }

  prove if chosen is some(rung) {
    every other in 0..@modes.size {
      if @qualifies(peer, size, allowance, other) {
        not @is_preferred(peer, size, other, rung.mode)
      }
    }
  }

  chosen
}

// Gives each rung its expected rate.
fn Ladder.prospects(self, peer: Peer, size: Size, rungs: [Rung]) -> List<Prospect> {
  proved require @is_ranking(peer, size, rungs)

  claim @has_prospects(peer, size, rungs, result)

  class = @size_class(size)
  lenders: read Map<Size, Link>? = if @options.borrowing { @peers.get(peer) } else { none }
  hint = @hints.get(peer)
  rungs.map(rung => {
    expected_ppm = if rung.is_tried() {
      rung.stats.success_ppm
    } else if lenders is some(links) and borrowed_rate(links, class, rung.mode) is some(rate) {
      rate
    } else if hint is some(speed) and rung.bits_per_second <= speed {
      perfect
    } else {
      0
    }

    Prospect { rung, expected_ppm }
  })
}

// Returns a mode's rate in the nearest size class that has tried it, or the larger of two as near.
fn borrowed_rate(links: Map<Size, Link>, class: Size, mode: Int) -> PartsPerMillion? {
  proved require every _, link in links { 0 <= mode < link.history.mode_count() }

  claim (result is not none) == any _, link in links { link.has_tried(mode) }
  claim if result is some(rate) {
    any lender, link in links {
      link.lends(mode, rate) and every other, rival in links {
        if rival.has_tried(mode) { is_as_near(lender, other, class) }
      }
    }
  }

  var nearest: (Size, PartsPerMillion)? = none
  for lender, link in links {
    invariant if nearest is some((found, rate)) {
      links.get(found) is some(source) and source.lends(mode, rate)
    }

    invariant every other, rival in links {
      if not _rest.has(other) and rival.has_tried(mode) {
        nearest is some((found, _)) and is_as_near(found, other, class)
      }
    }

    if nearest is some((rival, _)) and not is_nearer(lender, rival, class) { continue }
    stats = link.history.stats(mode)
    if stats.attempts > 0 { nearest = (lender, stats.success_ppm) }
  }

  nearest?.1
}

fn is_nearer(lender: Size, rival: Size, class: Size) -> Bool {
  ((lender - class).abs(), -lender) < ((rival - class).abs(), -rival)
}

// Returns a link, after making it if this is its first use.
fn Ladder.use_link(edit self, peer: Peer, size: Size) -> edit Link {
  class = @size_class(size)
  edit links = @peers.get_or_insert_by(peer, () => Map())
  links.get_or_insert_by(class, () => {
    @links_made += 1
    Link.new(@modes.size, @options, @links_made - 1)
  })
}

fn Ladder.link(self, peer: Peer, size: Size) -> read Link? {
  links = try @peers.get(peer)
  links.get(@size_class(size))
}

pub spec fn Ladder.stats_of(self, peer: Peer, size: Size, mode: Int) -> Stats {
  if @link(peer, size) is some(link) and 0 <= mode < link.history.mode_count() {
    link.history.stats(mode)
  } else {
    Stats {}
  }
}

// What a link has saved toward its next sample, in hundredths of a sample.
pub spec fn Ladder.credit_of(self, peer: Peer, size: Size) -> Int {
  claim 0 <= result < 100

  if @link(peer, size) is some(link) { link.sampler.credit } else { 0 }
}

// Whether every link but this one is just as it was.
spec fn Ladder.keeps_other_links(self, before: Ladder<Peer>, peer: Peer, size: Size) -> Bool {
  every other_peer: Peer, other_size: Size {
    (other_peer == peer and @size_class(other_size) == @size_class(size))
      or identical(@link(other_peer, other_size), before.link(other_peer, other_size))
  }
}

// A mode's success rate as it's kept, in parts per trillion.
spec fn Ladder.rate_of(self, peer: Peer, size: Size, mode: Int) -> Int {
  if @link(peer, size) is some(link) { link.history.rate(mode) } else { 0 }
}

// How much evidence there is behind a mode's rate.
spec fn Ladder.weight_of(self, peer: Peer, size: Size, mode: Int) -> Int {
  if @link(peer, size) is some(link) { link.history.weight(mode) } else { 0 }
}

// How many of a link's attempts have been lost since its last delivery.
spec fn Ladder.losses_of(self, peer: Peer, size: Size) -> Int {
  if @link(peer, size) is some(link) { link.history.losses_in_a_row } else { 0 }
}

// The same, counting only one mode's attempts.
spec fn Ladder.mode_losses_of(self, peer: Peer, size: Size, mode: Int) -> Int {
  if @link(peer, size) is some(link) { link.history.mode_losses_in_a_row(mode) } else { 0 }
}

spec fn Ladder.is_in_trouble(self, peer: Peer, size: Size) -> Bool { @losses_of(peer, size) >= 4 }

spec fn Ladder.is_failing(self, peer: Peer, size: Size, mode: Int) -> Bool {
  @mode_losses_of(peer, size, mode) >= 3
}

// The sampler that a link has, or would be given.
spec fn Ladder.sampler_of(self, peer: Peer, size: Size) -> Sampler {
  if @link(peer, size) is some(link) {
    link.sampler
  } else {
    Sampler.new(@options.sample_percent, @links_made)
  }
}

// The number of the message that last sampled a mode, counting from 1, or 0 if none has.
pub spec fn Ladder.last_sample_of(self, peer: Peer, size: Size, mode: Int) -> Int {
  claim 0 <= result <= @messages_of(peer, size)

  if @link(peer, size) is some(link) { link.sampler.last_sample(mode) } else { 0 }
}

// The mode of a link's standing request.
spec fn Ladder.request_of(self, peer: Peer, size: Size) -> Int? {
  if @link(peer, size) is some(link) { link.sampler.requested } else { none }
}

// How many chains a link has been given.
pub spec fn Ladder.messages_of(self, peer: Peer, size: Size) -> Int {
  if @link(peer, size) is some(link) { link.sampler.messages } else { 0 }
}

// Whether a link's next message brings its credit up to a whole sample, and isn't put off.
spec fn Ladder.is_sample_due(self, peer: Peer, size: Size) -> Bool {
  @credit_of(peer, size) + @options.sample_percent >= 100
    and not @sampler_of(peer, size).is_put_off()
}

// Whether sampling this mode would risk the message on a failing mode, when it still has something
// to lose: the link isn't in trouble, or the best mode that fits the message isn't failing.
pub spec fn Ladder.wait_applies(
  self,
  peer: Peer,
  size: Size,
  allowance: Duration,
  mode: Int,
) -> Bool {
  opaque

  0 <= mode < @modes.size
    and @is_failing(peer, size, mode)
    and @modes[mode].attempt_time(size) is some(time)
    and any best in 0..@modes.size {
      @is_best(peer, size, allowance, best)
        and not fits(@modes[best], size, allowance - time)
        and (not @is_in_trouble(peer, size) or not @is_failing(peer, size, best))
    }
}

// Whether a mode has never been sampled, or was at least 200 messages before the link's next.
spec fn Ladder.has_waited(self, peer: Peer, size: Size, mode: Int) -> Bool {
  last = @last_sample_of(peer, size, mode)
  last == 0 or @messages_of(peer, size) + 1 >= last + 200
}

// Whether a mode other than the best fits and needn't wait, and if it never failed would still
// match the best one after a picosecond was taken off the best one's time.
spec fn Ladder.is_candidate(self, peer: Peer, size: Size, allowance: Duration, mode: Int) -> Bool {
  opaque

  0 <= mode < @modes.size and any best in 0..@modes.size {
    @is_best(peer, size, allowance, best)
      and mode != best
      and fits(@modes[mode], size, allowance)
      and (@has_waited(peer, size, mode) or not @wait_applies(peer, size, allowance, mode))
      and perfect * (attempt_picoseconds(@modes[best], size) - 1)
        >= @stats_of(peer, size, best).success_ppm * attempt_picoseconds(@modes[mode], size)
  }
}

spec fn Ladder.has_candidate(self, peer: Peer, size: Size, allowance: Duration) -> Bool {
  opaque

  any mode in 0..@modes.size { @is_candidate(peer, size, allowance, mode) }
}

// Whether no mode that could be sampled has waited longer than this one.
spec fn Ladder.is_in_turn(self, peer: Peer, size: Size, allowance: Duration, mode: Int) -> Bool {
  opaque

  every other in 0..@modes.size {
    if @is_candidate(peer, size, allowance, other) {
      @last_sample_of(peer, size, mode) <= @last_sample_of(peer, size, other)
    }
  }
}

// A mode's expected rate, in parts per million. The claims of `borrowed_rate` say what that is.
spec fn Ladder.expected_rate(self, peer: Peer, size: Size, mode: Int) -> Int {
  claim 0 <= result <= perfect

  own = @stats_of(peer, size, mode)
  if own.attempts > 0 { return own.success_ppm }
  if not (0 <= mode < @modes.size) { return 0 }
  if @options.borrowing
      and @peers.get(peer) is some(links)
      and borrowed_rate(links, @size_class(size), mode) is some(rate) {
    return rate
  }

  if @is_hinted(peer, mode) { perfect } else { 0 }
}

spec fn Link.has_tried(self, mode: Int) -> Bool { @history.stats(mode).attempts > 0 }

spec fn Link.lends(self, mode: Int, rate: Int) -> Bool {
  @has_tried(mode) and @history.stats(mode).success_ppm == rate
}

// Whether one class is nearer to this one than another is, or else as near and no smaller.
spec fn is_as_near(lender: Int, other: Int, class: Int) -> Bool {
  gap = (lender - class).abs()
  gap < (other - class).abs() or (gap == (other - class).abs() and lender >= other)
}

spec fn Ladder.is_hinted(self, peer: Peer, mode: Int) -> Bool {
  @hints.get(peer) is some(speed) and @modes[mode].bits_per_second <= speed
}

// Whether the peer's hint covers a mode, or borrowing is on and the mode works for this same peer.
spec fn Ladder.is_vouched_for(self, peer: Peer, mode: Int) -> Bool {
  opaque

  @is_hinted(peer, mode)
    or (@options.borrowing
      and @peers.get(peer) is some(links)
      and any _, link in links { link.history.stats(mode).success_ppm > 0 })
}

// Whether a mode is expected to deliver more messages in a given time than another is.
spec fn Ladder.is_favored(self, peer: Peer, size: Size, mode: Int, other: Int) -> Bool {
  opaque

  @expected_rate(peer, size, mode) * attempt_picoseconds(@modes[other], size)
    > @expected_rate(peer, size, other) * attempt_picoseconds(@modes[mode], size)
}

// Whether a mode qualifies for a head start.
spec fn Ladder.qualifies(self, peer: Peer, size: Size, allowance: Duration, mode: Int) -> Bool {
  opaque

  @stats_of(peer, size, mode).attempts <= 0
    and @modes[mode].attempt_time(size) is some(time)
    and any best in 0..@modes.size {
      @is_best(peer, size, allowance, best)
        and @is_favored(peer, size, mode, best)
        and fits(@modes[best], size, allowance - time)
    }
}

spec fn Ladder.any_qualifies(self, peer: Peer, size: Size, allowance: Duration) -> Bool {
  opaque

  any mode in 0..@modes.size { @qualifies(peer, size, allowance, mode) }
}

// Whether a mode qualifies, and no other that does is preferred to it.
spec fn Ladder.is_head_start(self, peer: Peer, size: Size, allowance: Duration, mode: Int) -> Bool {
  opaque

  @qualifies(peer, size, allowance, mode) and every other in 0..@modes.size {
    if @qualifies(peer, size, allowance, other) { not @is_preferred(peer, size, other, mode) }
  }
}

// The higher expected throughput goes first, then the lower speed, then the earlier in the list.
spec fn Ladder.is_preferred(self, peer: Peer, size: Size, mode: Int, other: Int) -> Bool {
  opaque

  if @is_favored(peer, size, mode, other) { return true }
  if @is_favored(peer, size, other, mode) { return false }
  speed = @modes[mode].bits_per_second
  other_speed = @modes[other].bits_per_second
  speed < other_speed or (speed == other_speed and mode < other)
}

// Whether a mode delivers at least as many messages in a given time as another does.
spec fn Ladder.is_as_good(self, peer: Peer, size: Size, mode: Int, other: Int) -> Bool {
  opaque

  @stats_of(peer, size, mode).success_ppm * attempt_picoseconds(@modes[other], size)
    >= @stats_of(peer, size, other).success_ppm * attempt_picoseconds(@modes[mode], size)
}

// Whether a mode is the first in the ranking, of those that fit this time.
spec fn Ladder.is_best(self, peer: Peer, size: Size, time: Duration, mode: Int) -> Bool {
  opaque

  fits(@modes[mode], size, time) and every other in 0..@modes.size {
    other == mode or not fits(@modes[other], size, time) or @ranks_above(peer, size, mode, other)
  }
}

// The order of the ranking. Of two modes with the same throughput, one whose rate is known to be 0
// goes last, and otherwise the slower goes first, and then the earlier in the list.
spec fn Ladder.ranks_above(self, peer: Peer, size: Size, mode: Int, other: Int) -> Bool {
  if not @is_as_good(peer, size, other, mode) { return true }
  if not @is_as_good(peer, size, mode, other) { return false }
  if @has_zero_rate(peer, size, mode) != @has_zero_rate(peer, size, other) {
    return @has_zero_rate(peer, size, other)
  }

  speed = @modes[mode].bits_per_second
  other_speed = @modes[other].bits_per_second
  speed < other_speed or (speed == other_speed and mode < other)
}

spec fn Ladder.has_zero_rate(self, peer: Peer, size: Size, mode: Int) -> Bool {
  @stats_of(peer, size, mode).attempts > 0 and @stats_of(peer, size, mode).success_ppm == 0
}

// Whether a mode that never failed would deliver more messages in a given time than another does.
spec fn Ladder.could_beat(self, peer: Peer, size: Size, mode: Int, other: Int) -> Bool {
  opaque

  perfect * attempt_picoseconds(@modes[other], size)
    > @stats_of(peer, size, other).success_ppm * attempt_picoseconds(@modes[mode], size)
}

// Whether the chain has a mode that's as reliable as any that fits this time.
spec fn Ladder.has_most_reliable(
  self,
  peer: Peer,
  size: Size,
  time: Duration,
  chain: Chain,
) -> Bool {
  opaque

  every other, mode in @modes {
    if fits(mode, size, time) {
      any step in chain.steps {
        @stats_of(peer, size, step.mode).success_ppm >= @stats_of(peer, size, other).success_ppm
      }
    }
  }
}

// Whether the chain has a mode that's as slow as any that fits this time, and one that's as
// reliable as any that fits beside it.
spec fn Ladder.has_slowest_then_most_reliable(
  self,
  peer: Peer,
  size: Size,
  time: Duration,
  chain: Chain,
) -> Bool {
  opaque

  any step in chain.steps {
    @has_most_reliable(
      peer,
      size,
      chains.time_beside(chain, step.mode, step.attempt_time, time),
      chain,
    )
      and every mode in @modes {
        if fits(mode, size, time) { @modes[step.mode].bits_per_second <= mode.bits_per_second }
      }
  }
}

// Whether no mode that's slower than all of the chain's would fit in the time left over.
spec fn Ladder.has_last_resort(self, size: Size, allowance: Duration, chain: Chain) -> Bool {
  opaque

  every mode in @modes {
    if fits(mode, size, allowance - chain.worst_case) {
      any step in chain.steps { @modes[step.mode].bits_per_second <= mode.bits_per_second }
    }
  }
}

// Whether the second step is the best of the other modes that fit after the first, if any do.
spec fn Ladder.has_best_behind_trial(
  self,
  peer: Peer,
  size: Size,
  allowance: Duration,
  chain: Chain,
) -> Bool {
  opaque

  chain.steps.size > 0 and every other, mode in @modes {
    if other != chain.steps[0].mode and fits(mode, size, allowance - chain.steps[0].attempt_time) {
      chain.steps.size > 1 and @is_as_good(peer, size, chain.steps[1].mode, other)
    }
  }
}
