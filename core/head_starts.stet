// The whole rule for a head start: one attempt in an untried mode that's expected to beat the best.
// Unlike the rest of core/, it's a part of the ladder, since it reads all of a peer's links.

part of ladder

// A rung, and the success rate that's expected of it.
data Prospect { rung: Rung, expected_ppm: PartsPerMillion }

// Returns the mode that gets this message's head start, if there is one.
fn Ladder.head_start(
  self,
  peer: Peer,
  size: Size,
  rungs: [Rung],
  allowance: Duration,
  may_sample: Bool,
) -> Rung? {
  proved require @is_ranking(peer, size, rungs)

  claim (result is not none) == @gets_head_start(peer, size, allowance, may_sample)
  claim if result is some(rung) {
    rungs.has(rung)
      and @wins_head_start(peer, size, allowance, rung.mode)
      and @is_vouched_for(peer, rung.mode)
      and chains.leaves_room_for_best(rung, rungs, allowance)
  }

  if not may_sample { return none }

  // Without a hint or borrowing, nothing is expected of an untried mode.
  proof head_start_needs_a_source(self, peer, size, allowance)
  hint = @hints.get(peer)
  if hint is none and not @options.borrowing { return none }

  links = @peers.get(peer)
  class = @size_class(size)
  if links?.get(class) is some(link) and link.history.is_in_trouble() { return none }

  lenders: read Map<Size, Link>? = if @options.borrowing { links } else { none }
  prospects =
    rungs.map(rung => Prospect { rung, expected_ppm: expected_ppm(rung, lenders, class, hint) })
  chosen = choose(prospects, allowance)
  proof choice_holds_for_modes(self, peer, size, rungs, prospects, allowance, chosen)
  chosen
}

// A mode's expected rate is its own, or else a borrowed one, or else what the hint says.
fn expected_ppm(
  rung: Rung,
  lenders: read Map<Size, Link>?,
  class: Size,
  hint: BitsPerSecond?,
) -> PartsPerMillion {
  proved require if lenders is some(links) {
    every _, link in links { 0 <= rung.mode < link.history.mode_count() }
  }

  if rung.is_tried() { return rung.stats.success_ppm }
  if lenders is some(links) and borrowed_rate(links, class, rung.mode) is some(rate) { return rate }
  if hint is some(speed) and rung.bits_per_second <= speed { perfect } else { 0 }
}

// Returns a mode's rate in the nearest size class that has tried it, or the larger of two as near.
fn borrowed_rate(links: Map<Size, Link>, class: Size, mode: Int) -> PartsPerMillion? {
  proved require every _, link in links { 0 <= mode < link.history.mode_count() }

  claim (result is not none) == any _, link in links { link.has_tried(mode) }
  claim if result is some(rate) {
    any lender, link in links {
      link.lends(mode, rate) and every other, rival in links {
        if rival.has_tried(mode) { is_as_near(lender, other, class) }
      }
    }
  }

  var nearest: (Size, PartsPerMillion)? = none
  for lender, link in links {
    invariant if nearest is some((found, rate)) {
      links.get(found) is some(source) and source.lends(mode, rate)
    }

    invariant every other, rival in links {
      if not _rest.has(other) and rival.has_tried(mode) {
        nearest is some((found, _)) and is_as_near(found, other, class)
      }
    }

    if nearest is some((rival, _)) and not is_nearer(lender, rival, class) { continue }
    stats = link.history.stats(mode)
    if stats.attempts > 0 { nearest = (lender, stats.success_ppm) }
  }

  nearest?.1
}

fn is_nearer(lender: Size, rival: Size, class: Size) -> Bool {
  ((lender - class).abs(), -lender) < ((rival - class).abs(), -rival)
}

// Returns the mode that goes before all others that qualify. The prospects are in ranking order.
fn choose(prospects: [Prospect], allowance: Duration) -> Rung? {
  claim is_chosen(result, prospects, allowance)

  best = try best_prospect(prospects, allowance)
  var chosen: Prospect? = none
  for at, prospect in prospects {
    invariant is_choice(chosen, prospects[..at], best, allowance)
    invariant if chosen is some(winner) { prospects.has(winner) }

    if not prospect.qualifies(best, allowance) { continue }
    if chosen is some(rival) and not prospect.goes_before(rival) { continue }
    chosen = prospect
  }

  chosen?.rung
}

// The best mode goes by the link's own ranking, whatever is expected of it.
fn best_prospect(prospects: [Prospect], allowance: Duration) -> Prospect? {
  prospects.first_where(prospect => prospect.rung.fits(allowance))
}

fn Prospect.qualifies(self, best: Prospect, allowance: Duration) -> Bool {
  not @rung.is_tried()
    and @outperforms(best)
    and @rung.attempt_time is some(time)
    and best.rung.fits(allowance - time)
}

fn Prospect.goes_before(self, other: Prospect) -> Bool {
  if @outperforms(other) or other.outperforms(self) { return @outperforms(other) }
  (@rung.bits_per_second, @rung.mode) < (other.rung.bits_per_second, other.rung.mode)
}

// This is `Rung.outperforms`, for expected rates.
fn Prospect.outperforms(self, other: Prospect) -> Bool {
  @expected_ppm * other.rung.attempt_picoseconds > other.expected_ppm * @rung.attempt_picoseconds
}
