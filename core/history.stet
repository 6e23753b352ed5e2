// Fading success rates for each mode, on one link.

// Rates are whole parts per million, so that modes can be compared exactly.
pub const perfect = 1_000_000
pub type PartsPerMillion = Int where 0 <= it <= perfect

// With a longer memory, one result would move a rate so little that rounding would distort it.
const max_memory = 10_000
pub type Memory = Int where 1 <= it <= max_memory

// How much evidence there is behind a rate. An attempt starts with the fresh weight.
const fresh_weight = 1_000_000
type Weight = Int where 0 <= it <= max_memory * fresh_weight

pub type Outcome = delivered | lost

// What's known of one mode. The two counts never fade. The rate is 0 until the first attempt.
pub data Stats { attempts: Int = 0, deliveries: Int = 0, success_ppm: PartsPerMillion = 0 }

// Returns the recent share of attempts that were delivered, or none if there haven't been any.
pub fn Stats.success_rate(self) -> F64? {
  if @attempts == 0 { none } else { F64(@success_ppm) / F64(perfect) }
}

type Entry { stats: Stats = Stats {}, weight: Weight = 0 }

// The entries are in the same order as the modes.
pub type History { entries: List<Entry> }

pub fn History.new(mode_count: Size) -> History {
  History { entries: List.filled(mode_count, Entry {}) }
}

pub fn History.mode_count(self) -> Size { @entries.size }

pub fn History.stats(self, mode: Int) -> Stats {
  require 0 <= mode < @mode_count()

  @entries[mode].stats
}

pub spec fn History.weight(self, mode: Int) -> Int {
  if 0 <= mode < @mode_count() { @entries[mode].weight } else { 0 }
}

// Counts one attempt. Every mode's evidence fades, and not only this one's, so that a new result in
// a mode that's seldom tried outweighs its stale ones.
pub fn History.record(edit self, mode: Int, outcome: Outcome, memory: Memory) {
  require 0 <= mode < @mode_count()

  claim @mode_count() == (old self).mode_count()
  claim is_counted((old self).stats(mode), outcome, @stats(mode))
  claim every other in 0..@mode_count() {
    other == mode or @stats(other) == (old self).stats(other)
  }

  claim every other in 0..@mode_count() {
    is_faded((old self).weight(other), memory, other == mode, @weight(other))
  }

  claim is_mean((old self).stats(mode), outcome, @weight(mode), @stats(mode))

  for at, edit entry in @entries {
    entry.weight = entry.weight * (memory - 1) / memory
    if at == mode { entry.add(outcome) }
  }
}

// The rate stays the weighted mean of the results. Its steps are rounded up, so that it can reach
// both ends.
fn Entry.add(edit self, outcome: Outcome) {
  require @weight <= (max_memory - 1) * fresh_weight

  @weight += fresh_weight
  @stats.attempts += 1
  match outcome {
    :delivered => {
      @stats.deliveries += 1
      @stats.success_ppm += ((perfect - @stats.success_ppm) * fresh_weight).ceil_div(@weight)
    }
    :lost => @stats.success_ppm -= (@stats.success_ppm * fresh_weight).ceil_div(@weight)
  }
}

// Whether exactly one more attempt was counted, and the rate moved toward its outcome.
pub spec fn is_counted(before: Stats, outcome: Outcome, after: Stats) -> Bool {
  after.attempts == before.attempts + 1 and match outcome {
    :delivered => after.deliveries == before.deliveries + 1
      and (after.success_ppm > before.success_ppm or after.success_ppm == perfect)
    :lost => after.deliveries == before.deliveries
      and (after.success_ppm < before.success_ppm or after.success_ppm == 0)
  }
}

// Whether a mode's evidence lost one part in `memory`, rounded up, and then gained the new attempt
// if that was its own.
pub spec fn is_faded(before: Int, memory: Int, is_reported: Bool, after: Int) -> Bool {
  loss = before + (if is_reported { fresh_weight } else { 0 }) - after
  (loss - 1) * memory < before <= loss * memory
}

// Whether the new rate is within a part per million of the weighted mean of the old rate and the
// outcome. The weight is their total.
pub spec fn is_mean(before: Stats, outcome: Outcome, weight: Int, after: Stats) -> Bool {
  newest = if outcome == :delivered { perfect } else { 0 }
  total = before.success_ppm * (weight - fresh_weight) + newest * fresh_weight
  (after.success_ppm - 1) * weight < total < (after.success_ppm + 1) * weight
}
