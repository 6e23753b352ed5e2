// Fading success rates for each mode, on one link.

// Rates are shown in whole parts per million, so that modes can be compared exactly.
pub const perfect = 1_000_000
pub type PartsPerMillion = Int where 0 <= it <= perfect

// Each report rounds a rate and its weight, and about `memory` of those errors add up. So both are
// kept far more finely than a rate is shown, and the memory is limited.
const trillion = 1_000_000_000_000
type PartsPerTrillion = Int where 0 <= it <= trillion

const max_memory = 10_000
pub type Memory = Int where 1 <= it <= max_memory

// How much evidence there is behind a rate. An attempt starts with the fresh weight.
const fresh_weight = trillion
type Weight = Int where 0 <= it <= max_memory * fresh_weight

// How many attempts in a row have to be lost for a link to be in trouble, or a mode to be failing.
const trouble_losses = 4
const failing_losses = 3

pub type Outcome = delivered | lost

// What's known of one mode. The two counts never fade. The rate is 0 until the first attempt.
pub data Stats { attempts: Int = 0, deliveries: Int = 0, success_ppm: PartsPerMillion = 0 }

// Returns the recent share of attempts that were delivered, or none if there haven't been any.
pub fn Stats.success_rate(self) -> F64? {
  if @attempts == 0 { none } else { F64(@success_ppm) / F64(perfect) }
}

type Entry {
  attempts: Int = 0,
  deliveries: Int = 0,
  rate: PartsPerTrillion = 0,
  weight: Weight = 0,
  losses_in_a_row: Int = 0,
}

// The entries are in the same order as the modes.
pub type History { entries: List<Entry>, pub readonly losses_in_a_row: Int = 0 }

pub fn History.new(mode_count: Size) -> History {
  History { entries: List.filled(mode_count, Entry {}) }
}

pub fn History.mode_count(self) -> Size { @entries.size }

pub fn History.stats(self, mode: Int) -> Stats {
  proved require 0 <= mode < @mode_count()

  entry = @entries[mode]
  Stats {
    attempts: entry.attempts,
    deliveries: entry.deliveries,
    success_ppm: nearest_ppm(entry.rate),
  }
}

pub fn History.is_in_trouble(self) -> Bool { @losses_in_a_row >= trouble_losses }

pub fn History.is_failing(self, mode: Int) -> Bool {
  require 0 <= mode < @mode_count()

  @entries[mode].losses_in_a_row >= failing_losses
}

fn nearest_ppm(rate: PartsPerTrillion) -> PartsPerMillion {
  one_ppm = trillion / perfect
  (rate + one_ppm / 2) / one_ppm
}

pub spec fn History.rate(self, mode: Int) -> Int {
  if 0 <= mode < @mode_count() { @entries[mode].rate } else { 0 }
}

pub spec fn History.weight(self, mode: Int) -> Int {
  if 0 <= mode < @mode_count() { @entries[mode].weight } else { 0 }
}

pub spec fn History.mode_losses_in_a_row(self, mode: Int) -> Int {
  if 0 <= mode < @mode_count() { @entries[mode].losses_in_a_row } else { 0 }
}

// Counts one attempt. Every mode's evidence fades, and not only this one's, so that a new result in
// a mode that's seldom tried outweighs its stale ones.
pub fn History.record(edit self, mode: Int, outcome: Outcome, memory: Memory) {
  proved require 0 <= mode < @mode_count()

  claim @mode_count() == (old self).mode_count()
  claim is_counted((old self).stats(mode), outcome, @stats(mode))
  claim every other in 0..@mode_count() {
    other == mode
      or (@stats(other) == (old self).stats(other) and @rate(other) == (old self).rate(other))
  }

  claim every other in 0..@mode_count() {
    is_faded((old self).weight(other), memory, other == mode, @weight(other))
  }

  claim is_mean((old self).rate(mode), outcome, @weight(mode), @rate(mode))
  claim @losses_in_a_row == losses_after(old @losses_in_a_row, outcome)
  claim every other in 0..@mode_count() {
    before = (old self).mode_losses_in_a_row(other)
    @mode_losses_in_a_row(other)
      == if other == mode { losses_after(before, outcome) } else { before }
  }

  if outcome == :lost { @losses_in_a_row += 1 } else { @losses_in_a_row = 0 }
  for at, edit entry in @entries {
    entry.weight -= entry.weight.ceil_div(memory)
    if at == mode { entry.add(outcome) }
  }
}

// The rate stays the weighted mean of the results. Its steps are rounded up, so that it can reach
// both ends.
fn Entry.add(edit self, outcome: Outcome) {
  require @weight <= (max_memory - 1) * fresh_weight

  @weight += fresh_weight
  @attempts += 1
  match outcome {
    :delivered => {
      @deliveries += 1
      @losses_in_a_row = 0
      @rate += fresh_share(trillion - @rate, @weight)
    }
    :lost => {
      @losses_in_a_row += 1
      @rate -= fresh_share(@rate, @weight)
    }
  }
}

// Returns how much of the gap between a rate and an outcome the newest attempt closes.
fn fresh_share(gap: PartsPerTrillion, weight: Weight) -> Int {
  require weight >= fresh_weight

  claim 0 <= result <= gap

  gap.mul_div(fresh_weight, weight, :ceiling) else never
}

// Whether exactly one more attempt was counted, and the rate didn't move away from its outcome.
pub spec fn is_counted(before: Stats, outcome: Outcome, after: Stats) -> Bool {
  after.attempts == before.attempts + 1 and match outcome {
    :delivered =>
      after.deliveries == before.deliveries + 1 and after.success_ppm >= before.success_ppm
    :lost => after.deliveries == before.deliveries and after.success_ppm <= before.success_ppm
  }
}

// A loss lengthens a run of losses, and a delivery ends it.
pub spec fn losses_after(before: Int, outcome: Outcome) -> Int {
  if outcome == :lost { before + 1 } else { 0 }
}

// Whether a mode's evidence lost one part in `memory`, rounded up, and then gained the new attempt
// if that was its own.
pub spec fn is_faded(before: Int, memory: Int, is_reported: Bool, after: Int) -> Bool {
  loss = before + (if is_reported { fresh_weight } else { 0 }) - after
  (loss - 1) * memory < before <= loss * memory
}

// Whether the new rate is within a part per trillion of the weighted mean of the old rate and the
// outcome. The weight is their total.
pub spec fn is_mean(before: Int, outcome: Outcome, weight: Int, after: Int) -> Bool {
  newest = if outcome == :delivered { 1_000_000_000_000 } else { 0 }
  total = before * (weight - fresh_weight) + newest * fresh_weight
  (after - 1) * weight < total < (after + 1) * weight
}
