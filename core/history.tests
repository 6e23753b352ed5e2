fn History.repeat(edit self, times: Int, mode: Int, outcome: Outcome) {
  for _ in 0..times { @record(mode, outcome, 50) }
}

test "a mode has no rate until its first attempt, which then sets it" {
  var history = History.new(3)
  history.repeat(1, 0, :delivered)
  history.repeat(1, 1, :lost)
  expect history.stats(0).success_rate() == 1.0
  expect history.stats(1).success_rate() == 0.0
  expect history.stats(2).success_rate() is none
}

test "a long run of successes fades, but stays in the counts" {
  var history = History.new(1)
  history.repeat(5000, 0, :delivered)
  history.repeat(35, 0, :lost)
  expect 490_000 < history.stats(0).success_ppm < 500_000
  history.repeat(965, 0, :lost)
  expect history.stats(0) == Stats { attempts: 6000, deliveries: 5000, success_ppm: 0 }
  history.repeat(1000, 0, :delivered)
  expect history.stats(0).success_ppm == perfect
}

test "a new result outweighs stale ones" {
  var history = History.new(2)
  history.repeat(100, 0, :lost)
  history.repeat(400, 1, :delivered)
  history.repeat(1, 0, :delivered)
  expect history.stats(0).success_ppm > 950_000
}

type Reported { is_second_mode: Bool, outcome: Outcome }

test "a rate is the mean of its results, each weighted by its age" (
  reports: List<Reported>,
  memory: Memory,
) {
  var history = History.new(2), delivered = 0.0, attempted = 0.0
  for at, report in reports {
    history.record(if report.is_second_mode { 1 } else { 0 }, report.outcome, memory)
    if report.is_second_mode { continue }
    weight = (1.0 - 1.0 / F64(memory)).powi(reports.size - 1 - at)
    attempted += weight
    if report.outcome == :delivered { delivered += weight }
  }

  rate = history.stats(0).success_rate() else 0.0
  expect (rate * attempted - delivered).abs() <= 1e-6 * attempted
}

test "trouble takes four losses in any modes, and ends with any delivery" {
  var history = History.new(3)
  for mode in [0, 1, 0, 1] {
    expect not history.is_in_trouble()
    history.repeat(1, mode, :lost)
  }

  expect history.is_in_trouble()
  history.repeat(1, each(0..3), :delivered)
  expect not history.is_in_trouble()
}

test "a mode is failing after three losses of its own, until it delivers" {
  var history = History.new(2)
  for _ in 0..3 {
    expect not history.is_failing(0)
    history.repeat(1, 0, :lost)
    history.repeat(1000, 1, :delivered)
  }

  expect history.is_failing(0) and not history.is_failing(1)
  history.repeat(1, 0, :delivered)
  history.repeat(each(0..3), 0, :lost)
  expect not history.is_failing(0)
}
