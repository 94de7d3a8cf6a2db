// Notices when the timestamps are far from the rate that the operator set.
import ./period {
  Rate, half_period_ticks, is_on_time, period_ticks, ticks_in_ms, ticks_in_periods, to_ticks,
}

const row_steps = 10

// `short_steps` and `long_steps` count the latest steps in a row that were too short or too long,
// until the warning. `times` is the timestamp of every sample so far.
pub type RateCheck {
  pub readonly rate: Rate,
  previous_ms: Int? = none,
  short_steps: Size = 0,
  long_steps: Size = 0,
  has_warned: Bool = false,
  pub readonly times: ProofOnly<List<Int>> = proof_only([]),
}
  claim @has_warned == any i in 0..@times.size { @ends_bad_row(i) }
  claim @has_warned or @is_counting()

// Whether the step up to sample `i` is at most half the period.
spec fn RateCheck.is_short(self, i: Int) -> Bool {
  0 < i < @times.size and 2 * ticks_in_ms(@times[i] - @times[i - 1], @rate) <= ticks_in_periods(1)
}

// Whether it's at least twice the period.
spec fn RateCheck.is_long(self, i: Int) -> Bool {
  0 < i < @times.size and ticks_in_ms(@times[i] - @times[i - 1], @rate) >= ticks_in_periods(2)
}

// Whether sample `last` ends ten steps that are all short, or ten that are all long.
spec fn RateCheck.ends_bad_row(self, last: Int) -> Bool {
  (every i in last - 9..last + 1 { @is_short(i) }) or every i in last - 9..last + 1 { @is_long(i) }
}

// Whether the latest sample is the first to end such a row.
pub spec fn RateCheck.is_warning_due(self) -> Bool {
  @ends_bad_row(@times.size - 1) and every i in 0..@times.size - 1 { not @ends_bad_row(i) }
}

spec fn RateCheck.is_counting(self) -> Bool {
  @previous_ms == @times.last()
    and @short_steps < row_steps
    and (every i in @times.size - @short_steps..@times.size { @is_short(i) })
    and not @is_short(@times.size - @short_steps - 1)
    and @long_steps < row_steps
    and (every i in @times.size - @long_steps..@times.size { @is_long(i) })
    and not @is_long(@times.size - @long_steps - 1)
}

pub fn RateCheck.new(rate: Rate) -> RateCheck {
  claim result.rate == rate and result.times == []

  RateCheck { rate }
}

// Takes an accepted sample's timestamp, and returns whether to warn now.
pub fn RateCheck.observe(edit self, time_ms: Int) -> Bool {
  claim @times == old @times + [time_ms] and @rate == old @rate
  claim result == @is_warning_due()

  // A sample that's on time never draws the warning.
  claim if (old @times).last() is some(previous) and is_on_time(time_ms - previous, @rate) {
    not result
  }

  @times = proof_only(@times + [time_ms])
  if @has_warned { return false }
  previous = replace(edit @previous_ms, time_ms) else return false
  step = to_ticks(i128(time_ms) - i128(previous), @rate)
  @short_steps = if step <= half_period_ticks { @short_steps + 1 } else { 0 }
  @long_steps = if step >= 2 * period_ticks { @long_steps + 1 } else { 0 }
  @has_warned = @short_steps == row_steps or @long_steps == row_steps
  @has_warned
}
