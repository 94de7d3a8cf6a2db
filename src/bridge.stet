// The arithmetic of a hole: how many samples it has lost, and which values stand in for them.
import ./lowpass { LowPass }
import ./period {
  Rate, half_period_ticks, is_on_time, period_ticks, ticks_in_ms, ticks_in_periods, to_ticks,
}
import ./sample { Gravity }

// A number of samples in a row that may be filled in.
pub type FillCount = Int where 0 <= it <= 1000

// The samples that were lost in a step that isn't a gap.
pub spec fn lost_in(step_ms: Int, rate: Rate) -> Int {
  (step, period) = (ticks_in_ms(step_ms, rate), ticks_in_periods(1))
  nearest = step / period + if 2 * (step % period) > period { 1 } else { 0 }
  if nearest <= 1 or is_on_time(step_ms, rate) { 0 } else { nearest - 1 }
}

pub fn count_lost(step_ms: Size, rate: Rate) -> Size {
  claim result == lost_in(step_ms, rate)

  // Samples that come on time have lost none.
  claim if is_on_time(step_ms, rate) { result == 0 }

  // Otherwise the samples of a hole, lost or not, span its time to within half a period.
  spec excess = ticks_in_ms(step_ms, rate) - ticks_in_periods(result + 1)
  claim if result > 0 { -ticks_in_periods(1) < 2 * excess <= ticks_in_periods(1) }
  claim if result == 0 {
    2 * excess <= ticks_in_periods(1) or is_on_time(step_ms, rate)
  }

  over = to_ticks(step_ms, rate) - period_ticks
  if over <= half_period_ticks or over < to_ticks(1, rate) { return 0 }
  Size((over + half_period_ticks - 1) / period_ticks)
}

spec fn point_between(before: Int, after: Int, position: Int, lost: Int) -> Int {
  if lost <= 0 { before } else { before + (after - before) * position / (lost + 1) }
}

// The values that stand in for `lost` samples.
pub spec fn made_up_values(before: Int, after: Int, lost: Int) -> [Int] {
  claim every value in result { min(before, after) <= value <= max(before, after) }

  range_list(0, lost).map(at => point_between(before, after, at + 1, lost))
}

// The value for one of a hole's `lost` samples, counting from 1.
fn made_up_value(before: Gravity, after: Gravity, position: Int, lost: FillCount) -> Gravity {
  require 1 <= position <= lost
  claim result == point_between(before, after, position, lost)

  // It's within 1 nGal of its place on the straight line, and never beyond either end.
  claim (result * (lost + 1) - (before * (lost + 1 - position) + after * position)).abs() < lost + 1
  claim min(before, after) <= result <= max(before, after)

  before + (after - before) * position / (lost + 1)
}

// Gives the filter the values for a hole between two corrected values.
pub fn fill_hole(edit filter: LowPass, before: Gravity, after: Gravity, lost: FillCount) {
  claim filter.seen == old filter.seen + made_up_values(before, after, lost)
  claim filter.length == old filter.length

  for at in 0..lost { _ = filter.push(made_up_value(before, after, at + 1, lost)) }
}
