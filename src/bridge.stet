// The arithmetic of a hole: how many samples it has lost, and which values stand in for them.
import ./lowpass { LowPass }
import ./rate_check { Rate }
import ./sample { Gravity }

// A number of samples in a row that may be filled in.
pub type FillCount = Int where 0 <= it <= 1000

// Whether samples that come on time can be this far apart, since it's less than 1 ms from the
// period. A rate's units are mHz.
pub spec fn is_near_period(step_ms: Int, rate: Rate) -> Bool {
  (step_ms * rate.units - 1_000_000).abs() < rate.units
}

// The samples that were lost in a step that isn't a gap.
pub spec fn lost_in(step_ms: Int, rate: Rate) -> Int {
  whole_periods = step_ms * rate.units / 1_000_000
  nearest = whole_periods + if step_ms * rate.units % 1_000_000 > 500_000 { 1 } else { 0 }
  if nearest <= 1 or is_near_period(step_ms, rate) { 0 } else { nearest - 1 }
}

pub fn count_lost(step_ms: Size, rate: Rate) -> Size {
  claim result == lost_in(step_ms, rate)

  // Samples that come on time have lost none.
  claim if is_near_period(step_ms, rate) { result == 0 }

  // Otherwise the samples of a hole, lost or not, span its time to within half a period.
  claim if result > 0 {
    -500_000 < step_ms * rate.units - (result + 1) * 1_000_000 <= 500_000
  }

  claim if result == 0 {
    step_ms * rate.units <= 1_500_000 or is_near_period(step_ms, rate)
  }

  // This is in millionths of a period, so that nothing is rounded.
  step = i128(step_ms) * rate.units
  if step <= 1_500_000 or step - 1_000_000 < rate.units { return 0 }
  Size((step + 499_999) / 1_000_000 - 1)
}

spec fn point_between(before: Int, after: Int, position: Int, lost: Int) -> Int {
  if lost <= 0 { before } else { before + (after - before) * position / (lost + 1) }
}

// The values that stand in for `lost` samples.
pub spec fn made_up_values(before: Int, after: Int, lost: Int) -> [Int] {
  claim every value in result { min(before, after) <= value <= max(before, after) }

  range_list(0, lost).map(at => point_between(before, after, at + 1, lost))
}

// The value for one of a hole's `lost` samples, counting from 1.
fn made_up_value(before: Gravity, after: Gravity, position: Int, lost: FillCount) -> Gravity {
  require 1 <= position <= lost
  claim result == point_between(before, after, position, lost)

  // It's within 1 nGal of its place on the straight line, and never beyond either end.
  claim (result * (lost + 1) - (before * (lost + 1 - position) + after * position)).abs() < lost + 1
  claim min(before, after) <= result <= max(before, after)

  before + (after - before) * position / (lost + 1)
}

// Gives the filter the values for a hole between two corrected values.
pub fn fill_hole(edit filter: LowPass, before: Gravity, after: Gravity, lost: FillCount) {
  claim filter.seen == old filter.seen + made_up_values(before, after, lost)
  claim filter.length == old filter.length

  for at in 0..lost { _ = filter.push(made_up_value(before, after, at + 1, lost)) }
}
