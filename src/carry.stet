// Completes the navigation of a sample that lacks a fix, from the last sample that had one.
import ./sample { Fix, Sample }

const max_carry_ms = 10_000

pub data TimedFix { time_ms: Int, fix: Fix }

// Returns a later sample's own fields, with this fix's in place of the empty ones, or none if this
// fix is too old. The caller rules out a gap between the two.
pub fn TimedFix.carry_to(self, sample: Sample) -> Fix? {
  claim (result is none) == (sample.time_ms - @time_ms > 10_000)

  if i128(sample.time_ms) - i128(@time_ms) > max_carry_ms { return none }
  Fix {
    heading: sample.heading else @fix.heading,
    speed: sample.speed else @fix.speed,
    latitude: sample.latitude else @fix.latitude,
  }
}
