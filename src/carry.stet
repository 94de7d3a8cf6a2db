// Decides which Eötvös correction a sample that lacks a fix may have. A correction depends on its
// fix alone, so carrying the whole fix carries the whole correction.
import ./corrections { CouplingGain, corrected_reading }
import ./sample { Fix, Sample }

const max_carry_ms = 10_000
const at_rest = Fix { heading: 0.0, speed: 0.0, latitude: 0.0 }

pub data TimedFix { time_ms: Int, fix: Fix }

// Whether the sample's own fields show a hundredth of a knot or more to the east.
pub spec fn goes_east(sample: Sample) -> Bool {
  heading = sample.heading else return false
  speed = sample.speed else return false
  speed * heading.to_radians().sin() >= 0.01
}

pub spec fn without_eotvos(sample: Sample, gain: CouplingGain) -> F64 {
  sample.reading + -gain * sample.horizontal * sample.vertical
}

pub spec fn fails_to_raise(sample: Sample, fix: Fix, gain: CouplingGain) -> Bool {
  goes_east(sample) and corrected_reading(sample, fix, gain) <= without_eotvos(sample, gain)
}

fn is_going_east(sample: Sample) -> Bool {
  sample.heading is some(heading)
    and sample.speed is some(speed)
    and speed * heading.to_radians().sin() >= 0.01
}

fn raises_reading(sample: Sample, fix: Fix, gain: CouplingGain) -> Bool {
  corrected_reading(sample, fix, gain) > corrected_reading(sample, at_rest, gain)
}

// Returns the fix to correct a later sample by, or none if it has to be rejected. The caller rules
// out a gap between the two.
pub fn TimedFix.carry_to(self, sample: Sample, gain: CouplingGain) -> Fix? {
  // It's only refused if it's too old, or wouldn't raise the reading of a ship that's going east.
  claim (result is none)
    == (sample.time_ms - @time_ms > 10_000 or fails_to_raise(sample, @fix, gain))

  // It's carried whole, unless the ship is at rest.
  claim if result is some(used) {
    if sample.speed == 0.0 { used.speed == 0.0 } else { identical(used, @fix) }
  }

  if i128(sample.time_ms) - i128(@time_ms) > max_carry_ms { return none }

  // A ship at rest gets no correction, and going east raises it, whatever the last fix was.
  if sample.speed == 0.0 { return at_rest }
  if is_going_east(sample) and not raises_reading(sample, @fix, gain) { return none }
  @fix
}
