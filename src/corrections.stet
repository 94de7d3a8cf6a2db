// The corrections for the ship's motion. Each is in mGal, and is added to the reading.
import ./sample { Sample }

const earth_rotation = 7.292115e-5  // In rad/s.
const earth_radius = 6_371_000.0    // In meters.
const knot = 1852.0 / 3600.0        // In m/s.
const mgal_per_si = 1e5             // The mGal in 1 m/s².

// The meter's cross-coupling error, in mGal, when both accelerations are 1 m/s².
pub type CouplingGain = F64 where -1000.0 <= it <= 1000.0

// The ship's velocity in m/s, and the platform's accelerations in m/s².
data Motion { east: F64 = 0.0, north: F64 = 0.0, horizontal: F64 = 0.0, vertical: F64 = 0.0 }

Motion is vector

fn Motion.times(self, other: Motion) -> Motion {
  Motion {
    east: @east * other.east,
    north: @north * other.north,
    horizontal: @horizontal * other.horizontal,
    vertical: @vertical * other.vertical,
  }
}

fn motion_of(sample: Sample) -> Motion {
  heading = sample.heading.to_radians()
  direction = Motion { east: heading.sin(), north: heading.cos() }
  accelerations = Motion { horizontal: sample.horizontal, vertical: sample.vertical }
  direction * (sample.speed * knot) + accelerations
}

// A ship that moves over the turning, curved Earth is lighter by this much.
fn eotvos(motion: Motion, cos_latitude: F64) -> F64 {
  claim if 0.0 <= cos_latitude <= 1.0 and motion.east == 0.0 and motion.north == 0.0 {
    result == 0.0
  }

  // Even a millimeter a second to the east raises it.
  claim if 0.0 <= cos_latitude <= 1.0
      and 0.001 <= motion.east <= 1000.0
      and motion.north.abs() <= 1000.0 {
    result > 0.0
  }

  squares = motion * motion
  coriolis = 2.0 * earth_rotation * cos_latitude * motion.east
  centrifugal = (squares.east + squares.north) / earth_radius
  (coriolis + centrifugal) * mgal_per_si
}

// Heave tips the meter's beam, and surge then pulls on it, so the error goes as their product.
fn cross_coupling(motion: Motion, gain: CouplingGain) -> F64 {
  -gain * motion.horizontal * motion.vertical
}

// Returns the sample's reading with both corrections, in mGal.
pub fn corrected_reading(sample: Sample, gain: CouplingGain) -> F64 {
  claim never allocates
  claim never frees

  motion = motion_of(sample)
  cos_latitude = sample.latitude.to_radians().cos()
  sample.reading + eotvos(motion, cos_latitude) + cross_coupling(motion, gain)
}
