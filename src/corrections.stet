// The corrections for the ship's motion. Each is in mGal, and is added to the reading.
import ./sample { Navigation, Sample }

part proofs/corrections

const earth_rotation = 7.292115e-5  // In rad/s.
const earth_radius = 6_371_000.0    // In meters.
const knot = 1852.0 / 3600.0        // In m/s.
const mgal_per_si = 1e5             // The mGal in 1 m/s².

// The meter's cross-coupling error, in mGal, when both accelerations are 1 m/s².
pub type CouplingGain = F64 where -1000.0 <= it <= 1000.0

// The ship's velocity in m/s, and the platform's accelerations in m/s².
data Motion { east: F64 = 0.0, north: F64 = 0.0, horizontal: F64 = 0.0, vertical: F64 = 0.0 }

Motion is vector

fn Motion.times(self, other: Motion) -> Motion {
  Motion {
    east: @east * other.east,
    north: @north * other.north,
    horizontal: @horizontal * other.horizontal,
    vertical: @vertical * other.vertical,
  }
}

// Proofs can't see into `sin` and `cos`, so these ranges are checked on every call.
type Sine = F64 where -1.0 <= it <= 1.0
type LatitudeCosine = F64 where 0.0 <= it <= 1.0
data Angles { sin_heading: Sine, cos_heading: Sine, cos_latitude: LatitudeCosine }

fn angles_of(navigation: Navigation) -> Angles {
  // Every heading from 1° to 179° goes east.
  tested claim if 1.0 <= navigation.heading <= 179.0 { result.sin_heading >= 0.017 }

  heading = navigation.heading.to_radians()
  Angles {
    sin_heading: heading.sin(),
    cos_heading: heading.cos(),
    cos_latitude: navigation.latitude.to_radians().cos(),
  }
}

fn motion_of(sample: Sample, navigation: Navigation, angles: Angles) -> Motion {
  direction = Motion { east: angles.sin_heading, north: angles.cos_heading }
  accelerations = Motion { horizontal: sample.horizontal, vertical: sample.vertical }
  direction * (navigation.speed * knot) + accelerations
}

// A ship that moves over the turning, curved Earth is lighter by this much.
fn eotvos(motion: Motion, cos_latitude: F64) -> F64 {
  claim if 0.0 <= cos_latitude <= 1.0 and motion.east == 0.0 and motion.north == 0.0 {
    result == 0.0
  }

  // Even a millimeter a second to the east raises it.
  claim if 0.0 <= cos_latitude <= 1.0
      and 0.001 <= motion.east <= 1000.0
      and motion.north.abs() <= 1000.0 {
    result > 0.0
  }

  squares = motion * motion
  coriolis = 2.0 * earth_rotation * cos_latitude * motion.east
  centrifugal = (squares.east + squares.north) / earth_radius
  (coriolis + centrifugal) * mgal_per_si
}

// Heave tips the meter's beam, and surge then pulls on it, so the error goes as their product.
fn cross_coupling(motion: Motion, gain: CouplingGain) -> F64 {
  -gain * motion.horizontal * motion.vertical
}

fn corrected_at(sample: Sample, navigation: Navigation, angles: Angles, gain: CouplingGain) -> F64 {
  motion = motion_of(sample, navigation, angles)
  sample.reading + eotvos(motion, angles.cos_latitude) + cross_coupling(motion, gain)
}

// Returns the sample's reading in mGal, with its own cross-coupling correction and the Eötvös
// correction for `navigation`.
pub fn corrected_reading(sample: Sample, navigation: Navigation, gain: CouplingGain) -> F64 {
  claim never allocates
  claim never frees
  spec coupling = -gain * sample.horizontal * sample.vertical
  spec east_knots = navigation.speed * navigation.heading.to_radians().sin()
  spec north_knots = navigation.speed * navigation.heading.to_radians().cos()

  // A ship at rest gets no Eötvös correction, whatever its heading and latitude.
  claim if navigation.speed == 0.0 { result == sample.reading + coupling }

  // Making a hundredth of a knot to the east raises it, even at a pole.
  claim if east_knots >= 0.01 { result > sample.reading + coupling }

  // It's the textbook's formula in knots, to a thousandth of a mGal.
  spec textbook = 7.5027761 * east_knots * navigation.latitude.to_radians().cos()
    + 0.0041540274 * (east_knots * east_knots + north_knots * north_knots)
  claim (result - (sample.reading + textbook + coupling)).abs() <= 0.001

  // No sample or gain takes it out of the filter's range.
  claim result.abs() <= 2.1e7

  angles = angles_of(navigation)
  proof corrections_add_up(sample, navigation, angles, gain)
  corrected_at(sample, navigation, angles, gain)
}
