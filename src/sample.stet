// One sample from the gravimeter. The ranges are far wider than anything that a ship meets. They
// keep out garbage, and bound the arithmetic that follows.

pub type Reading = F64 where -1e7 <= it <= 1e7           // In mGal, so about 10 g.
pub type Heading = F64 where 0.0 <= it <= 360.0          // In degrees clockwise from true north.
pub type Speed = F64 where 0.0 <= it <= 1000.0           // In knots over ground.
pub type Latitude = F64 where -90.0 <= it <= 90.0        // In degrees north.
pub type Acceleration = F64 where -100.0 <= it <= 100.0  // In m/s², so about 10 g.

// The heading, the speed and the latitude are none if the logger left them empty.
pub data Sample {
  time_ms: Int,
  reading: Reading,
  heading: Heading?,
  speed: Speed?,
  latitude: Latitude?,
  horizontal: Acceleration,
  vertical: Acceleration,
}

// All that the Eötvös correction needs. Some of its fields may have been carried from a fix.
pub data Navigation { heading: Heading, speed: Speed, latitude: Latitude }

// The navigation of a sample that gave all three fields itself.
pub data Fix { time_ms: Int, navigation: Navigation }

pub fn Sample.fix(self) -> Fix? {
  claim (result is none) == (@heading is none or @speed is none or @latitude is none)
  claim if result is some(fix) {
    @time_ms == fix.time_ms
      and @heading == fix.navigation.heading
      and @speed == fix.navigation.speed
      and @latitude == fix.navigation.latitude
  }

  navigation = Navigation { heading: try @heading, speed: try @speed, latitude: try @latitude }
  Fix { time_ms: @time_ms, navigation }
}

// Corrected gravity in nGal, a millionth of a mGal. It's a whole number so that sums are exact. The
// limit has room for the largest reading and both of the largest corrections.
pub type Gravity = Int where -max_gravity <= it <= max_gravity
pub const max_gravity = 30_000_000_000_000

pub fn to_gravity(mgal: F64) -> Gravity {
  proved require mgal.abs() <= 2.1e7
  claim never panics
  claim (F64(result) - mgal * 1e6).abs() <= 0.51

  (mgal * 1e6).round().to_int(-max_gravity, max_gravity)
    else panic("the ranges of a sample's fields bound its corrected reading")
}
