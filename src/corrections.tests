import ./sample { Heading, Latitude, Speed }

const at_rest = Navigation { heading: 0.0, speed: 0.0, latitude: 0.0 }

const calm = Sample {
  time_ms: 0,
  reading: 0.0,
  heading: none,
  speed: none,
  latitude: none,
  horizontal: 0.0,
  vertical: 0.0,
}

// With no reading and no accelerations, only the Eötvös correction is left.
fn eotvos_at(heading: Heading, speed: Speed, latitude: Latitude) -> F64 {
  corrected_reading(calm, Navigation { heading, speed, latitude }, 1.0)
}

test "ten knots at the equator, toward each point of the compass" {
  expect eotvos_at(0.0, 10.0, 0.0).to_fixed(2) == "0.42"
  expect eotvos_at(90.0, 10.0, 0.0).to_fixed(2) == "75.44"
  expect eotvos_at(180.0, 10.0, 0.0).to_fixed(2) == "0.42"
  expect eotvos_at(270.0, 10.0, 0.0).to_fixed(2) == "-74.61"
}

test "it agrees with the textbook's formula in knots" (
  heading: Heading,
  speed: Speed,
  latitude: Latitude,
) {
  textbook = 7.503 * speed * latitude.to_radians().cos() * heading.to_radians().sin()
    + 0.004154 * speed * speed

  // The textbook's constants have four digits.
  expect (eotvos_at(heading, speed, latitude) - textbook).abs() <= 0.0005 * speed + 1e-12
}

test "a ship at rest gets no Eötvös correction" (sample: Sample, navigation: Navigation) {
  expect corrected_reading(sample, Navigation { ..navigation, speed: 0.0 }, 0.0) == sample.reading
}

test "the angles are in range all around the compass, and from pole to pole" {
  for degrees in 0..=360 {
    angles =
      angles_of(Navigation { ..at_rest, heading: F64(degrees), latitude: F64(degrees - 180) / 2.0 })
    expect (angles.sin_heading.powi(2) + angles.cos_heading.powi(2) - 1.0).abs() <= 1e-15
    expect angles.cos_latitude > 0.0
  }
}

test "going east raises it, and the more so the faster" {
  latitude = F64(each(-90, -45, 0, 30, 89, 90))
  heading = F64(each(1, 45, 90, 179))
  for knots in 0..40 {
    expect eotvos_at(heading, F64(knots + 1), latitude) > eotvos_at(heading, F64(knots), latitude)
  }
}

test "away from the poles, going east gets more than going west" {
  latitude = F64(each(-89, -45, 0, 30, 89))
  expect eotvos_at(90.0, 5.0, latitude) > eotvos_at(270.0, 5.0, latitude)
}

test "cross-coupling takes off the gain times both accelerations" {
  shaken = Sample { ..calm, reading: 100.0, horizontal: 0.5, vertical: 0.25 }
  expect corrected_reading(shaken, at_rest, 40.0) == 95.0
  expect corrected_reading(Sample { ..shaken, vertical: -0.25 }, at_rest, 40.0) == 105.0
  expect corrected_reading(Sample { ..shaken, horizontal: 0.0 }, at_rest, 40.0) == 100.0
}
