// Follows the rounding through the corrections, for any sines and cosines.
part of corrections

proof fn corrections_add_up(
  sample: Sample,
  navigation: Navigation,
  angles: Angles,
  gain: CouplingGain,
) {
  spec corrected = corrected_at(sample, navigation, angles, gain)
  spec coupling = -gain * sample.horizontal * sample.vertical
  spec east_knots = navigation.speed * angles.sin_heading
  spec north_knots = navigation.speed * angles.cos_heading
  spec textbook = 7.5027761 * east_knots * angles.cos_latitude
    + 0.0041540274 * (east_knots * east_knots + north_knots * north_knots)
  claim if navigation.speed == 0.0 { corrected == sample.reading + coupling }
  claim if east_knots >= 0.01 { corrected > sample.reading + coupling }
  claim (corrected - (sample.reading + textbook + coupling)).abs() <= 0.001
  claim corrected.abs() <= 2.1e7

  motion = motion_of(sample, navigation, angles)
  lift = eotvos(motion, angles.cos_latitude)
  prove motion.horizontal == sample.horizontal and motion.vertical == sample.vertical
  prove (motion.east - knot * east_knots).abs() <= 1e-9
  prove (motion.north - knot * north_knots).abs() <= 1e-9
  prove motion.east.abs() <= 600.0 and motion.north.abs() <= 600.0
  prove if navigation.speed == 0.0 { motion.east == 0.0 and motion.north == 0.0 }
  prove if east_knots >= 0.01 { motion.east >= 0.005 }
  prove cross_coupling(motion, gain) == coupling
  prove cross_coupling(motion, gain).abs() <= 1.01e7
  prove lift.abs() <= 1e5
  prove if navigation.speed == 0.0 { lift == 0.0 }
  prove if east_knots >= 0.01 { lift >= 1e-7 }
  prove (lift - textbook).abs() <= 0.0005
  sums_stay_close(sample.reading, lift, cross_coupling(motion, gain), textbook, coupling)
}

proof fn sums_stay_close(
  reading: F64,
  lift: F64,
  coupling: F64,
  near_lift: F64,
  same_coupling: F64,
) {
  require reading.abs() <= 1e7, lift.abs() <= 1e5, coupling.abs() <= 1.01e7
  require (lift - near_lift).abs() <= 0.0005, coupling == same_coupling
  claim (reading + lift + coupling - (reading + near_lift + same_coupling)).abs() <= 0.001
  claim if lift == 0.0 { reading + lift + coupling == reading + same_coupling }
  claim (reading + lift + coupling).abs() <= 2.1e7
}
