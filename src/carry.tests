import ./parse { parse_sample }

const eastward = Fix { heading: 90.0, speed: 10.0, latitude: 60.0 }
const westward = Fix { ..eastward, heading: 270.0 }

// Carries `fix` for a second, to a sample with the given heading, speed and latitude.
fn carried(fix: Fix, navigation: Str) -> Fix? {
  TimedFix { time_ms: 0, fix }.carry_to(parse_sample("1000,980104,{navigation},0.5,0.2"), 1.0)
}

test "a fix is carried for 10,000 ms, and no longer" {
  time_ms = each(0, -5000, Int.min_value(), Int.max_value() - 10_001)
  latest = TimedFix { time_ms, fix: eastward }
  expect latest.carry_to(parse_sample("{time_ms + 10_000},5,,,,0,0"), 1.0) == eastward
  late_ms = each(time_ms + 10_001, Int.max_value())
  expect latest.carry_to(parse_sample("{late_ms},5,,{each("", "0")},,0,0"), 1.0) is none
}

test "a fix is carried whole, whichever fields the sample has" {
  navigation = each(",,", "80,,", ",12,", ",,45", "80,,45", ",12,45", "260,12,", "0,12,", "180,12,")
  fix = each(eastward, westward, at_rest)
  expect carried(fix, navigation) == fix
}

test "a sample whose speed is 0 gets no correction" {
  expect carried(each(eastward, westward), each(",0,", "90,0,", ",0.0,60", ",-0,")) == at_rest
}

test "a sample that's going east only gets a correction that raises it" {
  navigation = each("90,10,", "1,10,", "179,10,", "90,0.01,")
  expect carried(eastward, navigation) == eastward
  expect carried(each(westward, at_rest), navigation) is none

  // Due north, there's still the small correction for the Earth's curve.
  northward = Fix { ..eastward, heading: 0.0 }
  expect carried(northward, navigation) == northward
}
