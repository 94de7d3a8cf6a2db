import ./parse { parse_sample }

const eastward = Fix { heading: 90.0, speed: 10.0, latitude: 60.0 }

// Carries the eastward fix for a second, to a sample with the given heading, speed and latitude.
fn carried(navigation: Str) -> Fix? {
  TimedFix { time_ms: 0, fix: eastward }.carry_to(parse_sample("1000,980104,{navigation},0.5,0.2"))
}

test "a fix is carried for 10,000 ms, and no longer" {
  time_ms = each(0, -5000, Int.min_value(), Int.max_value() - 10_001)
  latest = TimedFix { time_ms, fix: eastward }
  expect latest.carry_to(parse_sample("{time_ms + 10_000},5,,,,0,0")) == eastward
  late_ms = each(time_ms + 10_001, Int.max_value())
  expect latest.carry_to(parse_sample("{late_ms},5,,{each("", "0")},,0,0")) is none
}

test "only the empty fields are carried" {
  expect carried(",,") == eastward
  expect carried("260,,") == Fix { ..eastward, heading: 260.0 }
  expect carried(",12,") == Fix { ..eastward, speed: 12.0 }
  expect carried(",,-45") == Fix { ..eastward, latitude: -45.0 }
  expect carried("260,12,") == Fix { heading: 260.0, speed: 12.0, latitude: 60.0 }
  expect carried("260,,-45") == Fix { heading: 260.0, speed: 10.0, latitude: -45.0 }
  expect carried(",12,-45") == Fix { heading: 90.0, speed: 12.0, latitude: -45.0 }
}

test "a field that's 0 isn't taken for an empty one" {
  zero = each("0", "0.0", "-0")
  expect carried("{zero},,") == Fix { ..eastward, heading: 0.0 }
  expect carried(",{zero},") == Fix { ..eastward, speed: 0.0 }
  expect carried(",,{zero}") == Fix { ..eastward, latitude: 0.0 }
}
