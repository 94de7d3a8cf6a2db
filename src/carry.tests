import ./parse { parse_sample }
import ./timeline { StepRules }

const eastward = Navigation { heading: 90.0, speed: 10.0, latitude: 60.0 }

const rules = StepRules { max_gap_ms: 2000, rate: 1 }

// The navigation for `line`, after the eastward fix at `fix_ms`. A new timeline never sees a gap.
fn after_fix(fix_ms: Int, line: Str, timeline: Timeline = Timeline(1, rules)) -> Navigation {
  var carrier = Carrier()
  carrier.observe(parse_sample("{fix_ms},5,90,10,60,0,0"))
  carrier.navigation_for(parse_sample(line), timeline)
}

// Carries the eastward fix for a second, to a sample with the given heading, speed and latitude.
fn carried(fields: Str) -> Navigation { after_fix(0, "1000,980104,{fields},0.5,0.2") }

test "a fix's fields are carried for 10,000 ms, and no longer" {
  time_ms = each(0, -5000, Int.min_value(), Int.max_value() - 10_001)
  expect after_fix(time_ms, "{time_ms + 10_000},5,,,,0,0") == eastward
  late_ms = each(time_ms + 10_001, Int.max_value())
  expect after_fix(time_ms, "{late_ms},5,,{each("", "0")},,0,0") fails NothingToCarry { .. }
}

test "nothing is carried across a gap" {
  var timeline = Timeline(1, rules)
  _ = timeline.admit(0)
  expect after_fix(0, "2000,5,,,,0,0", timeline) == eastward
  expect after_fix(0, "2001,5,,,,0,0", timeline) fails NothingToCarry { .. }
}

test "a refusal names the first field that's empty or white space" {
  blank = each("", " ", " \t\r")
  (fields, first_empty) = each(
    ("{blank},4,5", NavigationField.heading),
    ("3,{blank},5", :speed),
    ("3,4,{blank}", :latitude),
    ("3,{blank},{blank}", :speed),
    ("{blank},{blank},{blank}", :heading),
  )

  expect after_fix(0, "10001,2,{fields},6,7") fails NothingToCarry { first_empty: named }
    and named == first_empty
}

test "only the empty fields are carried" {
  expect carried(",,") == eastward
  expect carried("260,,") == Navigation { ..eastward, heading: 260.0 }
  expect carried(",12,") == Navigation { ..eastward, speed: 12.0 }
  expect carried(",,-45") == Navigation { ..eastward, latitude: -45.0 }
  expect carried("260,12,") == Navigation { heading: 260.0, speed: 12.0, latitude: 60.0 }
  expect carried("260,,-45") == Navigation { heading: 260.0, speed: 10.0, latitude: -45.0 }
  expect carried(",12,-45") == Navigation { heading: 90.0, speed: 12.0, latitude: -45.0 }
}

test "a field that's 0 isn't taken for an empty one" {
  zero = each("0", "0.0", "-0")
  expect carried("{zero},,") == Navigation { ..eastward, heading: 0.0 }
  expect carried(",{zero},") == Navigation { ..eastward, speed: 0.0 }
  expect carried(",,{zero}") == Navigation { ..eastward, latitude: 0.0 }
}
