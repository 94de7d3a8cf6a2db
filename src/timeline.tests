// Gives a letter for each verdict, with a window of three samples and gaps of up to 30 ms allowed.
// The period is 10 ms.
fn verdicts(times: [Int], bridge: FillCount? = none) -> Text {
  var timeline = Timeline(3, StepRules { max_gap_ms: 30, rate: 100, bridge }), letters = ""
  for time in times {
    if timeline.conflict(time) is not none {
      letters.add("x")
      continue
    }

    letters.add(match timeline.admit(time) {
      (:invalid, lapse) => if lapse?.kind is some(:gap) { "G" } else { "-" }
      (:suspect, _) => "?"
      (:valid, _) => "V"
    })
  }

  letters
}

test "the first window is invalid, and isn't a gap" {
  expect verdicts([500, 510, 520, 530, 540]) == "---VV"
}

test "a gap marks exactly one window, from the first sample after it" {
  expect verdicts([0, 10, 20, 30, 61, 70, 80, 90, 100]) == "---VG--VV"
}

test "a gap of exactly the limit is tolerated" {
  expect verdicts([0, 10, 20, 30, 60, 70]) == "---VVV"
}

test "a gap inside an invalid window starts a whole new one" {
  expect verdicts([0, 10, 100, 110, 200, 210, 220, 230]) == "--G-G--V"
}

test "a repeated or earlier time is rejected, and doesn't use up the window" {
  expect verdicts([0, 0, 10, 5, 7, 20, 30, 30, 40]) == "-x-xx-VxV"
}

test "the ends of time don't overflow" {
  times = [Int.min_value(), Int.max_value(), Int.min_value(), 0]
  expect verdicts(times, bridge: each(none, 1000)) == "-Gxx"
}

test "a hole is filled up to the limit, and a gap never is" {
  rules = StepRules { max_gap_ms: 40, rate: 100, bridge: 2 }
  expect rules.find_lapse(5, 20) is none
  expect rules.find_lapse(5, 35) == Lapse { start_ms: 5, kind: :filled(2) }
  expect rules.find_lapse(5, 45) == Lapse { start_ms: 5, kind: :unfilled(3) }
  expect StepRules { ..rules, bridge: 1000 }.find_lapse(5, 46) == Lapse { start_ms: 5, kind: :gap }
  expect StepRules { ..rules, bridge: none }.find_lapse(5, 45) is none
}

test "a filled hole changes no flag, and uses up no place in a window" {
  expect verdicts([0, 30, 40, 50, 80, 90], bridge: 2) == "---VVV"
  expect verdicts([0, 10, 20, 30, 60, 80, 100, 110], bridge: 1) == "---V???V"
}

test "an unfilled hole inside a suspect window starts a whole new one" {
  expect verdicts([0, 10, 20, 40, 50, 70, 80, 90, 100], bridge: 0) == "---?????V"
}

test "an invalid record uses up its place in a suspect window, and a rejected sample doesn't" {
  expect verdicts([0, 10, 30, 30, 40, 50, 60], bridge: 0) == "---x??V"
  expect verdicts([0, 10, 20, 40, 71, 81, 91, 101], bridge: 0) == "---?G--V"
}
