// Gives a letter for each verdict, with a window of three samples and gaps of up to 30 ms allowed.
fn verdicts(times: [Int]) -> Text {
  var timeline = Timeline(3, 30), letters = ""
  for time in times {
    letters.add(match timeline.admit(time) {
      :not_later(_) => "x"
      :after_gap => "G"
      :settling => "-"
      :valid => "V"
    })
  }

  letters
}

test "the first window is invalid, and isn't a gap" {
  expect verdicts([500, 510, 520, 530, 540]) == "---VV"
}

test "a gap marks exactly one window, from the first sample after it" {
  expect verdicts([0, 10, 20, 30, 61, 70, 80, 90, 100]) == "---VG--VV"
}

test "a gap of exactly the limit is tolerated" {
  expect verdicts([0, 10, 20, 30, 60, 70]) == "---VVV"
}

test "a gap inside an invalid window starts a whole new one" {
  expect verdicts([0, 10, 100, 110, 200, 210, 220, 230]) == "--G-G--V"
}

test "a repeated or earlier time is rejected, and doesn't use up the window" {
  expect verdicts([0, 0, 10, 5, 7, 20, 30, 30, 40]) == "-x-xx-VxV"
}

test "the ends of time don't overflow" {
  expect verdicts([Int.min_value(), Int.max_value(), Int.min_value(), 0]) == "-Gxx"
}
