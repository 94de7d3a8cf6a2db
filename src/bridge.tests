import ./sample { max_gravity }

test "a step is rounded to whole periods, and a half goes down" {
  expect [1, 500, 1000, 1500, 1501, 2500, 2501].map(ms => count_lost(ms, 1))
    == [0, 0, 0, 0, 1, 1, 2]
}

test "the period isn't rounded" {
  expect [500, 501, 833, 834].map(ms => count_lost(ms, 3)) == [0, 1, 1, 2]
  expect count_lost(1_000_000, 3) == 2999
}

test "a step that's less than 1 ms from the period has lost none" {
  expect count_lost(2, each(750.001, 900, 999.999)) == 0
  expect count_lost(3, 900) == 2
  expect count_lost(2, 1000) == 1
}

test "the longest filter's longest step doesn't overflow" {
  expect count_lost(1_000_000_000_000, 0.001) == 999_999
  expect count_lost(1_000_000, 1000) == 999_999
}

fn filling(before: Gravity, after: Gravity, lost: FillCount) -> List<Gravity> {
  List.filled_by(lost, at => made_up_value(before, after, at + 1, lost))
}

test "made-up values are evenly spaced" {
  expect filling(100, 130, 2) == [110, 120]
  expect filling(10, -30, 3) == [0, -10, -20]
  expect filling(-max_gravity, max_gravity, 999)[499] == 0
}

test "made-up values don't stray from the line, however many there are" (
  before: Gravity,
  after: Gravity,
  lost: FillCount,
) {
  for at, value in filling(before, after, lost) {
    exact = F64(before) + F64(after - before) * F64(at + 1) / F64(lost + 1)
    expect (F64(value) - exact).abs() <= 10.0  // That's 0.00001 mGal.
  }
}
