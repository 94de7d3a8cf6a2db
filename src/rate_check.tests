// The positions of the steps that draw the warning, counting from 1.
fn warnings(rate: Rate, steps: [Int]) -> List<Int> {
  var check = RateCheck(rate), time_ms = 0, found = List<Int>()
  for at, step in [0] + steps {
    time_ms += step
    if check.observe(time_ms) { found.push(at) }
  }

  found
}

test "the period isn't rounded" {
  expect warnings(3, [each(166, 667)].repeat(10)) == [10]
  expect warnings(3, [each(167, 666)].repeat(10)) == []
}

test "a row has ten steps of one kind" {
  expect warnings(1, [500].repeat(9) + [each(501, 2000)] + [500].repeat(10)) == [20]
  expect warnings(1, [2000].repeat(9) + [each(1999, 500)] + [2000].repeat(10)) == [20]
}

test "it warns once, whatever follows" {
  expect warnings(1, [500].repeat(25) + [1000] + [each(500, 2000)].repeat(25)) == [10]
}

test "the ends of time don't overflow" {
  var check = RateCheck(1000)
  expect not check.observe(Int.min_value()) and not check.observe(Int.max_value())
}
