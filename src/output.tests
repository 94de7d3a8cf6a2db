fn mgal(gravity: Gravity) -> Text {
  var output = Output(32)
  output.add_mgal(gravity)
  output.pending().utf8_lossy()
}

test "gravity is rounded to a thousandth of a mGal" {
  expect mgal(980_123_456_000) == "980123.456"
  expect mgal(-1_002_499) == "-1.002"
  expect mgal(999_500) == "1.000"
  expect mgal(-500) == "-0.001"
  expect mgal(-499) == "0.000"
}

test "any gravity reads back to within half of its last place" (gravity: Gravity) {
  microgal = mgal(gravity).replace(".", "").to_int() else panic("it's a number")
  expect (microgal * 1000 - gravity).abs() <= 500
}

test "the ends of the integers, and each count of digits" {
  number = each(Int.min_value(), -1, 0, 1, Int.max_value()) / Int(10).pow(each(0..=18))
  var output = Output(20)
  output.add_int(number)
  expect output.pending() == "{number}".bytes
}

test "pieces are kept in order until they're cleared" (number: Int) {
  var output = Output(22)
  output.add("<")
  output.add_int(number)
  output.add(">")
  expect output.pending() == "<{number}>".bytes
  output.clear()
  expect output.pending().is_empty() and output.room() == 22
}
